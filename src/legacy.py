"""The Python side of legacy.stet. It only converts values: the rules are in outage_credits.py."""

import outage_credits


def credit_shillings(downtimes):
    return [outage_credits.credit_shillings(each.minutes, each.monthly_fee) for each in downtimes]
