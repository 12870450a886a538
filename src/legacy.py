"""The Python side of legacy.stet. It only converts values: the rules are in outage_credits.py."""

from datetime import datetime
from fractions import Fraction
from math import ceil

import outage_credits
from stet import Band


def old_ticket(ticket):
    opened, closed = datetime.fromisoformat(ticket.opened), datetime.fromisoformat(ticket.closed)
    return outage_credits.Ticket(ticket.equipment, opened, closed)


def downtime_minutes(towers, uplinks, tickets, year, month):
    totals = outage_credits.minutes_by_equipment(map(old_ticket, tickets), year, month)
    return [outage_credits.downtime_minutes(tower, uplinks, totals) for tower in towers]


def credit_shillings(downtimes):
    return [outage_credits.credit_shillings(each.minutes, each.monthly_fee) for each in downtimes]


def scale():
    listed = ((ceil(minutes), Fraction(str(percent))) for minutes, percent in outage_credits.SCALE)
    return [Band(minutes=minutes, percent=share.numerator, divisor=share.denominator) for minutes, share in listed]
