"""The provider's older calculation: adds up outage tickets, and turns minutes into shillings."""

from collections import defaultdict
from datetime import datetime, timedelta
from fractions import Fraction
from typing import NamedTuple

INTERNET = "internet"

# (at least this many minutes in a month, percent of the monthly fee), in any order.
SCALE = [
    (72 * 60, 100),
    (48 * 60, 50),
    (24 * 60, 30),
    (12 * 60, 20),
    (4 * 60, 10),
    (60, 5),
]

# Highest first. A share such as 2.3 becomes a fraction, since a float would round some halves down.
BANDS = sorted(
    ((minutes, share if isinstance(share, int) else Fraction(str(share))) for minutes, share in SCALE),
    reverse=True,
)


class Ticket(NamedTuple):
    equipment: str
    opened: datetime
    closed: datetime


def minutes_by_equipment(tickets, year, month):
    """Adds up the whole length of each ticket that was opened in the month."""
    totals = defaultdict(int)
    for ticket in tickets:
        if (ticket.opened.year, ticket.opened.month) == (year, month):
            totals[ticket.equipment] += (ticket.closed - ticket.opened) // timedelta(minutes=1)
    return dict(totals)


def downtime_minutes(tower, uplinks, totals):
    """Adds up the totals of the tower and of each main uplink between it and the internet."""
    minutes = 0
    equipment = tower
    while equipment != INTERNET:
        minutes += totals.get(equipment, 0)
        equipment = uplinks[equipment]
    return minutes


def credit_shillings(minutes, monthly_fee):
    """Returns the credit for a month's downtime, to the nearest shilling. A half rounds up."""
    for threshold, percent in BANDS:
        if minutes >= threshold:
            return (monthly_fee * percent + 50) // 100
    return 0
