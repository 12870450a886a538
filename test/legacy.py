#!/usr/bin/env python3
"""Records what the old module does, including the habits that the recount replaces."""

import ast
import sys
import unittest
from datetime import datetime
from itertools import permutations
from pathlib import Path

sys.dont_write_bytecode = True
sys.path.insert(0, str(Path(__file__).resolve().parent.parent / "legacy"))

import outage_credits
from outage_credits import Ticket, downtime_minutes, minutes_by_equipment

UPLINKS = {"core": "internet", "hill": "core", "lake": "core"}


def november_minutes(*rows):
    """Returns the downtime at the tower named hill."""
    tickets = [
        Ticket(equipment, datetime.fromisoformat(opened), datetime.fromisoformat(closed))
        for equipment, opened, closed in rows
    ]
    return downtime_minutes("hill", UPLINKS, minutes_by_equipment(tickets, 2026, 11))


class Adding(unittest.TestCase):
    def test_overlapping_tickets_both_count(self):
        tower = ("hill", "2026-11-03 10:00", "2026-11-03 12:00")
        backbone = ("core", "2026-11-03 11:00", "2026-11-03 12:30")
        self.assertEqual(november_minutes(tower, backbone), 210)

    def test_a_ticket_off_the_main_route_is_left_out(self):
        self.assertEqual(november_minutes(("lake", "2026-11-03 10:00", "2026-11-03 12:00")), 0)

    def test_a_ticket_belongs_to_the_month_that_it_was_opened(self):
        self.assertEqual(november_minutes(("hill", "2026-10-31 23:00", "2026-11-01 02:00")), 0)
        self.assertEqual(november_minutes(("hill", "2026-11-30 23:00", "2026-12-01 02:00")), 180)
        self.assertEqual(november_minutes(("hill", "2025-11-03 10:00", "2025-11-03 12:00")), 0)


def credit_by(scale):
    """Returns the module's credit_shillings as it would be with this in place of its own SCALE."""
    module = ast.parse(Path(outage_credits.__file__).read_text())
    (listed,) = (each for each in module.body if ast.unparse(each).startswith("SCALE = "))
    listed.value = ast.parse(repr(scale), mode="eval").body
    names = {}
    exec(compile(module, outage_credits.__file__, "exec"), names)
    return names["credit_shillings"]


class Scale(unittest.TestCase):
    def test_each_band_begins_on_its_minute(self):
        bands = [(1, 5), (4, 10), (12, 20), (24, 30), (48, 50), (72, 100)]
        credit_shillings = credit_by([(hours * 60, percent) for hours, percent in reversed(bands)])
        below = 0
        for hours, credit in [(1, 50), (4, 100), (12, 200), (24, 300), (48, 500), (72, 1000)]:
            self.assertEqual(credit_shillings(hours * 60 - 1, 1000), below)
            self.assertEqual(credit_shillings(hours * 60, 1000), credit)
            below = credit

    def test_half_a_shilling_rounds_up(self):
        credit_shillings = credit_by([(60, 5)])
        self.assertEqual(credit_shillings(60, 2989), 149)
        self.assertEqual(credit_shillings(60, 2990), 150)

    def test_the_bands_may_be_listed_in_any_order(self):
        for bands in permutations([(30, 0), (60, 5), (90, 50)]):
            self.assertEqual([credit_by(bands)(minutes, 1000) for minutes in (59, 60, 90)], [0, 50, 500])

    def test_a_share_with_decimals_gives_exact_whole_shillings(self):
        credit_shillings = credit_by([(60, 2.3)])
        self.assertEqual(repr([credit_shillings(60, fee) for fee in (1499, 1500)]), "[34, 35]")


unittest.main()
