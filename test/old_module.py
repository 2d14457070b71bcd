#!/usr/bin/env python3
"""Pins down what the old module does, including its faults."""

import sys
import unittest
from datetime import date
from pathlib import Path

sys.dont_write_bytecode = True
sys.path.insert(0, str(Path(__file__).resolve().parent.parent / "legacy"))

from old_vacation import Policy, Tier, Totals, anniversaries, monthly_totals

# On a 40-hour week, the first tier earns 16 hours a month and is capped at 240.
POLICY = Policy([Tier(0, 24, 30), Tier(2, 30, 40)], carryover_months=3)
HIRED = "2023-01-01 hired 40"


def history(rows):
    """Reads rows such as "2023-01-01 hired 40", whose amounts are in hours."""
    fields = [(row + " 0").split() for row in rows]
    return [(date.fromisoformat(day), kind, int(hours) * 60) for day, kind, hours, *_ in fields]


def service(until, *rows):
    return [str(day) for day in anniversaries(history(rows), date.fromisoformat(until))]


def hours(until, *rows):
    events, last_day = history(rows), date.fromisoformat(until)
    totals = monthly_totals(events, anniversaries(events, last_day), POLICY, last_day)
    return Totals(*(minutes / 60 for minutes in totals[-1]))


class LengthOfService(unittest.TestCase):
    def test_a_year_is_complete_on_the_anniversary(self):
        self.assertEqual(service("2024-12-31", HIRED), ["2024-01-01"])
        self.assertEqual(service("2025-01-01", HIRED), ["2024-01-01", "2025-01-01"])

    def test_a_leap_day_hire(self):
        self.assertEqual(service("2028-02-29", "2024-02-29 hired 40")[2:], ["2027-03-01", "2028-02-29"])

    def test_unpaid_leave_puts_anniversaries_back(self):
        rows = [HIRED, "2023-06-01 leave", "2023-06-11 returned"]
        self.assertEqual(service("2025-06-01", *rows), ["2024-01-11", "2025-01-11"])
        self.assertEqual(service("2024-06-01", *rows, "2024-01-10 leave", "2024-01-15 returned"), ["2024-01-16"])

    def test_no_service_is_added_during_a_leave_that_goes_on(self):
        self.assertEqual(service("2030-01-01", HIRED, "2023-12-31 leave"), [])
        self.assertEqual(service("2030-01-01", HIRED, "2024-01-01 leave"), ["2024-01-01"])


class Accrual(unittest.TestCase):
    def test_a_month_earns_a_twelfth_and_the_first_and_last_are_prorated(self):
        self.assertEqual(hours("2023-12-31", HIRED), Totals(192, 0, 0, 0, 192))
        self.assertEqual(hours("2023-06-15", "2023-04-16 hired 40").earned, 8 + 16 + 8)

    def test_a_change_waits_for_the_next_month(self):
        self.assertEqual(hours("2023-02-28", HIRED, "2023-01-02 hours 20").earned, 16 + 8)
        self.assertEqual(hours("2023-01-31", HIRED, "2023-01-02 leave").earned, 16)
        self.assertEqual(hours("2023-02-28", HIRED, "2023-02-01 leave", "2023-02-02 returned").earned, 16)

    def test_the_newest_days_are_spent_first(self):
        self.assertEqual(hours("2024-03-31", HIRED, "2024-02-05 vacation 40"), Totals(240, 40, 184, 0, 16))

    def test_a_lower_cap_takes_what_was_earned(self):
        self.assertEqual(hours("2023-12-31", HIRED, "2023-12-01 hours 20"), Totals(184, 0, 0, 64, 120))

    def test_an_advance_is_repaid_and_never_expires(self):
        self.assertEqual(hours("2024-04-30", HIRED, "2023-12-04 vacation 300"), Totals(256, 300, 0, 0, -44))


unittest.main()
