"""The old vacation module: length of service, and a balance that's credited once a month.

The new command still relies on `anniversaries`. It only runs `monthly_totals` to show what staff
were told before, so the faults that are marked there have to stay.

A history is a list of (date, kind, minutes) rows in date order, and its first row is the hire:

    "hired", "hours"      minutes is the length of the working week from that day on
    "leave", "returned"   the first day of unpaid leave, and the first day back
    "vacation"            minutes is the time taken
"""

import calendar
from collections import namedtuple
from datetime import date
from fractions import Fraction

WORKDAYS_PER_WEEK = 5

Tier = namedtuple("Tier", "from_years days_per_year cap_days")
Policy = namedtuple("Policy", "tiers carryover_months")
Totals = namedtuple("Totals", "earned taken expired lost_to_cap remaining")


def anniversaries(history, until):
    """Returns the days, up to `until`, on which one, two, three... years of service are complete.

    Unpaid leave isn't service, so each day of it puts every later anniversary back by a day.
    """
    hired = history[0][0]
    starts = [day.toordinal() for day, kind, _ in history if kind == "leave"]
    ends = [day.toordinal() for day, kind, _ in history if kind == "returned"]
    ends.append(until.toordinal() + 1)  # A leave may still be going on.

    found = []
    for year in range(hired.year + 1, until.year + 1):
        # Counting from the 1st moves 29 February to 1 March in a common year.
        due = date(year, hired.month, 1).toordinal() + hired.day - 1
        for start, end in zip(starts, ends):
            if start < due:
                due += end - start
        if due <= until.toordinal():
            found.append(date.fromordinal(due))
    return found


def monthly_totals(history, service_dates, policy, until):
    """Returns the running Totals, in minutes, at the end of each month from the hire to `until`.

    `service_dates` is the result of `anniversaries`. The last month may be cut short by `until`.
    """
    totals = []
    by_year = {}  # What's left of each year's minutes, oldest first.
    exact = Fraction(0)
    earned = taken = expired = lost = 0
    weekly, on_leave, next_row, years = 0, False, 0, 0

    for first, last, month_length in _months(history[0][0], until):
        rows = []
        while next_row < len(history) and history[next_row][0] <= last:
            rows.append(history[next_row])
            next_row += 1

        # Fault: the terms of the first day are used for the whole month.
        weekly, on_leave = _terms_after([row for row in rows if row[0] == first], weekly, on_leave)
        while years < len(service_dates) and service_dates[years] <= first:
            years += 1
        tier = [tier for tier in policy.tiers if tier.from_years <= years][-1]
        if not on_leave:
            days = last.day - first.day + 1
            exact += Fraction(weekly * tier.days_per_year * days, WORKDAYS_PER_WEEK * 12 * month_length)

        year = first.year
        credit = int(exact) - earned
        earned += credit
        by_year[year] = by_year.get(year, 0) + credit
        if by_year.get(year - 1, 0) < 0:
            by_year[year] += by_year.pop(year - 1)

        # Fault: the newest days are spent first, which leaves the oldest to expire.
        vacation = sum(minutes for _, kind, minutes in rows if kind == "vacation")
        _deduct(by_year, year, vacation)
        taken += vacation

        # Fault: the cap is only tested now, and it also takes minutes that were earned before.
        excess = max(sum(by_year.values()) - weekly * tier.cap_days // WORKDAYS_PER_WEEK, 0)
        _deduct(by_year, year, excess)
        lost += excess

        if last.day == month_length:
            for earned_in in list(by_year):
                months_since = (year - earned_in - 1) * 12 + last.month
                if months_since >= policy.carryover_months and by_year[earned_in] >= 0:
                    expired += by_year.pop(earned_in)

        totals.append(Totals(earned, taken, expired, lost, sum(by_year.values())))
        weekly, on_leave = _terms_after(rows, weekly, on_leave)
    return totals


def _months(start, until):
    """Yields the first and last day that each month has in the range, and the month's length."""
    for index in range(start.year * 12 + start.month - 1, until.year * 12 + until.month):
        year, month = index // 12, index % 12 + 1
        length = calendar.monthrange(year, month)[1]
        yield max(date(year, month, 1), start), min(date(year, month, length), until), length


def _terms_after(rows, weekly, on_leave):
    for _, kind, minutes in rows:
        if kind in ("hired", "hours"):
            weekly = minutes
        elif kind in ("leave", "returned"):
            on_leave = kind == "leave"
    return weekly, on_leave


def _deduct(by_year, this_year, minutes):
    """Takes minutes from the newest year first. What isn't there is owed against this year."""
    for year in reversed(by_year):
        part = min(minutes, max(by_year[year], 0))
        by_year[year] -= part
        minutes -= part
    by_year[this_year] -= minutes
