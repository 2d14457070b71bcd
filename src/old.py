"""The Python side of old.stet, which turns events into the old module's rows."""

import old_vacation
from stet import Change, Totals


def anniversaries(events, as_of):
    return old_vacation.anniversaries(_rows(events), as_of)


def monthly_totals(events, policy, as_of):
    service_dates = [event.date for event in events if event.change.name == "anniversary"]
    tiers = [old_vacation.Tier(tier.from_years, tier.days_per_year, tier.cap_days) for tier in policy.tiers]
    old_policy = old_vacation.Policy(tiers, policy.carryover_months)
    months = old_vacation.monthly_totals(_rows(events), service_dates, old_policy, as_of)
    return [Totals(**month._asdict()) for month in months]


def _rows(events):
    return [
        (event.date, event.change.name, _minutes(event.change))
        for event in events
        if event.change.name != "anniversary"
    ]


def _minutes(change):
    match change:
        case Change.hired(minutes) | Change.hours(minutes) | Change.vacation(minutes):
            return minutes
    return 0
