// Measures how far the two formulas are apart, for the tests of a cause. It doesn't use cause.stet.
import time { Date, YearMonth }
import ./accrual
import ./careers
import ./events { Event }
import ./ledger { Totals }
import ./monthly { Both, Figures }
import ./old
import ./periods
import ./policy { Policy }

fn by_month(timeline: [Event], policy: Policy, day: Date) -> List<Both<Totals>> {
  events = timeline.filter(event => event.date <= day)
  by_new = accrual.accrue(periods.cut(events, policy, day), events, policy).months
  by_old = old.monthly_totals(events, policy, day)
  List.filled_by(by_old.size, at => Both { by_old: by_old[at], by_new: by_new[at] })
}

// Returns how far the new balance is above the old one at the end of each month of a timeline.
pub fn gaps(events: [Event], policy: Policy, day: Date) -> List<Int> {
  by_month(events, policy, day).map(month => month.by_new.remaining - month.by_old.remaining)
}

pub fn gaps_apart_from_the_cap(events: [Event], policy: Policy, day: Date) -> List<Int> {
  by_month(events, policy, day).map(month => {
    (month.by_new.earned - month.by_new.expired) - (month.by_old.earned - month.by_old.expired)
  })
}

pub fn forfeits_nothing(events: [Event], policy: Policy, day: Date) -> Bool {
  by_month(events, policy, day).all(month => {
    [month.by_old, month.by_new].all(totals => totals.expired == 0 and totals.lost_to_cap == 0)
  })
}

pub fn lost_by_old(events: [Event], policy: Policy, day: Date) -> Int {
  old.monthly_totals(events, policy, day).reversed()[0].lost_to_cap
}

pub fn differing_figures(month: Both<Figures>) -> List<Text> {
  var names = List<Text>()
  if month.by_old.earned != month.by_new.earned { names.push("earned") }
  if month.by_old.expired != month.by_new.expired { names.push("expired") }
  if month.by_old.lost_to_cap != month.by_new.lost_to_cap { names.push("lost to the cap") }
  names
}

pub fn is_a_minute_of_earnings(month: Both<Figures>) -> Bool {
  gaps =
    (month.by_new.earned - month.by_old.earned, month.by_new.remaining - month.by_old.remaining)
  gaps == (1, 1) or gaps == (-1, -1)
}

pub const shares_per_minute = 5 * 12 * 28 * 29 * 30 * 31

// Returns how much more the new formula has earned than the old one by the end of a day, before
// either is rounded.
pub fn exact_lead(events: [Event], policy: Policy, last_day: Date) -> Int {
  var lead = 0, by_old = 0
  for period in periods.cut(events.filter(event => event.date <= last_day), policy, last_day) {
    terms = period.terms
    by_new = if terms.is_on_leave { 0 } else { terms.weekly * terms.tier.days_per_year }
    for day in Date.from_day_number(period.first).through(Date.from_day_number(period.last)) {
      if day.day == 1 or day == events[0].date { by_old = by_new }
      lead += (by_new - by_old) * (28 * 29 * 30 * 31) / day.year_month().last_day().day
    }
  }

  lead
}

// Says that the formulas begin this month with different parts of a minute.
pub fn carries_a_fraction(events: [Event], policy: Policy, month: YearMonth) -> Bool {
  eve = careers.later(month.first_day(), -1)
  events[0].date <= eve and exact_lead(events, policy, eve) % shares_per_minute != 0
}
