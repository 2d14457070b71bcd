// Finds the month in which the balances first part, and the event that parted them.
part proofs/cause

import time { Date, YearMonth }
import ./accrual { daily_parts }
import ./history { Event, is_career, is_timeline }
import ./ledger { Totals, last_month, parts_per_minute }
import ./old
import ./periods { Terms }
import ./policy { Policy }

// The same figures, by each formula.
pub data Both { by_old: Totals, by_new: Totals }

// `figures` has what happened in that month alone, and the balances at its end.
pub data Parting { month: YearMonth, cause: Event, figures: Both }

pub fn find_parting(
  events: [Event],
  policy: Policy,
  as_of: Date,
  by_old: [Totals],
  by_new: [Totals],
) -> Parting? {
  proved require is_timeline(events, as_of)

  claim if succeeds { is_first_parting(result, events, by_old, by_new) }
  claim if succeeds and result is some(parting) {
    not blames_a_change_for_leave(parting, events) and not blames_a_change_for_expiry(parting)
  }

  claim if succeeds and result is some(parting) and parting.figures.differ_by_rounding() {
    parting.cause.date.day != 1 and parting.cause.change is not :hired(_) | :vacation(_)
  }

  claim if succeeds and result is some(parting) and not parting.figures.differ_by_rounding() {
    any find_first_cause(timeline, rules, day, figures) returned at {
      timeline == events
        and rules == policy
        and figures == parting.figures
        and day
          == (if parting.month == as_of.year_month() { as_of } else { parting.month.last_day() })
        and events.get(at) is some(found)
        and (parting.cause == found or stands_in_for(found, parting))
    }
  }

  at = try first_difference(by_old, by_new)
  month = events[0].date.year_month().plus_months(at) else panic("it's no later than as_of")
  figures = last_month_of(by_old[..at + 1], by_new[..at + 1])
  last_day = if month == as_of.year_month() { as_of } else { month.last_day() }
  found = if figures.differ_by_rounding() {
    find_origin(events, policy, last_day)
  } else {
    find_first_cause(events, policy, last_day, figures)
  }

  cause = if figures.differ_only_in_expiry() and events[found].change is not :vacation(_) {
    find_vacation(events, policy, month, by_old, by_new) else fail old.BadAnswer.unexplained
  } else {
    prefer_leave(events[found], events, policy, last_day, figures)
  }

  Parting { month, cause, figures }
}

// Both searches take a day's events one at a time, so they can stop at new hours or an anniversary
// that nobody worked under, because a leave began on the same day. Such a change only counts
// through the cap that it sets, which the old formula applies from a 1st.
fn prefer_leave(
  found: Event,
  events: [Event],
  policy: Policy,
  last_day: Date,
  actual: Both,
) -> Event {
  proved require is_career(events) and events[0].date <= last_day

  leave = Event { date: found.date, change: :leave }
  if found.change is not :hours(_) | :anniversary(_) or not events.has(leave) { return found }
  if actual.differ_by_rounding() { return leave }
  if found.date <= last_day.year_month().first_day() { return found }

  // After a return in the same month, a higher cap can let the new balance pass the old one. That's
  // the cause if the earlier cap would have hidden what the leave cost.
  if not actual.gains_by_the_cap() { return leave }
  unchanged = events.filter(event => {
    event.date <= last_day
      and not (event.date == found.date and event.change is :hours(_) | :anniversary(_))
  })

  replayed = replay(unchanged, policy, last_day)
  if replayed.by_old.remaining == replayed.by_new.remaining { found } else { leave }
}

fn first_difference(by_old: [Totals], by_new: [Totals]) -> Size? {
  require by_old.size == by_new.size

  claim if result is some(at) {
    at < by_old.size and by_old[at].remaining != by_new[at].remaining
  }

  claim every at in 0..(result else by_old.size) { by_old[at].remaining == by_new[at].remaining }

  for at, totals in by_old {
    if totals.remaining != by_new[at].remaining { return at }
  }

  none
}

// Finds the cause as of `last_day`. The cap may hide an earlier cause from that search, as when it
// would have taken what a leave cost, but for a later vacation. So for as long as the balances were
// already apart on the eve of the cause, this looks for the cause as of that day instead.
fn find_first_cause(events: [Event], policy: Policy, last_day: Date, actual: Both) -> Size {
  proved require is_career(events)

  claim if succeeds {
    result < events.size and (result == 0 or events[result].date <= last_day)
  }

  // It's the cause as of some day of that month.
  claim if succeeds {
    any find_cause(timeline, rules, day, figures) returned at {
      timeline == events
        and rules == policy
        and figures == actual
        and day.year_month() == last_day.year_month()
        and day <= last_day
        and at == result
    }
  }

  var day = last_day
  loop {
    invariant day.year_month() == last_day.year_month() and day <= last_day

    at = find_cause(events, policy, day, actual)
    date = events[at].date
    if date.year_month() != day.year_month() or date.day == 1 or date == events[0].date {
      return at
    }

    day = Date { ..date, day: date.day - 1 }
    earlier = events[..events.partition_point(event => event.date <= day)]
    if not shows_the_difference(earlier, policy, day, actual) { return at }
  }
}

// Replays the history up to `last_day` without its latest events, leaving out one more each time,
// until that month's balances agree, or the figures that differ in it do. The last event to go is
// the cause. This passes over events that both formulas treat alike. Returns the cause's position.
fn find_cause(events: [Event], policy: Policy, last_day: Date, actual: Both) -> Size {
  proved require is_career(events)

  claim if succeeds {
    result < events.size and (result == 0 or events[result].date <= last_day)
  }

  claim before replay(kept, rules, day) {
    kept.is_prefix_of(events) and rules == policy and day == last_day
  }

  // With the cause, that day closes on two balances, however few of the later events are kept.
  claim if succeeds {
    every count in result + 1..events.size {
      events[count].date > last_day or any replay(kept, _, _) returned replayed {
        kept.size == count and replayed.by_old.remaining != replayed.by_new.remaining
      }
    }
  }

  // Without it, the difference is gone, or no more than rounding is left of it.
  claim if succeeds and result > 0 {
    any replay(kept, _, _) returned replayed {
      kept.size == result
        and (not actual.shares_a_difference(replayed) or replayed.differ_by_rounding())
    }
  }

  for count in reverse 1..events.partition_point(event => event.date <= last_day) {
    if not shows_the_difference(events[..count], policy, last_day, actual) { return count }
  }

  0
}

// Says that these events alone part the balances on `day`, in a way that they really part. A minute
// from an earlier month's rounding doesn't count, since it can't explain anything more.
fn shows_the_difference(events: [Event], policy: Policy, day: Date, actual: Both) -> Bool {
  proved require is_timeline(events, day)

  replayed = replay(events, policy, day)
  is_carried_over = replayed.differ_by_rounding()
    and events[find_origin(events, policy, day)].date.year_month() != day.year_month()
  actual.shares_a_difference(replayed) and not is_carried_over
}

// Returns the figures for the month that ends on `last_day`, by each formula.
pub fn replay(events: [Event], policy: Policy, last_day: Date) -> Both {
  proved require is_timeline(events, last_day)

  claim if succeeds
      and accrual.accrue(periods.cut(events, policy, last_day), events, policy) returns accrued {
    are_figures_of(result.by_new, accrued.months, accrued.months.size - 1)
  }

  claim if succeeds {
    any old.monthly_totals(timeline, rules, day) returned months {
      timeline == events
        and rules == policy
        and day == last_day
        and are_figures_of(result.by_old, months, months.size - 1)
    }
  }

  last_month_of(
    old.monthly_totals(events, policy, last_day),
    accrual.accrue(periods.cut(events, policy, last_day), events, policy).months,
  )
}

// A replay can differ where the real history doesn't, as when it leaves out the vacation that used
// up the carryover. Only the figures that really differ count.
fn Both.shares_a_difference(self, other: Both) -> Bool {
  // Figures can differ and cancel out, as when a leave only costs what the cap would have taken.
  if other.by_old.remaining == other.by_new.remaining { return false }

  differs_in(self, other, totals => totals.earned)
    or differs_in(self, other, totals => totals.expired)
    or differs_in(self, other, totals => totals.lost_to_cap)
}

// Says that the balances are one minute apart, and that it's a minute of earnings.
fn Both.differ_by_rounding(self) -> Bool {
  gap = @by_new.remaining - @by_old.remaining
  gap.abs() == 1 and @by_new.earned - @by_old.earned == gap
}

fn Both.differ_only_in_expiry(self) -> Bool {
  @by_old.expired != @by_new.expired
    and @by_old.earned == @by_new.earned
    and @by_old.lost_to_cap == @by_new.lost_to_cap
}

fn Both.gains_by_the_cap(self) -> Bool {
  @by_new.remaining > @by_old.remaining and @by_new.lost_to_cap < @by_old.lost_to_cap
}

fn differs_in(a: Both, b: Both, figure: fn(Totals) -> Int) -> Bool {
  figure(a.by_old) != figure(a.by_new) and figure(b.by_old) != figure(b.by_new)
}

fn last_month_of(by_old: [Totals], by_new: [Totals]) -> Both {
  Both { by_old: last_month(by_old), by_new: last_month(by_new) }
}

// Traces a minute of difference in earnings to the event that it came from.
//
// The formulas only earn differently after a change of terms inside a month, since the old one
// waits for the next 1st. Each carries its own part of a minute forward, so a change that leaves
// the balances equal can still part them by a minute, many months later. Replays can't find that
// change, because leaving out any later event also moves the month in which the minute shows.
//
// Returns the position of the first event that made the formulas earn differently, since they last
// had the same part of a minute. They must have earned differently by `last_day`.
fn find_origin(events: [Event], policy: Policy, last_day: Date) -> Size {
  proved require is_career(events)

  // An event that both formulas treat alike is never blamed.
  claim 0 < result < events.size and events[result].date <= last_day
  claim events[result].date.day != 1 and events[result].change is not :vacation(_)

  var terms = Terms.before_hire(policy), origin: Size? = none

  // How many more parts the new formula is set to earn, less the whole minutes of earlier months.
  var lead = 0
  for at, event in events {
    (date, month) = (event.date, event.date.year_month())
    if date > last_day { break }
    if at > 0 and month != events[at - 1].date.year_month() { lead %= parts_per_minute }

    earlier = terms
    terms = terms.after(event.change, policy)
    if date.day == 1 or date == events[0].date { continue }

    length = time.days_in_month(date.year, date.month)
    rise = daily_parts(terms, length) - daily_parts(earlier, length)
    if rise != 0 and lead == 0 { origin = at }
    end = if month == last_day.year_month() { last_day.day } else { length }
    lead += rise * (end - date.day + 1)
  }

  origin else panic("only a change inside a month makes the formulas earn differently")
}

// Traces a difference in what expired to the vacation that it came from.
//
// While the balances are equal, only a vacation can leave the formulas with different amounts of a
// year's days, since the old one pays from the newest. Replays can miss that vacation, because in a
// history that stops early, the old formula's cap may take the carryover instead.
//
// Returns the first vacation that the old formula could pay from newer days than those that expire
// in `month`. The totals are those of each month since the hire.
fn find_vacation(
  events: [Event],
  policy: Policy,
  month: YearMonth,
  by_old: [Totals],
  by_new: [Totals],
) -> Event? {
  hired = events[0].date.year_month()
  var year = try policy.year_expiring(month)

  // An older year may have expired differently since that one ended, and left the balances equal
  // because a leave cost as much. The difference then goes back to that older year's days.
  for at, earlier in reverse hired.through(month) {
    if earlier.year <= year { break }
    if last_month(by_old[..at + 1]).expired != last_month(by_new[..at + 1]).expired {
      year = try policy.year_expiring(earlier)
    }
  }

  at_year_end = credited(try by_new.get(hired.months_until(YearMonth { year, month: 12 })))
  events.first_where(event => {
    event.change is :vacation(_)
      and event.date <= month.last_day()
      and credited(by_new[hired.months_until(event.date.year_month())]) > at_year_end
  })
}

fn credited(totals: Totals) -> Int { totals.earned - totals.lost_to_cap }
