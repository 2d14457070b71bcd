// Finds the month in which the balances first part, and the event that parted them.
part proofs/cause

import time { Date }
import ./accrual { daily_parts }
import ./history { Event, is_career, is_timeline }
import ./ledger { Totals, parts_per_minute }
import ./monthly { Both, Figures, Month, are_figures_of }
import ./old
import ./periods { Terms }
import ./policy { Policy }

pub data Parting { month: Month, cause: Event }

// `months` has each month from the hire on.
pub fn find_parting(events: [Event], policy: Policy, months: [Month]) -> Parting? {
  proved require is_career(events) and every month in months { events[0].date <= month.last }

  claim if succeeds and result is none {
    every month in months { not month.is_apart() }
  }

  claim if succeeds and result is some(parting) {
    months.first_where(month => month.is_apart()) == parting.month
  }

  claim if succeeds and result is some(parting) {
    events.has(parting.cause) and parting.cause.date <= parting.month.last
  }

  claim if succeeds and result is some(parting) {
    not blames_a_change_for_leave(parting, events) and not blames_a_change_for_expiry(parting)
  }

  claim if succeeds and result is some(parting) and differ_by_rounding(parting.month) {
    parting.cause.date.day != 1 and parting.cause.change is not :hired(_) | :vacation(_)
  }

  claim if succeeds and result is some(parting) and not differ_by_rounding(parting.month) {
    any find_first_cause(timeline, rules, month) returned at {
      timeline == events
        and rules == policy
        and month == parting.month
        and events.get(at) is some(found)
        and (parting.cause == found or stands_in_for(found, parting))
    }
  }

  at = try months.find_where(month => month.is_apart())
  month = months[at]
  found = if differ_by_rounding(month) {
    find_origin(events, policy, month.last)
  } else {
    find_first_cause(events, policy, month)
  }

  cause = if differ_only_in_expiry(month) and events[found].change is not :vacation(_) {
    find_vacation(events, policy, months[..at + 1]) else fail old.BadAnswer.unexplained
  } else {
    prefer_leave(events[found], events, policy, month)
  }

  Parting { month, cause }
}

// Both searches take a day's events one at a time, so they can stop at new hours or an anniversary
// that nobody worked under, because a leave began on the same day. Such a change only counts
// through the cap that it sets, which the old formula applies from a 1st.
fn prefer_leave(found: Event, events: [Event], policy: Policy, actual: Month) -> Event {
  proved require is_career(events) and events[0].date <= actual.last

  leave = Event { date: found.date, change: :leave }
  if found.change is not :hours(_) | :anniversary(_) or not events.has(leave) { return found }
  if differ_by_rounding(actual) { return leave }
  if found.date <= actual.year_month().first_day() { return found }

  // After a return in the same month, a higher cap can let the new balance pass the old one. That's
  // the cause if the earlier cap would have hidden what the leave cost.
  if not gains_by_the_cap(actual) { return leave }
  unchanged = events.filter(event => {
    event.date <= actual.last
      and not (event.date == found.date and event.change is :hours(_) | :anniversary(_))
  })

  if replay(unchanged, policy, actual.last).is_apart() { leave } else { found }
}

// Finds the cause as of the month's end. The cap may hide an earlier cause from that search, as
// when it would have taken what a leave cost, but for a later vacation. So for as long as the
// balances were already apart on the eve of the cause, this looks for the cause as of that day
// instead.
fn find_first_cause(events: [Event], policy: Policy, actual: Month) -> Size {
  proved require is_career(events)

  claim if succeeds {
    result < events.size and (result == 0 or events[result].date <= actual.last)
  }

  // It's the cause as of some day of that month.
  claim if succeeds {
    any find_cause(timeline, rules, day, month) returned at {
      timeline == events
        and rules == policy
        and month == actual
        and day.year_month() == actual.year_month()
        and day <= actual.last
        and at == result
    }
  }

  var day = actual.last
  loop {
    invariant day.year_month() == actual.year_month() and day <= actual.last

    at = find_cause(events, policy, day, actual)
    date = events[at].date
    if date.year_month() != day.year_month() or date.day == 1 or date == events[0].date {
      return at
    }

    day = Date { ..date, day: date.day - 1 }
    earlier = events[..events.partition_point(event => event.date <= day)]
    if not shows_the_difference(earlier, policy, day, actual) { return at }
  }
}

// Replays the history up to `last_day` without its latest events, leaving out one more each time,
// until that month's balances agree, or the figures that differ in it do. The last event to go is
// the cause. This passes over events that both formulas treat alike. Returns the cause's position.
fn find_cause(events: [Event], policy: Policy, last_day: Date, actual: Month) -> Size {
  proved require is_career(events)

  claim if succeeds {
    result < events.size and (result == 0 or events[result].date <= last_day)
  }

  claim before replay(kept, rules, day) {
    kept.is_prefix_of(events) and rules == policy and day == last_day
  }

  // With the cause, that day closes on two balances, however few of the later events are kept.
  claim if succeeds {
    every count in result + 1..events.size {
      events[count].date > last_day or any replay(kept, _, _) returned replayed {
        kept.size == count
          and replayed.figures.by_old.remaining != replayed.figures.by_new.remaining
      }
    }
  }

  // Without it, the difference is gone, or no more than rounding is left of it.
  claim if succeeds and result > 0 {
    any replay(kept, _, _) returned replayed {
      kept.size == result
        and (not share_a_difference(actual, replayed) or differ_by_rounding(replayed))
    }
  }

  for count in reverse 1..events.partition_point(event => event.date <= last_day) {
    if not shows_the_difference(events[..count], policy, last_day, actual) { return count }
  }

  0
}

// Says that these events alone part the balances on `day`, in a way that they really part. A minute
// from an earlier month's rounding doesn't count, since it can't explain anything more.
fn shows_the_difference(events: [Event], policy: Policy, day: Date, actual: Month) -> Bool {
  proved require is_timeline(events, day)

  replayed = replay(events, policy, day)
  is_carried_over = differ_by_rounding(replayed)
    and events[find_origin(events, policy, day)].date.year_month() != day.year_month()
  share_a_difference(actual, replayed) and not is_carried_over
}

// Runs both formulas on these events, and returns the month that ends on `last_day`.
pub fn replay(events: [Event], policy: Policy, last_day: Date) -> Month {
  proved require is_timeline(events, last_day)

  claim if succeeds
      and accrual.accrue(periods.cut(events, policy, last_day), events, policy) returns accrued {
    are_figures_of(result.figures.by_new, accrued.months, accrued.months.size - 1)
  }

  claim if succeeds {
    any old.monthly_totals(timeline, rules, day) returned months {
      timeline == events
        and rules == policy
        and day == last_day
        and are_figures_of(result.figures.by_old, months, months.size - 1)
    }
  }

  running = Both {
    by_old: old.monthly_totals(events, policy, last_day),
    by_new: accrual.accrue(periods.cut(events, policy, last_day), events, policy).months,
  }

  monthly.last(running, events[0].date, last_day)
}

// A replay can differ where the real history doesn't, as when it leaves out the vacation that used
// up the carryover. Only the figures that really differ count.
fn share_a_difference(actual: Month, replayed: Month) -> Bool {
  // Figures can differ and cancel out, as when a leave only costs what the cap would have taken.
  if not replayed.is_apart() { return false }

  differs_in(actual, replayed, figures => figures.earned)
    or differs_in(actual, replayed, figures => figures.expired)
    or differs_in(actual, replayed, figures => figures.lost_to_cap)
}

// Says that the balances are one minute apart, and that it's a minute of earnings.
fn differ_by_rounding(month: Month) -> Bool {
  Both { by_old, by_new } = month.figures
  month.gap().abs() == 1 and by_new.earned - by_old.earned == month.gap()
}

fn differ_only_in_expiry(month: Month) -> Bool {
  Both { by_old, by_new } = month.figures
  by_old.expired != by_new.expired
    and by_old.earned == by_new.earned
    and by_old.lost_to_cap == by_new.lost_to_cap
}

fn gains_by_the_cap(month: Month) -> Bool {
  Both { by_old, by_new } = month.figures
  by_new.remaining > by_old.remaining and by_new.lost_to_cap < by_old.lost_to_cap
}

fn differs_in(a: Month, b: Month, figure: fn(Figures) -> Int) -> Bool {
  figure(a.figures.by_old) != figure(a.figures.by_new)
    and figure(b.figures.by_old) != figure(b.figures.by_new)
}

// Traces a minute of difference in earnings to the event that it came from.
//
// The formulas only earn differently after a change of terms inside a month, since the old one
// waits for the next 1st. Each carries its own part of a minute forward, so a change that leaves
// the balances equal can still part them by a minute, many months later. Replays can't find that
// change, because leaving out any later event also moves the month in which the minute shows.
//
// Returns the position of the first event that made the formulas earn differently, since they last
// had the same part of a minute. They must have earned differently by `last_day`.
fn find_origin(events: [Event], policy: Policy, last_day: Date) -> Size {
  proved require is_career(events)

  // An event that both formulas treat alike is never blamed.
  claim 0 < result < events.size and events[result].date <= last_day
  claim events[result].date.day != 1 and events[result].change is not :vacation(_)

  var terms = Terms.before_hire(policy), origin: Size? = none

  // How many more parts the new formula is set to earn, less the whole minutes of earlier months.
  var lead = 0
  for at, event in events {
    (date, month) = (event.date, event.date.year_month())
    if date > last_day { break }
    if at > 0 and month != events[at - 1].date.year_month() { lead %= parts_per_minute }

    earlier = terms
    terms = terms.after(event.change, policy)
    if date.day == 1 or date == events[0].date { continue }

    length = time.days_in_month(date.year, date.month)
    rise = daily_parts(terms, length) - daily_parts(earlier, length)
    if rise != 0 and lead == 0 { origin = at }
    end = if month == last_day.year_month() { last_day.day } else { length }
    lead += rise * (end - date.day + 1)
  }

  origin else panic("only a change inside a month makes the formulas earn differently")
}

// Traces a difference in what expired to the vacation that it came from.
//
// While the balances are equal, only a vacation can leave the formulas with different amounts of a
// year's days, since the old one pays from the newest. Replays can miss that vacation, because in a
// history that stops early, the old formula's cap may take the carryover instead.
//
// Returns the first vacation that the old formula could pay from newer days than those that expire
// in the last of these months. They begin with the hire's.
fn find_vacation(events: [Event], policy: Policy, months: [Month]) -> Event? {
  parted = months[months.size - 1]
  var year = try policy.year_expiring(parted.year_month())

  // An older year may have expired differently since that one ended, and left the balances equal
  // because a leave cost as much. The difference then goes back to that older year's days.
  for month in reverse months {
    if month.last.year <= year { break }
    if month.figures.by_old.expired != month.figures.by_new.expired {
      year = try policy.year_expiring(month.year_month())
    }
  }

  if year < months[0].first.year { return none }  // The employee has no days from that year.

  // There are newer days from the first later month in which the cap didn't take all the earnings.
  newer = try months.first_where(month => {
    month.first.year > year and month.figures.by_new.earned > month.figures.by_new.lost_to_cap
  })

  events.first_where(event => {
    event.change is :vacation(_) and newer.first <= event.date <= parted.last
  })
}
