// Finds the month in which the balances first part, and the event that parted them.
// `choose_cause` applies the rules for that event, and they follow it here in the same order.
part proofs/cause

import time { Date }
import ./accrual { daily_parts }
import ./events { Event, is_career, is_timeline }
import ./ledger { Totals, parts_per_minute }
import ./monthly { Both, Figures, Month, are_figures_of }
import ./old
import ./periods { Terms }
import ./policy { Policy }

pub data Parting { month: Month, cause: Event }

// `months` has each month from the hire on.
pub fn find_parting(events: [Event], policy: Policy, months: [Month]) -> Parting? {
  proved require is_career(events) and every month in months { events[0].date <= month.last }

  claim if succeeds and result is none {
    every month in months { not month.is_apart() }
  }

  claim if succeeds and result is some(parting) {
    months.first_where(month => month.is_apart()) == parting.month
  }

  claim if succeeds and result is some(parting) {
    events.has(parting.cause) and parting.cause.date <= parting.month.last
  }

  claim if succeeds and result is some(parting) {
    not blames_a_change_for_leave(parting, events) and not blames_a_change_for_expiry(parting)
  }

  claim if succeeds and result is some(parting) and differs_by_rounding(parting.month) {
    parting.cause.date.day != 1 and parting.cause.change is not :hired(_) | :vacation(_)
  }

  claim if succeeds and result is some(parting) and not differs_by_rounding(parting.month) {
    any trace_by_replays(timeline, rules, month) returned found {
      timeline == events
        and rules == policy
        and month == parting.month
        and (parting.cause == found or stands_in_for(found, parting))
    }
  }

  at = try months.find_where(month => month.is_apart())
  Parting { month: months[at], cause: choose_cause(events, policy, months[..at + 1]) }
}

// `months` runs from the hire to the one in which the balances part.
fn choose_cause(events: [Event], policy: Policy, months: [Month]) -> Event {
  proved require is_career(events) and months.size > 0
  proved require events[0].date <= months[months.size - 1].last

  parted = months[months.size - 1]

  // 1. A minute of earnings comes from the change that left a part of a minute behind. If a leave
  // began on that day, nobody worked under the change, so it was the leave.
  if differs_by_rounding(parted) {
    origin = trace_rounding(events, policy, parted.last)
    return leave_begun_with(origin, events) else origin
  }

  // 2. Any other difference comes from the event without which a replay doesn't show it.
  found = trace_by_replays(events, policy, parted)

  // 3. But only a vacation can be the cause if only what expired differs.
  if differs_only_in_expiry(parted) and found.change is not :vacation(_) {
    return trace_expiry(events, policy, months) else fail old.BadAnswer.unexplained
  }

  // 4. And a change on a leave's first day gives way to the leave, unless its cap is what counted.
  leave = leave_begun_with(found, events) else return found
  if is_named_for_its_cap(found, events, policy, parted) { found } else { leave }
}

// Rule 1: a minute of earnings.

// Says that the balances are one minute apart, and that it's a minute of earnings.
fn differs_by_rounding(month: Month) -> Bool {
  Both { by_old, by_new } = month.figures
  month.gap().abs() == 1 and by_new.earned - by_old.earned == month.gap()
}

// Returns the first event that made the formulas earn differently, since they last had the same
// part of a minute. They must have earned differently by `last_day`.
//
// They only do that after a change of terms inside a month, since the old one waits for the next
// 1st. Each carries its own part of a minute forward, so a change that leaves the balances equal
// can still part them by a minute, many months later. Replays can't find that change, because
// leaving out any later event also moves the month in which the minute shows.
fn trace_rounding(events: [Event], policy: Policy, last_day: Date) -> Event {
  proved require is_career(events)

  // An event that both formulas treat alike is never blamed.
  claim events.has(result) and result.date <= last_day
  claim result.date.day != 1 and result.change is not :hired(_) | :vacation(_)

  var terms = Terms.before_hire(policy), origin: Event? = none

  // How many more parts the new formula is set to earn, less the whole minutes of earlier months.
  var lead = 0
  for at, event in events {
    (date, month) = (event.date, event.date.year_month())
    if date > last_day { break }
    if at > 0 and month != events[at - 1].date.year_month() { lead %= parts_per_minute }

    earlier = terms
    terms = terms.after(event.change, policy)
    if date.day == 1 or date == events[0].date { continue }

    length = time.days_in_month(date.year, date.month)
    rise = daily_parts(terms, length) - daily_parts(earlier, length)
    if rise != 0 and lead == 0 { origin = event }
    end = if month == last_day.year_month() { last_day.day } else { length }
    lead += rise * (end - date.day + 1)
  }

  origin else panic("only a change inside a month makes the formulas earn differently")
}

// If the event is new hours or an anniversary, returns the leave that began on the same day. Both
// `trace_rounding` and the replays take a day's events one at a time, so they can stop short of it.
fn leave_begun_with(event: Event, events: [Event]) -> Event? {
  leave = Event { date: event.date, change: :leave }
  if event.change is :hours(_) | :anniversary(_) and events.has(leave) { leave } else { none }
}

// Rule 2: replays.

// Finds the event that brings the difference at the month's end. The cap may hide an earlier cause
// by then, as when it would have taken what a leave cost, but for a later vacation. So for as long
// as the balances were already apart on the eve of the event found, this searches again as of that
// day.
fn trace_by_replays(events: [Event], policy: Policy, parted: Month) -> Event {
  proved require is_career(events)

  claim if succeeds {
    events.has(result) and (result == events[0] or result.date <= parted.last)
  }

  // It's what the search gave for some day of that month.
  claim if succeeds {
    any count_before_difference(timeline, rules, day, month) returned count {
      timeline == events
        and rules == policy
        and month == parted
        and day.year_month() == parted.year_month()
        and day <= parted.last
        and events.get(count) == result
    }
  }

  var day = parted.last
  loop {
    invariant day.year_month() == parted.year_month() and day <= parted.last

    found = events[count_before_difference(events, policy, day, parted)]
    date = found.date
    if date.year_month() != day.year_month() or date.day == 1 or date == events[0].date {
      return found
    }

    day = Date { ..date, day: date.day - 1 }
    earlier = events[..events.partition_point(event => event.date <= day)]
    if not are_enough_to_part(earlier, policy, day, parted) { return found }
  }
}

// Replays the history up to `last_day` without its latest events, leaving out one more each time,
// until that month's balances agree, or the figures that differ in it do. Counts the events that
// are left, so the next is the one that brings the difference. This passes over events that both
// formulas treat alike.
fn count_before_difference(events: [Event], policy: Policy, last_day: Date, parted: Month) -> Size {
  proved require is_career(events)

  claim if succeeds {
    result < events.size and (result == 0 or events[result].date <= last_day)
  }

  claim before replay(kept, rules, day) {
    kept.is_prefix_of(events) and rules == policy and day == last_day
  }

  // With the next event, that day closes on two balances, however few of the later ones are kept.
  claim if succeeds {
    every count in result + 1..events.size {
      events[count].date > last_day or any replay(kept, _, _) returned replayed {
        kept.size == count
          and replayed.figures.by_old.remaining != replayed.figures.by_new.remaining
      }
    }
  }

  // Without it, the difference is gone, or no more than rounding is left of it.
  claim if succeeds and result > 0 {
    any replay(kept, _, _) returned replayed {
      kept.size == result
        and (not replayed.is_apart()
          or not differ_in_the_same_figure(parted, replayed)
          or differs_by_rounding(replayed))
    }
  }

  for count in reverse 1..events.partition_point(event => event.date <= last_day) {
    if not are_enough_to_part(events[..count], policy, last_day, parted) { return count }
  }

  0
}

// Says that these events alone part the balances on `day`, in a way that they really part. A minute
// from an earlier month's rounding doesn't count, since it can't explain anything more.
fn are_enough_to_part(events: [Event], policy: Policy, day: Date, parted: Month) -> Bool {
  proved require is_timeline(events, day)

  replayed = replay(events, policy, day)
  is_carried_over = differs_by_rounding(replayed)
    and trace_rounding(events, policy, day).date.year_month() != day.year_month()

  // Figures can differ and cancel out, as when a leave only costs what the cap would have taken.
  replayed.is_apart() and differ_in_the_same_figure(parted, replayed) and not is_carried_over
}

// Runs both formulas on these events, and returns the month that ends on `last_day`.
fn replay(events: [Event], policy: Policy, last_day: Date) -> Month {
  proved require is_timeline(events, last_day)

  claim if succeeds
      and accrual.accrue(periods.cut(events, policy, last_day), events, policy) returns accrued {
    are_figures_of(result.figures.by_new, accrued.months, accrued.months.size - 1)
  }

  claim if succeeds {
    any old.monthly_totals(timeline, rules, day) returned months {
      timeline == events
        and rules == policy
        and day == last_day
        and are_figures_of(result.figures.by_old, months, months.size - 1)
    }
  }

  running = Both {
    by_old: old.monthly_totals(events, policy, last_day),
    by_new: accrual.accrue(periods.cut(events, policy, last_day), events, policy).months,
  }

  monthly.last(running, events[0].date, last_day)
}

// A replay can differ where the real history doesn't, as when it leaves out the vacation that used
// up the carryover. Only the figures that really differ count.
fn differ_in_the_same_figure(parted: Month, replayed: Month) -> Bool {
  both_differ_in(parted, replayed, figures => figures.earned)
    or both_differ_in(parted, replayed, figures => figures.expired)
    or both_differ_in(parted, replayed, figures => figures.lost_to_cap)
}

fn both_differ_in(one: Month, other: Month, figure: fn(Figures) -> Int) -> Bool {
  figure(one.figures.by_old) != figure(one.figures.by_new)
    and figure(other.figures.by_old) != figure(other.figures.by_new)
}

// Rule 3: what expired.

fn differs_only_in_expiry(month: Month) -> Bool {
  Both { by_old, by_new } = month.figures
  by_old.expired != by_new.expired
    and by_old.earned == by_new.earned
    and by_old.lost_to_cap == by_new.lost_to_cap
}

// Returns the first vacation that the old formula could pay from newer days than those that expire
// in the last of the months.
//
// While the balances are equal, only a vacation can leave the formulas with different amounts of a
// year's days, since the old one pays from the newest. Replays can miss that vacation, because in a
// history that stops early, the old formula's cap may take the carryover instead.
fn trace_expiry(events: [Event], policy: Policy, months: [Month]) -> Event? {
  parted = months[months.size - 1]
  var year = try policy.year_expiring(parted.year_month())

  // An older year may have expired differently since that one ended, and left the balances equal
  // because a leave cost as much. The difference then goes back to that older year's days.
  for month in reverse months {
    if month.last.year <= year { break }
    if month.figures.by_old.expired != month.figures.by_new.expired {
      year = try policy.year_expiring(month.year_month())
    }
  }

  if year < months[0].first.year { return none }  // The employee has no days from that year.

  // There are newer days from the first later month in which the cap didn't take all the earnings.
  newer = try months.first_where(month => {
    month.first.year > year and month.figures.by_new.earned > month.figures.by_new.lost_to_cap
  })

  events.first_where(event => {
    event.change is :vacation(_) and newer.first <= event.date <= parted.last
  })
}

// Rule 4: a change on a leave's first day.

// Nobody worked under such a change, so it only counts through the cap that it sets.
fn is_named_for_its_cap(change: Event, events: [Event], policy: Policy, parted: Month) -> Bool {
  proved require is_career(events) and events[0].date <= parted.last

  // The old formula applies that cap from a 1st.
  if change.date <= parted.year_month().first_day() { return true }

  // After a return in the same month, a higher cap can let the new balance pass the old one. That's
  // the cause if the earlier cap would have hidden what the leave cost.
  if not gains_by_the_cap(parted) { return false }
  unchanged = events.filter(event => {
    event.date <= parted.last
      and not (event.date == change.date and event.change is :hours(_) | :anniversary(_))
  })

  not replay(unchanged, policy, parted.last).is_apart()
}

fn gains_by_the_cap(month: Month) -> Bool {
  Both { by_old, by_new } = month.figures
  by_new.remaining > by_old.remaining and by_new.lost_to_cap < by_old.lost_to_cap
}
