// Runs both formulas on one history, and finds where and why their balances part.
import time { Date, YearMonth }
import ./accrual
import ./expiry
import ./explanation { Explanation }
import ./history { Event, History, is_career, is_timeline }
import ./ledger { Lot, Totals, adds_up, last_month }
import ./old
import ./periods { Period }
import ./policy { Policy }
import ./rounding

// The same figures, by each formula.
pub data Both { by_old: Totals, by_new: Totals }

// `figures` has what happened in that month alone, and the balances at its end.
pub data Parting { month: YearMonth, cause: Event, figures: Both }

pub data Comparison {
  employee: Text,
  periods: List<Period>,
  totals: Both,
  carried: List<Lot>,
  parting: Parting?,
  explanation: Explanation?,  // There's one if it was asked for.
}

// The employee has to have been hired by `as_of`.
pub fn compare(history: History, policy: Policy, as_of: Date, explain: Bool = false) -> Comparison {
  claim if succeeds { adds_up(result.totals.by_new) }
  claim if succeeds and result.parting is none {
    result.totals.by_old.remaining == result.totals.by_new.remaining
  }

  claim if succeeds { is_explained_if_asked(result, explain) }

  // Both formulas run on this employee's whole timeline, and what's reported is what they gave.
  claim before old.timeline(given, day) { given == history and day == as_of }
  claim if succeeds {
    result.employee == history.employee and any old.timeline(_, _) returned events {
      any compare_timeline(_, timeline, rules, day, _) returned compared {
        timeline == events and rules == policy and day == as_of and compared == result
      }
    }
  }

  compare_timeline(history.employee, old.timeline(history, as_of), policy, as_of, explain)
}

fn compare_timeline(
  employee: Str,
  events: [Event],
  policy: Policy,
  as_of: Date,
  explain: Bool,
) -> Comparison {
  proved require is_timeline(events, as_of)

  claim if succeeds {
    result.employee == employee and adds_up(result.totals.by_new)
  }

  claim if succeeds and result.parting is none {
    result.totals.by_old.remaining == result.totals.by_new.remaining
  }

  claim if succeeds { is_explained_if_asked(result, explain) }

  claim if succeeds and result.parting is some(parting) {
    not blames_a_change_for_leave(parting, events) and not blames_a_change_for_expiry(parting)
  }

  claim if succeeds { result.periods == periods.cut(events, policy, as_of) }
  claim if succeeds and accrual.accrue(result.periods, events, policy) returns accrued {
    accrued.months.last() == result.totals.by_new
      and accrued.ledger.carried == result.carried
      and any old.monthly_totals(timeline, rules, day) returned old_months {
        timeline == events
          and rules == policy
          and day == as_of
          and old_months.last() == result.totals.by_old
          and is_first_parting(result.parting, events, old_months, accrued.months)
      }
  }

  cut = periods.cut(events, policy, as_of)
  accrued = accrual.accrue(cut, events, policy)
  old_months = old.monthly_totals(events, policy, as_of)
  parting = find_parting(events, policy, as_of, old_months, accrued.months)
  Comparison {
    employee,
    periods: cut,
    totals: Both {
      by_old: old_months[old_months.size - 1],
      by_new: accrued.months[accrued.months.size - 1],
    },
    carried: accrued.ledger.carried,
    parting,
    explanation: if explain {
      explanation.explain(cut, policy, old_months, accrued.months)
    } else {
      none
    },
  }
}

spec fn is_explained_if_asked(compared: Comparison, is_asked: Bool) -> Bool {
  explained = compared.explanation else return not is_asked
  difference = compared.totals.by_new.remaining - compared.totals.by_old.remaining
  is_asked and explained.accounts_for(difference, compared.periods.size)
}

// Says that the parting is in the first month whose balances differ, counting from the month of the
// hire, and that its cause had happened by the end of that month.
spec fn is_first_parting(
  found: Parting?,
  events: [Event],
  by_old: [Totals],
  by_new: [Totals],
) -> Bool {
  if events.size == 0 or by_old.size != by_new.size { return false }
  parting = found
    else return every at, totals in by_old { totals.remaining == by_new[at].remaining }
  agreed = events[0].date.year_month().months_until(parting.month)
  0 <= agreed < by_old.size
    and (every at in 0..agreed { by_old[at].remaining == by_new[at].remaining })
    and by_old[agreed].remaining != by_new[agreed].remaining
    and are_figures_of(parting.figures.by_old, by_old, agreed)
    and are_figures_of(parting.figures.by_new, by_new, agreed)
    and events.has(parting.cause)
    and parting.cause.date <= parting.month.last_day()
}

// Says that the cause is new hours or an anniversary on the first day of a leave whose cost may be
// what parted the balances. It can't be if the leave began on a 1st, which both formulas treat
// alike. Nor, but for a minute of rounding, if the leave's first month closed on equal balances, or
// on a new one that's higher and lost less to the cap.
spec fn blames_a_change_for_leave(parting: Parting, events: [Event]) -> Bool {
  Event { date, change } = parting.cause
  Both { by_old, by_new } = parting.figures
  has_gained = by_new.remaining > by_old.remaining and by_new.lost_to_cap < by_old.lost_to_cap
  change is :hours(_) | :anniversary(_)
    and (any event in events { event.date == date and event.change is :leave })
    and date.day != 1
    and (parting.figures.differ_by_rounding()
      or (date.year_month() == parting.month and not has_gained))
}

// Says that the cause isn't a vacation, though only what expired differs in that month.
spec fn blames_a_change_for_expiry(parting: Parting) -> Bool {
  Both { by_old, by_new } = parting.figures
  by_old.earned == by_new.earned
    and by_old.lost_to_cap == by_new.lost_to_cap
    and by_old.expired != by_new.expired
    and parting.cause.change is not :vacation(_)
}

// Says that the cause may be named in place of the event that the replays found.
spec fn stands_in_for(found: Event, parting: Parting) -> Bool {
  if blames_a_change_for_expiry(Parting { ..parting, cause: found }) {
    return parting.cause.change is :vacation(_)
  }

  found.change is :hours(_) | :anniversary(_)
    and parting.cause == Event { date: found.date, change: :leave }
    and found.date > parting.month.first_day()
}

// Says that the figures are what one month added to the running totals, and its closing balance.
spec fn are_figures_of(figures: Totals, months: [Totals], at: Int) -> Bool {
  end = months.get(at) else return false
  start = months.get(at - 1) else return figures == end
  start.earned + figures.earned == end.earned
    and start.taken + figures.taken == end.taken
    and start.expired + figures.expired == end.expired
    and start.lost_to_cap + figures.lost_to_cap == end.lost_to_cap
    and figures.remaining == end.remaining
}

fn find_parting(
  events: [Event],
  policy: Policy,
  as_of: Date,
  by_old: [Totals],
  by_new: [Totals],
) -> Parting? {
  proved require is_timeline(events, as_of)

  claim if succeeds { is_first_parting(result, events, by_old, by_new) }
  claim if succeeds and result is some(parting) {
    not blames_a_change_for_leave(parting, events) and not blames_a_change_for_expiry(parting)
  }

  claim if succeeds and result is some(parting) and parting.figures.differ_by_rounding() {
    parting.cause.date.day != 1 and parting.cause.change is not :hired(_) | :vacation(_)
  }

  claim if succeeds and result is some(parting) and not parting.figures.differ_by_rounding() {
    any find_first_cause(timeline, rules, day, figures) returned at {
      timeline == events
        and rules == policy
        and figures == parting.figures
        and day
          == (if parting.month == as_of.year_month() { as_of } else { parting.month.last_day() })
        and events.get(at) is some(found)
        and (parting.cause == found or stands_in_for(found, parting))
    }
  }

  at = try first_difference(by_old, by_new)
  month = events[0].date.year_month().plus_months(at) else panic("it's no later than as_of")
  figures = last_month_of(by_old[..at + 1], by_new[..at + 1])
  last_day = if month == as_of.year_month() { as_of } else { month.last_day() }
  found = if figures.differ_by_rounding() {
    rounding.find_origin(events, policy, last_day)
  } else {
    find_first_cause(events, policy, last_day, figures)
  }

  cause = if figures.differ_only_in_expiry() and events[found].change is not :vacation(_) {
    expiry.find_vacation(events, policy, month, by_old, by_new) else fail old.BadAnswer.unexplained
  } else {
    prefer_leave(events[found], events, policy, last_day, figures)
  }

  Parting { month, cause, figures }
}

// Both searches take a day's events one at a time, so they can stop at new hours or an anniversary
// that nobody worked under, because a leave began on the same day. Such a change only counts
// through the cap that it sets, which the old formula applies from a 1st.
fn prefer_leave(
  found: Event,
  events: [Event],
  policy: Policy,
  last_day: Date,
  actual: Both,
) -> Event {
  proved require is_career(events) and events[0].date <= last_day

  leave = Event { date: found.date, change: :leave }
  if found.change is not :hours(_) | :anniversary(_) or not events.has(leave) { return found }
  if actual.differ_by_rounding() { return leave }
  if found.date <= last_day.year_month().first_day() { return found }

  // After a return in the same month, a higher cap can let the new balance pass the old one. That's
  // the cause if the earlier cap would have hidden what the leave cost.
  if not actual.gains_by_the_cap() { return leave }
  unchanged = events.filter(event => {
    event.date <= last_day
      and not (event.date == found.date and event.change is :hours(_) | :anniversary(_))
  })

  replayed = replay(unchanged, policy, last_day)
  if replayed.by_old.remaining == replayed.by_new.remaining { found } else { leave }
}

fn first_difference(by_old: [Totals], by_new: [Totals]) -> Size? {
  require by_old.size == by_new.size

  claim if result is some(at) {
    at < by_old.size and by_old[at].remaining != by_new[at].remaining
  }

  claim every at in 0..(result else by_old.size) { by_old[at].remaining == by_new[at].remaining }

  for at, totals in by_old {
    if totals.remaining != by_new[at].remaining { return at }
  }

  none
}

// Finds the cause as of `last_day`. The cap may hide an earlier cause from that search, as when it
// would have taken what a leave cost, but for a later vacation. So for as long as the balances were
// already apart on the eve of the cause, this looks for the cause as of that day instead.
fn find_first_cause(events: [Event], policy: Policy, last_day: Date, actual: Both) -> Size {
  proved require is_career(events)

  claim if succeeds {
    result < events.size and (result == 0 or events[result].date <= last_day)
  }

  // It's the cause as of some day of that month.
  claim if succeeds {
    any find_cause(timeline, rules, day, figures) returned at {
      timeline == events
        and rules == policy
        and figures == actual
        and day.year_month() == last_day.year_month()
        and day <= last_day
        and at == result
    }
  }

  var day = last_day
  loop {
    invariant day.year_month() == last_day.year_month() and day <= last_day

    at = find_cause(events, policy, day, actual)
    date = events[at].date
    if date.year_month() != day.year_month() or date.day == 1 or date == events[0].date {
      return at
    }

    day = Date { ..date, day: date.day - 1 }
    earlier = events[..events.partition_point(event => event.date <= day)]
    if not shows_the_difference(earlier, policy, day, actual) { return at }
  }
}

// Replays the history up to `last_day` without its latest events, leaving out one more each time,
// until that month's balances agree, or the figures that differ in it do. The last event to go is
// the cause. This passes over events that both formulas treat alike. Returns the cause's position.
fn find_cause(events: [Event], policy: Policy, last_day: Date, actual: Both) -> Size {
  proved require is_career(events)

  claim if succeeds {
    result < events.size and (result == 0 or events[result].date <= last_day)
  }

  claim before replay(kept, rules, day) {
    kept.is_prefix_of(events) and rules == policy and day == last_day
  }

  // With the cause, that day closes on two balances, however few of the later events are kept.
  claim if succeeds {
    every count in result + 1..events.size {
      events[count].date > last_day or any replay(kept, _, _) returned replayed {
        kept.size == count and replayed.by_old.remaining != replayed.by_new.remaining
      }
    }
  }

  // Without it, the difference is gone, or no more than rounding is left of it.
  claim if succeeds and result > 0 {
    any replay(kept, _, _) returned replayed {
      kept.size == result
        and (not actual.shares_a_difference(replayed) or replayed.differ_by_rounding())
    }
  }

  for count in reverse 1..events.partition_point(event => event.date <= last_day) {
    if not shows_the_difference(events[..count], policy, last_day, actual) { return count }
  }

  0
}

// Says that these events alone part the balances on `day`, in a way that they really part. A minute
// from an earlier month's rounding doesn't count, since it can't explain anything more.
fn shows_the_difference(events: [Event], policy: Policy, day: Date, actual: Both) -> Bool {
  proved require is_timeline(events, day)

  replayed = replay(events, policy, day)
  is_carried_over = replayed.differ_by_rounding()
    and events[rounding.find_origin(events, policy, day)].date.year_month() != day.year_month()
  actual.shares_a_difference(replayed) and not is_carried_over
}

// Returns the figures for the month that ends on `last_day`, by each formula.
fn replay(events: [Event], policy: Policy, last_day: Date) -> Both {
  proved require is_timeline(events, last_day)

  claim if succeeds
      and accrual.accrue(periods.cut(events, policy, last_day), events, policy) returns accrued {
    are_figures_of(result.by_new, accrued.months, accrued.months.size - 1)
  }

  claim if succeeds {
    any old.monthly_totals(timeline, rules, day) returned months {
      timeline == events
        and rules == policy
        and day == last_day
        and are_figures_of(result.by_old, months, months.size - 1)
    }
  }

  last_month_of(
    old.monthly_totals(events, policy, last_day),
    accrual.accrue(periods.cut(events, policy, last_day), events, policy).months,
  )
}

// A replay can differ where the real history doesn't, as when it leaves out the vacation that used
// up the carryover. Only the figures that really differ count.
fn Both.shares_a_difference(self, other: Both) -> Bool {
  // Figures can differ and cancel out, as when a leave only costs what the cap would have taken.
  if other.by_old.remaining == other.by_new.remaining { return false }

  differs_in(self, other, totals => totals.earned)
    or differs_in(self, other, totals => totals.expired)
    or differs_in(self, other, totals => totals.lost_to_cap)
}

// Says that the balances are one minute apart, and that it's a minute of earnings.
fn Both.differ_by_rounding(self) -> Bool {
  gap = @by_new.remaining - @by_old.remaining
  gap.abs() == 1 and @by_new.earned - @by_old.earned == gap
}

fn Both.differ_only_in_expiry(self) -> Bool {
  @by_old.expired != @by_new.expired
    and @by_old.earned == @by_new.earned
    and @by_old.lost_to_cap == @by_new.lost_to_cap
}

fn Both.gains_by_the_cap(self) -> Bool {
  @by_new.remaining > @by_old.remaining and @by_new.lost_to_cap < @by_old.lost_to_cap
}

fn differs_in(a: Both, b: Both, figure: fn(Totals) -> Int) -> Bool {
  figure(a.by_old) != figure(a.by_new) and figure(b.by_old) != figure(b.by_new)
}

fn last_month_of(by_old: [Totals], by_new: [Totals]) -> Both {
  Both { by_old: last_month(by_old), by_new: last_month(by_new) }
}
