// Runs both formulas on one history, and finds where and why their balances part.
import time { Date, YearMonth }
import ./accrual
import ./history { Event, History, is_career }
import ./ledger { Lot, Totals, adds_up }
import ./old
import ./periods { Period }
import ./policy { Policy }

// The same figures, by each formula.
pub data Both { by_old: Totals, by_new: Totals }

// `figures` has what happened in that month alone, and the balances at its end.
pub data Parting { month: YearMonth, cause: Event, figures: Both }

pub data Comparison {
  employee: Text,
  periods: List<Period>,
  totals: Both,
  carried: List<Lot>,
  parting: Parting?,
}

// The employee has to have been hired by `as_of`.
pub fn compare(history: History, policy: Policy, as_of: Date) -> Comparison {
  claim if succeeds { adds_up(result.totals.by_new) }
  claim if succeeds and result.parting is none {
    result.totals.by_old.remaining == result.totals.by_new.remaining
  }

  events = old.timeline(history, as_of)
  cut = periods.cut(events, policy, as_of)
  accrued = accrual.accrue(cut, events, policy)
  old_months = old.monthly_totals(events, policy, as_of)

  var parting: Parting? = none
  if first_difference(old_months, accrued.months) is some(at) {
    month = events[0].date.year_month().plus_months(at) else panic("it's no later than as_of")
    figures = last_month_of(old_months[..at + 1], accrued.months[..at + 1])
    last_day = if month == as_of.year_month() { as_of } else { month.last_day() }
    parting = Parting { month, cause: find_cause(events, policy, last_day, figures), figures }
  }

  Comparison {
    employee: history.employee,
    periods: cut,
    totals: Both {
      by_old: old_months[old_months.size - 1],
      by_new: accrued.months[accrued.months.size - 1],
    },
    carried: accrued.ledger.carried,
    parting,
  }
}

fn first_difference(by_old: [Totals], by_new: [Totals]) -> Size? {
  require by_old.size == by_new.size

  claim if result is some(at) {
    at < by_old.size and by_old[at].remaining != by_new[at].remaining
  }

  claim every at in 0..(result else by_old.size) { by_old[at].remaining == by_new[at].remaining }

  for at, totals in by_old {
    if totals.remaining != by_new[at].remaining { return at }
  }

  none
}

// Replays the history up to `last_day` without its latest events, leaving out one more each time,
// until that month's balances agree, or the figures that differ in it do. The last event to go is
// the cause. This needs no knowledge of the old formula, and it passes over events that both
// formulas treat alike.
fn find_cause(events: [Event], policy: Policy, last_day: Date, actual: Both) -> Event {
  proved require is_career(events)

  for count in reverse 1..events.partition_point(event => event.date <= last_day) {
    kept = events[..count]
    replayed = last_month_of(
      old.monthly_totals(kept, policy, last_day),
      accrual.accrue(periods.cut(kept, policy, last_day), kept, policy).months,
    )

    if not actual.shares_a_difference(replayed) { return events[count] }
  }

  events[0]
}

// A replay can differ where the real history doesn't, as when it leaves out the vacation that used
// up the carryover. Only the figures that really differ count.
fn Both.shares_a_difference(self, other: Both) -> Bool {
  // Figures can differ and cancel out, as when a leave only costs what the cap would have taken.
  if other.by_old.remaining == other.by_new.remaining { return false }

  differs_in(self, other, totals => totals.earned)
    or differs_in(self, other, totals => totals.expired)
    or differs_in(self, other, totals => totals.lost_to_cap)
}

fn differs_in(a: Both, b: Both, figure: fn(Totals) -> Int) -> Bool {
  figure(a.by_old) != figure(a.by_new) and figure(b.by_old) != figure(b.by_new)
}

fn last_month_of(by_old: [Totals], by_new: [Totals]) -> Both {
  Both { by_old: last_month(by_old), by_new: last_month(by_new) }
}

// Turns running totals into the last month's own figures.
fn last_month(months: [Totals]) -> Totals {
  end = months[months.size - 1]
  start = months.get(months.size - 2) else return end
  Totals {
    earned: end.earned - start.earned,
    taken: end.taken - start.taken,
    expired: end.expired - start.expired,
    lost_to_cap: end.lost_to_cap - start.lost_to_cap,
    remaining: end.remaining,
  }
}
