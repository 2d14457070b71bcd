// Turns the formulas' running totals into calendar months, each with its own figures.
import time { Date, YearMonth }
import ./ledger { Totals }

// The same thing, by each formula.
pub data Both<T> { by_old: T, by_new: T }

// What happened in one month alone, and the balance at its end.
pub data Figures { earned: Int, taken: Int, expired: Int, lost_to_cap: Int, remaining: Int }

// A calendar month, from `first` to `last`. The hire and the day of the statement cut it short.
pub data Month { first: Date, last: Date, figures: Both<Figures> }

pub fn Month.year_month(self) -> YearMonth { @last.year_month() }

// Returns how far the new balance is above the old one at the month's end.
pub fn Month.gap(self) -> Int { @figures.by_new.remaining - @figures.by_old.remaining }

// Says that the balances end the month apart.
pub fn Month.is_apart(self) -> Bool { @figures.by_old.remaining != @figures.by_new.remaining }

// Returns every month from the hire to `as_of`. `running` has the totals at the end of each.
pub fn all(running: Both<List<Totals>>, hired: Date, as_of: Date) -> List<Month> {
  proved require has_each_month(running, hired, as_of)

  claim result.size == running.by_old.size
  claim every at, month in result { is_month_at(month, at, running, hired, as_of) }

  List.filled_by(running.by_old.size, at => month_at(at, running, hired, as_of))
}

// Returns only the last of those months.
pub fn last(running: Both<List<Totals>>, hired: Date, as_of: Date) -> Month {
  proved require has_each_month(running, hired, as_of)

  claim is_month_at(result, running.by_old.size - 1, running, hired, as_of)

  month_at(running.by_old.size - 1, running, hired, as_of)
}

fn month_at(at: Size, running: Both<List<Totals>>, hired: Date, as_of: Date) -> Month {
  proved require has_each_month(running, hired, as_of) and at < running.by_old.size

  claim is_month_at(result, at, running, hired, as_of)

  month = hired.year_month().plus_months(at) else panic("it's no later than as_of")
  Month {
    first: max(month.first_day(), hired),
    last: min(month.last_day(), as_of),
    figures: Both {
      by_old: own_figures(running.by_old, at),
      by_new: own_figures(running.by_new, at),
    },
  }
}

fn own_figures(running: [Totals], at: Size) -> Figures {
  end = running[at]
  start = running.get(at - 1)
    else Totals { earned: 0, taken: 0, expired: 0, lost_to_cap: 0, remaining: 0 }
  Figures {
    earned: end.earned - start.earned,
    taken: end.taken - start.taken,
    expired: end.expired - start.expired,
    lost_to_cap: end.lost_to_cap - start.lost_to_cap,
    remaining: end.remaining,
  }
}

// Says that both formulas have totals for each month from the hire to `as_of`, and no others.
spec fn has_each_month(running: Both<List<Totals>>, hired: Date, as_of: Date) -> Bool {
  count = hired.year_month().months_until(as_of.year_month()) + 1
  hired <= as_of and running.by_old.size == count and running.by_new.size == count
}

// Says that the month has the days and the figures of the one at this position. The hire's is 0.
pub spec fn is_month_at(
  month: Month,
  at: Int,
  running: Both<List<Totals>>,
  hired: Date,
  as_of: Date,
) -> Bool {
  whole = hired.year_month().plus_months(at) else return false
  month.first == (if at == 0 { hired } else { whole.first_day() })
    and month.last == (if whole == as_of.year_month() { as_of } else { whole.last_day() })
    and are_figures_of(month.figures.by_old, running.by_old, at)
    and are_figures_of(month.figures.by_new, running.by_new, at)
}

// Says that the figures are what one month added to the running totals, and its closing balance.
pub spec fn are_figures_of(figures: Figures, running: [Totals], at: Int) -> Bool {
  end = running.get(at) else return false
  start = running.get(at - 1)
    else Totals { earned: 0, taken: 0, expired: 0, lost_to_cap: 0, remaining: 0 }
  start.earned + figures.earned == end.earned
    and start.taken + figures.taken == end.taken
    and start.expired + figures.expired == end.expired
    and start.lost_to_cap + figures.lost_to_cap == end.lost_to_cap
    and figures.remaining == end.remaining
}
