// Breaks the difference between an employee's two balances into lines, month by month. It works
// from the periods and each month's figures, so neither formula is run again.
part proofs/explanation

import time { Date, DayNumber }
import ./accrual { daily_parts }
import ./diary
import ./ledger { parts_per_minute }
import ./monthly { Both, Month }
import ./old { BadAnswer }
import ./periods { Period, Terms }
import ./policy { Policy }

pub type Reason =
  | on_leave
  | after_leave
  | new_hours
  | new_seniority
  | new_hours_and_seniority
  | lost_to_cap
  | expired(time.Year)

// What a fall can mainly come from. A tie goes to the first.
pub type Category = leave | hours | seniority | cap | expiry | rounding

table category_of(reason: Reason) -> Category {
  :on_leave or :after_leave              => :leave
  :new_hours or :new_hours_and_seniority => :hours
  :new_seniority                         => :seniority
  :lost_to_cap                           => :cap
  :expired(_)                            => :expiry
}

// The minutes that each formula earned or lost for one reason, from `first` to `last`.
pub data Line { first: Date, last: Date, reason: Reason, by_old: Int, by_new: Int }

// `agreed_on` is the last day on which the balances were compared and found equal.
pub data Explanation { agreed_on: Date?, lines: List<Line>, rounding: Int, in_all: Int }

// Returns what the line adds to the new balance, as against the old one.
pub fn Line.change(self) -> Int {
  claim result == gain(self)

  if @reason is :lost_to_cap | :expired(_) { @by_old - @by_new } else { @by_new - @by_old }
}

// `months` has each month of the periods.
pub fn explain(periods: [Period], policy: Policy, months: [Month]) -> Explanation {
  claim if succeeds and months.last() is some(Month { figures, .. }) {
    result.accounts_for(figures.by_new.remaining - figures.by_old.remaining, periods.size)
  }

  claim if succeeds {
    every line in result.lines { gain(line) != 0 }
  }

  claim if succeeds { none_cancel(result.lines) }
  claim if succeeds {
    any without_canceling_pairs(_) returned shown { shown == result.lines }
  }

  claim if succeeds {
    (result.agreed_on is none) == every month in months {
      month.figures.by_old.remaining != month.figures.by_new.remaining
    }
  }

  claim if succeeds and result.agreed_on is some(day) {
    any at, month in months { month.last == day and is_last_agreement(months, at) }
  }

  last_agreed = months.find_last_where(month => not month.is_apart())
  var lines = List<Line>()
  for month in months[if last_agreed is some(at) { at + 1 } else { 0 }..] {
    lines.append(earning_lines(periods, month))
    lines.append(loss_lines(policy, month))
  }

  in_all = months[months.size - 1].gap()
  rounding = in_all - lines.sum(line => line.change())

  // The first period has no line of earnings, and each other has at most one, which is off by less
  // than a minute. The parts of a minute that are carried in and out come to less than two. So more
  // than this is left over only if the old module doesn't earn as `earning_lines` supposes.
  if rounding.abs() > periods.size { fail BadAnswer.unexplained }

  agreed_on = last_agreed.map(at => months[at].last)
  Explanation { agreed_on, lines: without_canceling_pairs(lines), rounding, in_all }
}

// The old formula earns for the whole month on the terms of its first day.
fn earning_lines(periods: [Period], month: Month) -> List<Line> {
  parts = parts_within(periods, month.first.day_number(), month.last.day_number())
  opening = parts[0].terms
  month_length = time.days_in_month(month.first.year, month.first.month)
  parts.filter_map(part => {
    line = Line {
      first: Date.from_day_number(part.first),
      last: Date.from_day_number(part.last),
      reason: try reason_for(part.terms, opening),
      by_old: nearest_minute(daily_parts(opening, month_length) * part.days()),
      by_new: nearest_minute(daily_parts(part.terms, month_length) * part.days()),
    }

    if line.change() != 0 { line } else { none }
  })
}

// Returns the part of each period that lies from `first` to `last`.
fn parts_within(periods: [Period], first: DayNumber, last: DayNumber) -> List<Period> {
  start = periods.partition_point(period => period.last < first)
  end = periods.partition_point(period => period.first <= last)
  periods[start..end].map(period => Period {
    ..period,
    first: max(period.first, first),
    last: min(period.last, last),
  })
}

// Says why these terms may earn differently from those that the month opened on.
fn reason_for(terms: Terms, opening: Terms) -> Reason? {
  // No difference in earnings goes without a reason.
  claim if result is none {
    every day: Date {
      diary.exact_parts(terms, day) == diary.exact_parts(opening, day)
    }
  }

  if terms.is_on_leave { return :on_leave }
  if opening.is_on_leave { return :after_leave }

  match (terms.weekly != opening.weekly, terms.tier.days_per_year != opening.tier.days_per_year) {
    (true, true) => :new_hours_and_seniority
    (true, false) => :new_hours
    (false, true) => :new_seniority
    (false, false) => none
  }
}

fn nearest_minute(parts: Int) -> Int {
  require parts >= 0

  // It's off by at most half a minute, and a half goes up.
  claim -parts_per_minute < 2 * (result * parts_per_minute - parts) <= parts_per_minute

  (parts + parts_per_minute / 2) / parts_per_minute
}

fn loss_lines(policy: Policy, month: Month) -> List<Line> {
  // None of what was lost is left to the rounding line.
  claim if succeeds and month.figures is Both { by_old, by_new } {
    sum_of(result) == by_old.lost_to_cap + by_old.expired - by_new.lost_to_cap - by_new.expired
  }

  Month { first, last, figures: Both { by_old, by_new } } = month
  var lines = List<Line>()
  if by_old.lost_to_cap != by_new.lost_to_cap {
    lines.push(Line {
      first,
      last,
      reason: :lost_to_cap,
      by_old: by_old.lost_to_cap,
      by_new: by_new.lost_to_cap,
    })
  }

  if by_old.expired != by_new.expired {
    year = policy.year_expiring(month.year_month()) else fail BadAnswer.unexplained
    if last != month.year_month().last_day() { fail BadAnswer.unexplained }
    lines.push(Line {
      first: last,
      last,
      reason: :expired(year),
      by_old: by_old.expired,
      by_new: by_new.expired,
    })
  }

  lines
}

// Each line cancels the nearest opposite above it that's still there. It cancels only that one, or
// the lines that stay wouldn't add up.
fn without_canceling_pairs(lines: [Line]) -> List<Line> {
  proved require every line in lines { gain(line) != 0 }

  claim none_cancel(result)
  claim every line in lines { result.has(line) or has_opposite(line, lines) }
  claim every line in result { lines.has(line) }

  // What's left out cost nothing in the end, under any name, so `mainly` is as it was.
  claim every category: Category { share_of(category, result) == share_of(category, lines) }
  claim sum_of(result) == sum_of(lines) by { categories_cover(result) }

  var shown = List<Line?>()
  var unpaired = Map<(Category, Int), List<Size>>()  // Their positions, by category and change.
  for at, line in lines {
    invariant shown.size == at and are_uncanceled_of(shown, lines)
    invariant is_index_of(unpaired, shown)
    invariant every name: Category { shown_share(name, shown) == share_of(name, lines[..at]) }

    category = category_of(line.reason)
    if unpaired.get_or_insert((category, -line.change()), []).pop() is some(opposite) {
      shown[opposite] = none
      shown.push(none)
    } else {
      unpaired.get_or_insert((category, line.change()), []).push(at)
      shown.push(line)
    }
  }

  prove every name: Category {
    share_of(name, shown.filter_map(slot => slot)) == shown_share(name, shown)
  } by {
    gaps_add_nothing(name, shown)
  }

  shown.filter_map(slot => slot)
}

// Returns the name under which the lines have the lowest sum.
pub fn Explanation.mainly(self) -> Category {
  claim every other: Category { @sum_under(result) <= @sum_under(other) }
  claim every other: Category {
    if Int(other) < Int(result) { @sum_under(result) < @sum_under(other) }
  }

  // For a fall, the lines under that name add up to less than zero. It may still have cost nothing
  // in the end, as with a leave whose minutes the cap would have taken anyway.
  claim if sum_of(@lines) + @rounding < 0 { @sum_under(result) < 0 }

  proof categories_cover(@lines)

  Category.all.min_by(category => @sum_under(category)) else panic("there are categories")
}

fn Explanation.sum_under(self, category: Category) -> Int {
  claim result == if category is :rounding { @rounding } else { share_of(category, @lines) }

  if category is :rounding { return @rounding }
  @lines.sum(line => if category_of(line.reason) == category { line.change() } else { 0 })
}
