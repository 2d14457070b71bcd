// Breaks the difference between an employee's two balances into lines, month by month. It works
// from the periods and the monthly totals, so neither formula is run again.
import time { Date, DayNumber }
import ./accrual { daily_parts }
import ./diary
import ./ledger { Totals, last_month, parts_per_minute }
import ./old { BadAnswer }
import ./periods { Period, Terms }
import ./policy { Policy }

pub type Reason =
  | on_leave
  | after_leave
  | new_hours
  | new_seniority
  | new_hours_and_seniority
  | lost_to_cap
  | expired(time.Year)

// What a fall can mainly come from. A tie goes to the first.
pub type Category = leave | hours | seniority | cap | expiry | rounding

table category_of(reason: Reason) -> Category {
  :on_leave or :after_leave              => :leave
  :new_hours or :new_hours_and_seniority => :hours
  :new_seniority                         => :seniority
  :lost_to_cap                           => :cap
  :expired(_)                            => :expiry
}

// The minutes that each formula earned or lost for one reason, from `first` to `last`.
pub data Line { first: Date, last: Date, reason: Reason, by_old: Int, by_new: Int }

// `agreed_on` is the last day on which the balances were compared and found equal.
pub data Explanation { agreed_on: Date?, lines: List<Line>, rounding: Int, in_all: Int }

// Earning more by the new formula raises its balance, and losing more lowers it.
spec fn gain(line: Line) -> Int {
  (line.by_new - line.by_old) * if line.reason is :lost_to_cap | :expired(_) { -1 } else { 1 }
}

spec fn sum_of(lines: [Line]) -> Int { lines.sum(line => gain(line)) }

// Says that the lines add up to the difference, with at most a minute of rounding for each period.
pub spec fn Explanation.accounts_for(self, difference: Int, period_count: Int) -> Bool {
  @in_all == difference
    and sum_of(@lines) + @rounding == difference
    and -period_count <= @rounding <= period_count
}

// Returns what the line adds to the new balance, as against the old one.
pub fn Line.change(self) -> Int {
  claim result == gain(self)

  if @reason is :lost_to_cap | :expired(_) { @by_old - @by_new } else { @by_new - @by_old }
}

pub fn Explanation.mainly(self) -> Category {
  claim every other: Category { @sum_under(result) <= @sum_under(other) }
  claim every other: Category {
    if Int(other) < Int(result) { @sum_under(result) < @sum_under(other) }
  }

  // A fall is never put down to something that cost nothing.
  claim if sum_of(@lines) + @rounding < 0 { @sum_under(result) < 0 }

  proof categories_cover(@lines)

  Category.all.min_by(category => @sum_under(category)) else panic("there are categories")
}

fn Explanation.sum_under(self, category: Category) -> Int {
  claim result == if category is :rounding { @rounding } else { share_of(category, @lines) }

  if category is :rounding { return @rounding }
  @lines.sum(line => if category_of(line.reason) == category { line.change() } else { 0 })
}

spec fn share_of(category: Category, lines: [Line]) -> Int {
  lines.sum(line => if category_of(line.reason) == category { gain(line) } else { 0 })
}

// Each line counts under exactly one category.
proof fn categories_cover(lines: [Line]) {
  claim sum_of(lines)
    == share_of(:leave, lines)
      + share_of(:hours, lines)
      + share_of(:seniority, lines)
      + share_of(:cap, lines)
      + share_of(:expiry, lines)
}

// `by_old` and `by_new` are the running totals for each month of the periods.
pub fn explain(
  periods: [Period],
  policy: Policy,
  by_old: [Totals],
  by_new: [Totals],
) -> Explanation {
  claim if succeeds {
    result.accounts_for(
      by_new[by_new.size - 1].remaining - by_old[by_old.size - 1].remaining,
      periods.size,
    )
  }

  claim if succeeds {
    every line in result.lines { gain(line) != 0 }
  }

  claim if succeeds { none_cancel(result.lines) }
  claim if succeeds {
    any without_canceling_pairs(_) returned shown { shown == result.lines }
  }

  claim if succeeds {
    (result.agreed_on is none)
      == every at, totals in by_old { totals.remaining != by_new[at].remaining }
  }

  agreed = months_to_last_agreement(by_old, by_new)
  var lines = List<Line>()
  for at in agreed..by_old.size {
    (first, last) = days_of_month(periods, at)
    lines.append(earning_lines(periods, first, last))
    lines.append(
      loss_lines(policy, first, last, last_month(by_old[..at + 1]), last_month(by_new[..at + 1]))
    )
  }

  in_all = by_new[by_new.size - 1].remaining - by_old[by_old.size - 1].remaining
  rounding = in_all - lines.sum(line => line.change())

  // The first period has no line of earnings, and each other has at most one, which is off by less
  // than a minute. The parts of a minute that are carried in and out come to less than two. So more
  // than this is left over only if the old module doesn't earn as `earning_lines` supposes.
  if rounding.abs() > periods.size { fail BadAnswer.unexplained }

  agreed_on = if agreed > 0 { days_of_month(periods, agreed - 1).1 } else { none }
  Explanation { agreed_on, lines: without_canceling_pairs(lines), rounding, in_all }
}

spec fn cancel(one: Line, other: Line) -> Bool {
  category_of(one.reason) == category_of(other.reason) and gain(one) == -gain(other)
}

spec fn has_opposite(line: Line, lines: [Line]) -> Bool {
  any other in lines { cancel(line, other) }
}

spec fn none_cancel(lines: [Line]) -> Bool {
  every one in lines {
    every other in lines { not cancel(one, other) }
  }
}

// Each line cancels the nearest opposite above it that's still there. It cancels only that one, or
// the lines that stay wouldn't add up.
fn without_canceling_pairs(lines: [Line]) -> List<Line> {
  proved require every line in lines { gain(line) != 0 }

  claim none_cancel(result)
  claim every line in lines { result.has(line) or has_opposite(line, lines) }
  claim every line in result { lines.has(line) }

  // What's left out cost nothing in the end, under any name, so `mainly` is as it was.
  claim every category: Category { share_of(category, result) == share_of(category, lines) }
  claim sum_of(result) == sum_of(lines) by { categories_cover(result) }

  var shown = List<Line?>()
  var unpaired = Map<(Category, Int), List<Size>>()  // Their positions, by category and change.
  for at, line in lines {
    invariant shown.size == at
    invariant every i, slot in shown {
      slot == lines[i] or (slot is none and has_opposite(lines[i], lines))
    }

    invariant is_index_of(unpaired, shown)
    invariant every a in shown {
      every b in shown {
        not (a is some(one) and b is some(other) and cancel(one, other))
      }
    }

    invariant every name: Category { shown_share(name, shown) == share_of(name, lines[..at]) }

    category = category_of(line.reason)
    if unpaired.get_or_insert((category, -line.change()), []).pop() is some(opposite) {
      shown[opposite] = none
      shown.push(none)
    } else {
      unpaired.get_or_insert((category, line.change()), []).push(at)
      shown.push(line)
    }
  }

  prove every name: Category {
    share_of(name, shown.filter_map(slot => slot)) == shown_share(name, shown)
  } by {
    gaps_add_nothing(name, shown)
  }

  shown.filter_map(slot => slot)
}

// Says that `unpaired` has the position of each line that's shown, once, and no other.
spec fn is_index_of(unpaired: Map<(Category, Int), List<Size>>, shown: [Line?]) -> Bool {
  has_each = every at, slot in shown {
    if slot is some(line) {
      unpaired.get((category_of(line.reason), gain(line))) is some(positions) and positions.has(at)
    }
  }

  has_no_other = every key, positions in unpaired {
    every at in positions {
      at < shown.size
        and shown[at] is some(line)
        and category_of(line.reason) == key.0
        and gain(line) == key.1
    }
  }

  is_in_order = every _, positions in unpaired {
    every j in 0..positions.size {
      every i in 0..j { positions[i] < positions[j] }
    }
  }

  has_each and has_no_other and is_in_order
}

spec fn shown_share(category: Category, shown: [Line?]) -> Int {
  shown.sum(slot => if slot is some(line) and category_of(line.reason) == category {
    gain(line)
  } else {
    0
  })
}

proof fn gaps_add_nothing(category: Category, shown: [Line?]) {
  claim share_of(category, shown.filter_map(slot => slot)) == shown_share(category, shown)

  if shown.size > 0 { gaps_add_nothing(category, shown[..shown.size - 1]) }
}

// Counts the months up to and including the last that closed on equal balances.
fn months_to_last_agreement(by_old: [Totals], by_new: [Totals]) -> Size {
  require by_old.size == by_new.size

  claim result <= by_old.size
  claim result == 0 or by_old[result - 1].remaining == by_new[result - 1].remaining
  claim every at in result..by_old.size { by_old[at].remaining != by_new[at].remaining }

  for at in reverse 0..by_old.size {
    if by_old[at].remaining == by_new[at].remaining { return at + 1 }
  }

  0
}

// Returns the first and last day that the periods have in a month. The month of the hire is 0.
fn days_of_month(periods: [Period], at: Size) -> (Date, Date) {
  hired = Date.from_day_number(periods[0].first)
  as_of = Date.from_day_number(periods[periods.size - 1].last)
  month = hired.year_month().plus_months(at) else panic("it's no later than as_of")
  (max(month.first_day(), hired), min(month.last_day(), as_of))
}

// The old formula earns for the whole month on the terms of its `first` day.
fn earning_lines(periods: [Period], first: Date, last: Date) -> List<Line> {
  parts = parts_within(periods, first.day_number(), last.day_number())
  opening = parts[0].terms
  month_length = time.days_in_month(first.year, first.month)
  parts.filter_map(part => {
    line = Line {
      first: Date.from_day_number(part.first),
      last: Date.from_day_number(part.last),
      reason: try reason_for(part.terms, opening),
      by_old: nearest_minute(daily_parts(opening, month_length) * part.days()),
      by_new: nearest_minute(daily_parts(part.terms, month_length) * part.days()),
    }

    if line.change() != 0 { line } else { none }
  })
}

// Returns the part of each period that lies from `first` to `last`.
fn parts_within(periods: [Period], first: DayNumber, last: DayNumber) -> List<Period> {
  start = periods.partition_point(period => period.last < first)
  end = periods.partition_point(period => period.first <= last)
  periods[start..end].map(period => Period {
    ..period,
    first: max(period.first, first),
    last: min(period.last, last),
  })
}

// Says why these terms may earn differently from those that the month opened on.
fn reason_for(terms: Terms, opening: Terms) -> Reason? {
  // No difference in earnings goes without a reason.
  claim if result is none {
    every day: Date {
      diary.exact_parts(terms, day) == diary.exact_parts(opening, day)
    }
  }

  if terms.is_on_leave { return :on_leave }
  if opening.is_on_leave { return :after_leave }

  match (terms.weekly != opening.weekly, terms.tier.days_per_year != opening.tier.days_per_year) {
    (true, true) => :new_hours_and_seniority
    (true, false) => :new_hours
    (false, true) => :new_seniority
    (false, false) => none
  }
}

fn nearest_minute(parts: Int) -> Int {
  require parts >= 0

  // It's off by at most half a minute, and a half goes up.
  claim -parts_per_minute < 2 * (result * parts_per_minute - parts) <= parts_per_minute

  (parts + parts_per_minute / 2) / parts_per_minute
}

// `by_old` and `by_new` are this month's own figures.
fn loss_lines(
  policy: Policy,
  first: Date,
  last: Date,
  by_old: Totals,
  by_new: Totals,
) -> List<Line> {
  // None of what was lost is left to the rounding line.
  claim if succeeds {
    sum_of(result) == by_old.lost_to_cap + by_old.expired - by_new.lost_to_cap - by_new.expired
  }

  var lines = List<Line>()
  if by_old.lost_to_cap != by_new.lost_to_cap {
    lines.push(Line {
      first,
      last,
      reason: :lost_to_cap,
      by_old: by_old.lost_to_cap,
      by_new: by_new.lost_to_cap,
    })
  }

  if by_old.expired != by_new.expired {
    year = policy.year_expiring(last.year_month()) else fail BadAnswer.unexplained
    if last != last.year_month().last_day() { fail BadAnswer.unexplained }
    lines.push(Line {
      first: last,
      last,
      reason: :expired(year),
      by_old: by_old.expired,
      by_new: by_new.expired,
    })
  }

  lines
}
