// Breaks the difference between an employee's two balances into lines, month by month. It works
// from the periods and the monthly totals, so neither formula is run again.
import time { Date, DayNumber }
import ./accrual { daily_parts }
import ./ledger { Totals, last_month, parts_per_minute }
import ./old { BadAnswer }
import ./periods { Period, Terms }
import ./policy { Policy }

pub type Reason =
  | on_leave
  | after_leave
  | new_hours
  | new_seniority
  | new_hours_and_seniority
  | lost_to_cap
  | expired(time.Year)

// What a fall can mainly come from. A tie goes to the first.
pub type Category = leave | hours | seniority | cap | expiry | rounding

table category_of(reason: Reason) -> Category {
  :on_leave or :after_leave              => :leave
  :new_hours or :new_hours_and_seniority => :hours
  :new_seniority                         => :seniority
  :lost_to_cap                           => :cap
  :expired(_)                            => :expiry
}

// The minutes that each formula earned or lost for one reason, from `first` to `last`.
pub data Line { first: Date, last: Date, reason: Reason, by_old: Int, by_new: Int }

// `agreed_on` is the last day on which the balances were compared and found equal.
pub data Explanation { agreed_on: Date?, lines: List<Line>, rounding: Int, in_all: Int }

// Returns what the line adds to the new balance, as against the old one.
pub fn Line.change(self) -> Int {
  if @reason is :lost_to_cap | :expired(_) { @by_old - @by_new } else { @by_new - @by_old }
}

pub fn Explanation.mainly(self) -> Category {
  Category.all.min_by(category => @sum_under(category)) else panic("there are categories")
}

fn Explanation.sum_under(self, category: Category) -> Int {
  if category is :rounding { return @rounding }
  @lines.sum(line => if category_of(line.reason) == category { line.change() } else { 0 })
}

// `by_old` and `by_new` are the running totals for each month of the periods.
pub fn explain(
  periods: [Period],
  policy: Policy,
  by_old: [Totals],
  by_new: [Totals],
) -> Explanation {
  agreed = months_to_last_agreement(by_old, by_new)
  var lines = List<Line>()
  for at in agreed..by_old.size {
    (first, last) = days_of_month(periods, at)
    lines.append(earning_lines(periods, first, last))
    lines.append(
      loss_lines(policy, first, last, last_month(by_old[..at + 1]), last_month(by_new[..at + 1]))
    )
  }

  in_all = by_new[by_new.size - 1].remaining - by_old[by_old.size - 1].remaining
  rounding = in_all - lines.sum(line => line.change())

  // The first period has no line of earnings, and each other has at most one, which is off by less
  // than a minute. The parts of a minute that are carried in and out come to less than two. So more
  // than this is left over only if the old module doesn't earn as `earning_lines` supposes.
  if rounding.abs() > periods.size { fail BadAnswer.unexplained }

  agreed_on = if agreed > 0 { days_of_month(periods, agreed - 1).1 } else { none }
  Explanation { agreed_on, lines, rounding, in_all }
}

// Counts the months up to and including the last that closed on equal balances.
fn months_to_last_agreement(by_old: [Totals], by_new: [Totals]) -> Size {
  require by_old.size == by_new.size

  for at in reverse 0..by_old.size {
    if by_old[at].remaining == by_new[at].remaining { return at + 1 }
  }

  0
}

// Returns the first and last day that the periods have in a month. The month of the hire is 0.
fn days_of_month(periods: [Period], at: Size) -> (Date, Date) {
  hired = Date.from_day_number(periods[0].first)
  as_of = Date.from_day_number(periods[periods.size - 1].last)
  month = hired.year_month().plus_months(at) else panic("it's no later than as_of")
  (max(month.first_day(), hired), min(month.last_day(), as_of))
}

// The old formula earns for the whole month on the terms of its `first` day.
fn earning_lines(periods: [Period], first: Date, last: Date) -> List<Line> {
  parts = parts_within(periods, first.day_number(), last.day_number())
  opening = parts[0].terms
  month_length = time.days_in_month(first.year, first.month)
  parts.filter_map(part => {
    line = Line {
      first: Date.from_day_number(part.first),
      last: Date.from_day_number(part.last),
      reason: try reason_for(part.terms, opening),
      by_old: nearest_minute(daily_parts(opening, month_length) * part.days()),
      by_new: nearest_minute(daily_parts(part.terms, month_length) * part.days()),
    }

    if line.change() != 0 { line } else { none }
  })
}

// Returns the part of each period that lies from `first` to `last`.
fn parts_within(periods: [Period], first: DayNumber, last: DayNumber) -> List<Period> {
  start = periods.partition_point(period => period.last < first)
  end = periods.partition_point(period => period.first <= last)
  periods[start..end].map(period => Period {
    ..period,
    first: max(period.first, first),
    last: min(period.last, last),
  })
}

// Says why these terms may earn differently from those that the month opened on.
fn reason_for(terms: Terms, opening: Terms) -> Reason? {
  if terms.is_on_leave { return :on_leave }
  if opening.is_on_leave { return :after_leave }

  match (terms.weekly != opening.weekly, terms.tier.days_per_year != opening.tier.days_per_year) {
    (true, true) => :new_hours_and_seniority
    (true, false) => :new_hours
    (false, true) => :new_seniority
    (false, false) => none
  }
}

fn nearest_minute(parts: Int) -> Int { (parts + parts_per_minute / 2) / parts_per_minute }

// `by_old` and `by_new` are this month's own figures.
fn loss_lines(
  policy: Policy,
  first: Date,
  last: Date,
  by_old: Totals,
  by_new: Totals,
) -> List<Line> {
  var lines = List<Line>()
  if by_old.lost_to_cap != by_new.lost_to_cap {
    lines.push(Line {
      first,
      last,
      reason: :lost_to_cap,
      by_old: by_old.lost_to_cap,
      by_new: by_new.lost_to_cap,
    })
  }

  if by_old.expired != by_new.expired {
    year = policy.year_expiring(last.year_month()) else fail BadAnswer.unexplained
    if last != last.year_month().last_day() { fail BadAnswer.unexplained }
    lines.push(Line {
      first: last,
      last,
      reason: :expired(year),
      by_old: by_old.expired,
      by_new: by_new.expired,
    })
  }

  lines
}
