// Generated employment histories and policies.
import random
import time { Date }
import ./history { History }
import ./policy { Policy, Tier }
import ./samples { date, history_of }

pub table Week | hours: Str {
  full         | "40"
  odd          | "37:31"
  half         | "20"
  tiny         | "0:07"
  zero         | "0"
}

// The formulas turn on the ends of months and years, so some gaps lead exactly there.
pub type Gap = day | week | month | season | year | same_day | next_first | month_end | new_year

pub type Action = hours(Week) | leave_or_return | vacation(u8)
pub type Steps = List<(Gap, Action)> where it.size <= 12
pub type UpTo30 = u16 where it <= 30

pub data Career {
  hired_after: u8,
  week: Week,
  steps: Steps,
  last_gap: Gap,
  carryover_months: UpTo30,
  cap_days: UpTo30,
}

pub fn Career.policy(self) -> Policy {
  tiers: List<Tier> = [
    Tier { from_years: 0, days_per_year: 20, cap_days: 30 - @cap_days },
    Tier { from_years: 1, days_per_year: 23, cap_days: 45 },
    Tier { from_years: 3, days_per_year: 29, cap_days: 35 },
  ]

  Policy { tiers, carryover_months: @carryover_months }
}

pub fn later(day: Date, days: Int) -> Date { day.plus_days(days) else panic("a career is short") }

fn Gap.after(self, day: Date) -> Date {
  match self {
    :day => later(day, 1)
    :week => later(day, 7)
    :month => later(day, 31)
    :season => later(day, 100)
    :year => later(day, 365)
    :same_day => day
    :next_first => later(day.year_month().last_day(), 1)
    :month_end => later(day, 1).year_month().last_day()
    :new_year => Date { year: day.year + 1, month: 1, day: 1 }
  }
}

pub fn Career.hired(self) -> Date { later(date("2023-11-01"), @hired_after) }

pub fn Career.as_of(self) -> Date { @last_gap.after(@rows_and_last_day().1) }

pub fn Career.rows(self) -> List<Text> { @rows_and_last_day().0 }

fn Career.rows_and_last_day(self) -> (List<Text>, Date) {
  var day = @hired(), is_on_leave = false, last_place = 1
  var rows: List<Text> = ["{day},hired,{@week.hours}"]
  for (gap, action) in @steps {
    // A day's rows apply in a fixed order, so one that would come too late waits for the next day.
    place = match action {
      :leave_or_return => if is_on_leave { 0 } else { 2 }
      :hours(_) => 1
      :vacation(_) => 3
    }

    day = gap.after(day)
    if gap is :same_day and place <= last_place and action is not :vacation(_) {
      day = later(day, 1)
    }

    last_place = place
    match action {
      :hours(week) => rows.push("{day},hours,{week.hours}")
      :vacation(hours) => if not is_on_leave { rows.push("{day},vacation,{hours}:01") }
      :leave_or_return => {
        rows.push(if is_on_leave { "{day},returned," } else { "{day},leave," })
        is_on_leave = not is_on_leave
      }
    }
  }

  (rows, day)
}

pub fn Career.history(self) -> History { history_of(@rows().map(row => row[..])) }

// A generated Career tends to be short and plain. This one is full of events that lie close
// together, often with the balance at the cap.
pub fn busy(seed: u64) -> Career {
  var rng = random.new(seed), steps = List<(Gap, Action)>()
  for _ in 0..4 + rng.below(9) {
    gap = if rng.below(2) == 0 { Gap.week } else { pick(edit rng, Gap.all) }
    action: Action = match rng.below(5) {
      0 => :hours(pick(edit rng, Week.all))
      1 | 2 => :leave_or_return
      else => :vacation(pick(edit rng, [0, 4, 8, 8, 40, 120]))
    }

    steps.push((gap, action))
  }

  // A quiet start lets the balance build up.
  steps[0].0 = pick(edit rng, [Gap.week, :season, :year, :year])
  Career {
    hired_after: pick(edit rng, [0, 61, 120, u8(rng.below(256))]),  // 120 is 29 February.
    week: pick(edit rng, [Week.full, :full, :odd, :half, :tiny]),
    steps,
    last_gap: pick(edit rng, Gap.all),
    carryover_months: pick(edit rng, [0, 3, 3, 12, u16(rng.below(31))]),
    cap_days: pick(edit rng, [0, 27, u16(rng.below(31))]),
  }
}

// This one has just reached the cap, and then has a crowded month or two. The cap hides what some
// of its events cost, until a vacation brings the balance down.
pub fn near_the_cap(seed: u64) -> Career {
  var rng = random.new(seed), steps = List<(Gap, Action)>()
  for _ in 0..2 + rng.below(6) {
    gap = pick(edit rng, [Gap.day, :day, :week, :next_first])
    if rng.below(3) == 0 {
      steps.push((gap, :leave_or_return))
      steps.push((pick(edit rng, [Gap.day, :week]), :leave_or_return))
    } else if rng.below(6) == 0 {
      steps.push((gap, :hours(pick(edit rng, Week.all))))
    } else {
      steps.push((gap, :vacation(pick(edit rng, [1, 4, 8, 30]))))
    }

    if steps.size > 10 { break }
  }

  steps[0].0 = :season
  Career {
    hired_after: u8(rng.below(256)),
    week: pick(edit rng, [Week.full, :odd, :odd]),
    steps,
    last_gap: pick(edit rng, [Gap.week, :month_end, :season]),
    carryover_months: pick(edit rng, [3, 30]),
    cap_days: 25,
  }
}

// This one's leaves begin on the day of new hours, or of its first anniversary. Half the time, the
// balance is just under the cap by then.
pub fn leaving_on_a_change(seed: u64) -> Career {
  var rng = random.new(seed), steps = List<(Gap, Action)>()
  var gap = pick(edit rng, [Gap.season, :year, :year])
  is_near_the_cap = rng.below(2) == 0
  if is_near_the_cap {
    steps = [(:season, :hours(:half)), (:next_first, :vacation(8)), (:next_first, :hours(:half))]
    gap = :day
  }

  for _ in 0..1 + rng.below(2) {
    if gap is not :year or rng.below(2) == 0 {
      steps.push((gap, :hours(pick(edit rng, Week.all))))
      gap = :same_day
    }

    steps.push((gap, :leave_or_return))
    steps.push((pick(edit rng, [Gap.day, :week, :month, :next_first]), :leave_or_return))
    if rng.below(3) == 0 { steps.push((:day, :vacation(pick(edit rng, [4, 40])))) }
    gap = pick(edit rng, [Gap.day, :week, :next_first])
  }

  Career {
    hired_after: u8(rng.below(256)),
    week: if is_near_the_cap { :half } else { pick(edit rng, [Week.full, :odd, :half, :tiny]) },
    steps,
    last_gap: pick(edit rng, [Gap.same_day, :month_end, :season]),
    carryover_months: pick(edit rng, [3, 30]),
    cap_days: if is_near_the_cap { 25 } else { pick(edit rng, [0, 25]) },
  }
}

// This one changes its hours on the 1st, in the months before its carryover expires. A vacation on
// the same day often makes room under a lower cap.
pub fn changing_before_expiry(seed: u64) -> Career {
  var rng = random.new(seed), steps: List<(Gap, Action)> = [(:season, :vacation(8))]
  steps.push((:new_year, pick(edit rng, [Action.hours(:odd), :hours(:full), :vacation(8)])))
  for _ in 0..1 + rng.below(3) {
    steps.push((:next_first, :hours(pick(edit rng, [Week.half, :half, :half, :full]))))
    hours = u8(30 + rng.below(90))
    steps.push((pick(edit rng, [Gap.same_day, :same_day, :day]), :vacation(hours)))
    if rng.below(3) == 0 { steps.push((:week, :vacation(4))) }
  }

  Career {
    hired_after: pick(edit rng, [121, 152, 182]),  // These are on a 1st.
    week: :full,
    steps,
    last_gap: :year,
    carryover_months: pick(edit rng, [2, 3, 3, 12]),
    cap_days: u16(5 + rng.below(11)),
  }
}

fn pick<T: Copy>(edit rng: random.Rng, choices: [T]) -> T { choices[rng.below(choices.size)] }
