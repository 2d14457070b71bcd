// Generated employment histories and policies.
import random
import time { Date }
import ./history { History }
import ./policy { Policy, Tier }
import ./samples { date, history_of }

pub table Week | hours: Str {
  full         | "40"
  odd          | "37:31"
  half         | "20"
  tiny         | "0:07"
  zero         | "0"
}

// The formulas turn on the ends of months and years, so some gaps lead exactly there.
pub type Gap = day | week | month | season | year | same_day | next_first | month_end | new_year

// A vacation lasts a minute longer than its number of hours. That keeps a drawn 0 from making a row
// that's refused, and gives vacations that are as short as can be, or aren't whole hours.
pub type Action = hours(Week) | leave_or_return | hours_and_a_minute_off(u8)
pub type Steps = List<(Gap, Action)> where it.size <= 12
pub type UpTo30 = u16 where it <= 30

// All that a run needs for one employee. The rows are as `history_of` reads them, the hire first.
pub data Career { rows: List<Text>, as_of: Date, policy: Policy }

pub fn Career.history(self) -> History { history_of(@rows.map(row => row[..])) }

pub fn Career.hired(self) -> Date { date(@rows[0].first_bytes(10)) }

// What a test takes as a parameter, to get a drawn career.
pub data Draw {
  days_after_earliest_hire: u8,
  week: Week,
  steps: Steps,
  last_gap: Gap,
  carryover_months: UpTo30,
  days_cut_from_cap: UpTo30,  // Drawn numbers tend to be small, so most careers get a usual cap.
}

pub fn Draw.career(self) -> Career {
  policy = policy_with(@carryover_months, first_cap_days: 30 - @days_cut_from_cap)
  follow(hire_date(@days_after_earliest_hire), @week, @steps, @last_gap, policy)
}

pub fn policy_with(carryover_months: u16, first_cap_days: u16) -> Policy {
  tiers: List<Tier> = [
    Tier { from_years: 0, days_per_year: 20, cap_days: first_cap_days },
    Tier { from_years: 1, days_per_year: 23, cap_days: 45 },
    Tier { from_years: 3, days_per_year: 29, cap_days: 35 },
  ]

  Policy { tiers, carryover_months }
}

// Hires are in the 256 days from this one, which take in a new year and a 29 February.
const earliest_hire = date("2023-11-01")

fn hire_date(days_after_earliest: u8) -> Date { later(earliest_hire, days_after_earliest) }

fn any_hire_date(edit rng: random.Rng) -> Date { hire_date(u8(rng.below(256))) }

pub fn later(day: Date, days: Int) -> Date { day.plus_days(days) else panic("a career is short") }

fn Gap.after(self, day: Date) -> Date {
  match self {
    :day => later(day, 1)
    :week => later(day, 7)
    :month => later(day, 31)
    :season => later(day, 100)
    :year => later(day, 365)
    :same_day => day
    :next_first => later(day.year_month().last_day(), 1)
    :month_end => later(day, 1).year_month().last_day()
    :new_year => Date { year: day.year + 1, month: 1, day: 1 }
  }
}

// Takes the steps from the hire on. The career ends `last_gap` after the last of them.
fn follow(hired: Date, first_week: Week, steps: Steps, last_gap: Gap, policy: Policy) -> Career {
  var day = hired, is_on_leave = false, last_place = 1
  var rows: List<Text> = ["{day},hired,{first_week.hours}"]
  for (gap, action) in steps {
    // A day's rows apply in a fixed order, so one that would come too late waits for the next day.
    place = match action {
      :leave_or_return => if is_on_leave { 0 } else { 2 }
      :hours(_) => 1
      :hours_and_a_minute_off(_) => 3
    }

    day = gap.after(day)
    if gap is :same_day and place <= last_place and action is not :hours_and_a_minute_off(_) {
      day = later(day, 1)
    }

    last_place = place
    match action {
      :hours(week) => rows.push("{day},hours,{week.hours}")
      :hours_and_a_minute_off(hours) => if not is_on_leave {
        rows.push("{day},vacation,{hours}:01")
      }
      :leave_or_return => {
        rows.push(if is_on_leave { "{day},returned," } else { "{day},leave," })
        is_on_leave = not is_on_leave
      }
    }
  }

  Career { rows, as_of: last_gap.after(day), policy }
}

// A Draw's career tends to be short and plain. This one is full of events that lie close
// together, often with the balance at the cap.
pub fn busy(seed: u64) -> Career {
  var rng = random.new(seed), steps = List<(Gap, Action)>()
  for _ in 0..4 + rng.below(9) {
    gap = if rng.below(2) == 0 { Gap.week } else { pick(edit rng, Gap.all) }
    action: Action = match rng.below(5) {
      0 => :hours(pick(edit rng, Week.all))
      1 | 2 => :leave_or_return
      else => :hours_and_a_minute_off(pick(edit rng, [0, 4, 8, 8, 40, 120]))
    }

    steps.push((gap, action))
  }

  // A quiet start lets the balance build up.
  steps[0].0 = pick(edit rng, [Gap.week, :season, :year, :year])
  hired =
    pick(edit rng, [earliest_hire, date("2024-01-01"), date("2024-02-29"), any_hire_date(edit rng)])
  week = pick(edit rng, [Week.full, :full, :odd, :half, :tiny])
  last_gap = pick(edit rng, Gap.all)
  carryover_months: u16 = pick(edit rng, [0, 3, 3, 12, u16(rng.below(31))])
  first_cap_days: u16 = pick(edit rng, [30, 3, u16(rng.below(31))])
  follow(hired, week, steps, last_gap, policy_with(carryover_months, first_cap_days))
}

// This one has just reached the cap, and then has a crowded month or two. The cap hides what some
// of its events cost, until a vacation brings the balance down.
pub fn near_the_cap(seed: u64) -> Career {
  var rng = random.new(seed), steps = List<(Gap, Action)>()
  for _ in 0..2 + rng.below(6) {
    gap = pick(edit rng, [Gap.day, :day, :week, :next_first])
    if rng.below(3) == 0 {
      steps.push((gap, :leave_or_return))
      steps.push((pick(edit rng, [Gap.day, :week]), :leave_or_return))
    } else if rng.below(6) == 0 {
      steps.push((gap, :hours(pick(edit rng, Week.all))))
    } else {
      steps.push((gap, :hours_and_a_minute_off(pick(edit rng, [1, 4, 8, 30]))))
    }

    if steps.size > 10 { break }
  }

  steps[0].0 = :season
  hired = any_hire_date(edit rng)
  week = pick(edit rng, [Week.full, :odd, :odd])
  last_gap = pick(edit rng, [Gap.week, :month_end, :season])
  carryover_months: u16 = pick(edit rng, [3, 30])
  follow(hired, week, steps, last_gap, policy_with(carryover_months, first_cap_days: 5))
}

// This one's leaves begin on the day of new hours, or of its first anniversary. Half the time, the
// balance is just under the cap by then.
pub fn leaving_on_a_change(seed: u64) -> Career {
  var rng = random.new(seed), steps = List<(Gap, Action)>()
  var gap = pick(edit rng, [Gap.season, :year, :year])
  is_near_the_cap = rng.below(2) == 0
  if is_near_the_cap {
    steps = [
      (:season, :hours(:half)),
      (:next_first, :hours_and_a_minute_off(8)),
      (:next_first, :hours(:half)),
    ]
    gap = :day
  }

  for _ in 0..1 + rng.below(2) {
    if gap is not :year or rng.below(2) == 0 {
      steps.push((gap, :hours(pick(edit rng, Week.all))))
      gap = :same_day
    }

    steps.push((gap, :leave_or_return))
    steps.push((pick(edit rng, [Gap.day, :week, :month, :next_first]), :leave_or_return))
    if rng.below(3) == 0 {
      steps.push((:day, :hours_and_a_minute_off(pick(edit rng, [4, 40]))))
    }

    gap = pick(edit rng, [Gap.day, :week, :next_first])
  }

  hired = any_hire_date(edit rng)
  week: Week = if is_near_the_cap { :half } else { pick(edit rng, [Week.full, :odd, :half, :tiny]) }
  last_gap = pick(edit rng, [Gap.same_day, :month_end, :season])
  carryover_months: u16 = pick(edit rng, [3, 30])
  first_cap_days: u16 = if is_near_the_cap { 5 } else { pick(edit rng, [30, 5]) }
  follow(hired, week, steps, last_gap, policy_with(carryover_months, first_cap_days))
}

// This one changes its hours on the 1st, in the months before its carryover expires. A vacation on
// the same day often makes room under a lower cap.
pub fn changing_before_expiry(seed: u64) -> Career {
  var rng = random.new(seed), steps: List<(Gap, Action)> = [(:season, :hours_and_a_minute_off(8))]
  steps.push(
    (:new_year, pick(edit rng, [Action.hours(:odd), :hours(:full), :hours_and_a_minute_off(8)]))
  )
  for _ in 0..1 + rng.below(3) {
    steps.push((:next_first, :hours(pick(edit rng, [Week.half, :half, :half, :full]))))
    hours = u8(30 + rng.below(90))
    steps.push((pick(edit rng, [Gap.same_day, :same_day, :day]), :hours_and_a_minute_off(hours)))
    if rng.below(3) == 0 { steps.push((:week, :hours_and_a_minute_off(4))) }
  }

  hired = date(pick(edit rng, ["2024-03-01", "2024-04-01", "2024-05-01"]))
  carryover_months: u16 = pick(edit rng, [2, 3, 3, 12])
  first_cap_days = u16(15 + rng.below(11))
  follow(hired, :full, steps, :year, policy_with(carryover_months, first_cap_days))
}

fn pick<T: Copy>(edit rng: random.Rng, choices: [T]) -> T { choices[rng.below(choices.size)] }
