import random
import ./careers { Draw }
import ./comparison { Comparison }
import ./ledger { Totals }
import ./models
import ./policy { Tier }
import ./samples { date, hire, history_of, sample_policy }

fn explained(rows: [Str], as_of: Str, policy: Policy = sample_policy()) -> Explanation {
  comparison.compare(history_of(rows), policy, date(as_of), explain: true).explanation
    else panic("it was asked for")
}

fn line(first: Str, last: Str, reason: Reason, by_old: Int, by_new: Int) -> Line {
  Line { first: date(first), last: date(last), reason, by_old, by_new }
}

test "an explanation begins after the last month that closed on equal balances" {
  rows = [hire, "2023-06-16,hours,48", "2024-06-21,leave,"]
  expect explained(rows, "2024-06-30") == Explanation {
    agreed_on: date("2024-05-31"),
    lines: [line("2024-06-21", "2024-06-30", :on_leave, 384, 0)],
    rounding: 0,
    in_all: -384,
  }

  expect explained(rows, "2024-06-20")
    == Explanation { agreed_on: date("2024-06-20"), lines: [], rounding: 0, in_all: 0 }
}

test "the month of the hire opens on the terms of that day" {
  rows = ["2023-06-06,hired,40", "2023-06-06,leave,", "2023-06-11,returned,", "2023-06-16,hours,20"]
  expect explained(rows, "2023-06-25") == Explanation {
    agreed_on: none,
    lines: [
      line("2023-06-11", "2023-06-15", :after_leave, 0, 160),
      line("2023-06-16", "2023-06-25", :after_leave, 0, 160),
    ],
    rounding: 0,
    in_all: 320,
  }
}

test "the hire and the given day cut the cap's line short" {
  policy = Policy {
    ..sample_policy(),
    tiers: [Tier { from_years: 0, days_per_year: 24, cap_days: 1 }],
  }

  expect explained(["2023-06-06,hired,40", "2023-06-25,vacation,8"], "2023-06-25", policy).lines
    == [line("2023-06-06", "2023-06-25", :lost_to_cap, 0, 128)]
}

test "a tier that only moves the cap isn't new seniority" {
  tiers: List<Tier> = [
    Tier { from_years: 0, days_per_year: 24, cap_days: 60 },
    Tier { from_years: 1, days_per_year: 24, cap_days: 90 },
  ]

  rows = ["2023-06-11,hired,40", "2024-06-21,hours,20"]
  expect explained(rows, "2024-06-30", Policy { ..sample_policy(), tiers }).lines
    == [line("2024-06-21", "2024-06-30", :new_hours, 320, 160)]
}

test "half a minute is rounded up, on both sides" {
  // A week of February earns 240.5 minutes on the first terms, and 120.5 on the second.
  expect explained(["2023-02-01,hired,40:05", "2023-02-22,hours,20:05"], "2023-02-28").lines
    == [line("2023-02-22", "2023-02-28", :new_hours, 241, 121)]
}

test "an expiry names the year of its days, however long carryover lasts" {
  (months, day) = each((0, "2023-12-31"), (12, "2024-12-31"), (14, "2025-02-28"))
  policy = Policy { ..sample_policy(), carryover_months: u16(months) }
  found =
    explained([hire, "2023-06-16,leave,", "2024-06-21,returned,", "2024-07-01,leave,"], day, policy)
  if months == 0 {
    expect found.in_all == 0  // Nothing is left by either formula.
  } else {
    expect found.lines.last() == line(day, day, :expired(2023), 96 * 60, 88 * 60)
  }
}

test "figures that the old formula wouldn't give aren't passed off as rounding" {
  usual = Totals { earned: 960, taken: 0, expired: 0, lost_to_cap: 0, remaining: 960 }
  odd = each(
    Totals { ..usual, earned: 962, remaining: 962 },
    Totals { ..usual, earned: 958, remaining: 958 },
    Totals { ..usual, expired: 1, remaining: 959 },
  )
  cut = comparison.compare(history_of([hire]), sample_policy(), date("2023-01-31")).periods
  running = Both<List<Totals>> { by_old: [odd], by_new: [usual] }
  months = monthly.all(running, date("2023-01-01"), date("2023-01-31"))
  expect explain(cut, sample_policy(), months) fails BadAnswer.unexplained
}

fn mainly_of(changes: [(Reason, Int, Int)], rounding: Int = 0) -> Category {
  lines = changes.map(
    ((reason, by_old, by_new)) => line("2024-03-31", "2024-03-31", reason, by_old, by_new)
  )
  in_all = lines.sum(each => each.change()) + rounding
  Explanation { agreed_on: none, lines, rounding, in_all }.mainly()
}

test "a fall is mainly from the lowest sum, and not the largest line" {
  expect mainly_of([(:on_leave, 9, 0), (:after_leave, 0, 8), (:new_seniority, 5, 3)]) == :seniority
  expect mainly_of([(:new_hours, 2, 0), (:new_hours_and_seniority, 2, 0), (:on_leave, 3, 0)])
    == :hours
  expect mainly_of([
    (:lost_to_cap, 9, 0),
    (:expired(2022), 0, 4),
    (:expired(2023), 0, 4),
    (:on_leave, 5, 0),
  ]) == :expiry
}

test "a tie goes to the first of leave, hours, seniority, cap, expiry and rounding" {
  tied: List<(Reason, Int, Int)> = [
    (:on_leave, 1, 0),
    (:new_hours, 1, 0),
    (:new_seniority, 1, 0),
    (:lost_to_cap, 0, 1),
    (:expired(2023), 0, 1),
  ]
  at = each(0..6)
  expect mainly_of(tied[at..].reversed(), rounding: -1).name
    == ["leave", "hours", "seniority", "cap", "expiry", "rounding"][at]
}

test "a return cancels only its own leave, so an equal one still explains the fall" {
  rows = [
    hire,
    "2023-04-11,leave,",
    "2023-05-01,returned,",
    "2023-06-11,leave,",
    "2023-09-11,returned,",
  ]

  expect explained(rows, "2023-09-30") == Explanation {
    agreed_on: date("2023-03-31"),
    lines: [line("2023-04-11", "2023-04-30", :on_leave, 640, 0)],
    rounding: 0,
    in_all: -640,
  }
}

// Returns the positions of the lines that stay, of a table with these changes under one name.
fn staying(changes: [Int]) -> List<Int> {
  lines = List.filled_by(
    changes.size,
    at => line("2024-03-01", "2024-03-31", :lost_to_cap, 9 + at + changes[at], 9 + at),
  )
  without_canceling_pairs(lines).filter_map(each => lines.find(each))
}

test staying {
  []                => []
  [2, 2]            => [0, 1]
  [2, 2, -2, -2]    => []
  [-2, 2, -2]       => [2]
  [-2, -2, 2]       => [0]
  [2, -2, -2]       => [2]
  [2, 3, -2, 1, -3] => [3]
}

// Careers seldom have several opposites for a line, and these tables are full of them.
test "the lines that stay are those of the model, in a crowded table" (seed: u64) {
  reasons: List<Reason> = [
    :on_leave,
    :after_leave,
    :new_hours,
    :new_seniority,
    :new_hours_and_seniority,
    :lost_to_cap,
    :expired(2022),
    :expired(2023),
  ]
  var rng = random.new(seed), lines = List<Line>()
  for at in 0..rng.below(60) {
    day = careers.later(date("2024-01-01"), at)
    reason = reasons[rng.below(reasons.size)]
    lines.push(Line { first: day, last: day, reason, by_old: rng.below(4), by_new: rng.below(4) })
  }

  lines.retain(each => each.by_old != each.by_new)
  expect without_canceling_pairs(lines) == models.uncanceled(lines)
}

test "every explanation agrees with a model that goes day by day" (drawn: Draw, seed: u64) {
  set_time_limit(120s)
  career = each(drawn.career(), careers.busy(seed), careers.near_the_cap(seed))
  compared = comparison.compare(career.history(), career.policy, career.as_of, explain: true)
  expect compared.explanation == models.explained(career)
}

test "asking for an explanation changes nothing else" (drawn: Draw, seed: u64) {
  set_time_limit(120s)
  career = each(drawn.career(), careers.busy(seed), careers.near_the_cap(seed))
  compared = comparison.compare(career.history(), career.policy, career.as_of, explain: true)
  expect comparison.compare(career.history(), career.policy, career.as_of)
    == Comparison { ..compared, explanation: none }
}

// The weeks are minutes apart, so the balances often agree while their parts of a minute don't.
test "rounding is within a minute for each period that the table covers" (seed: u64) {
  var rng = random.new(seed), day = date("2023-01-01"), rows: List<Text> = [hire]
  for _ in 0..1 + rng.below(each(3, 40)) {
    day = careers.later(day, 1 + rng.below(20))
    rows.push("{day},hours,40:0{rng.below(10)}")
  }

  as_of = careers.later(day, rng.below(90))
  compared =
    comparison.compare(history_of(rows.map(row => row[..])), sample_policy(), as_of, explain: true)
  found = compared.explanation else panic("it was asked for")
  agreed_on = found.agreed_on else date("2022-12-31")
  expect found.rounding.abs()
    <= compared.periods.count(period => period.last > agreed_on.day_number())
}
