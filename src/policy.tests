import ./samples { date, policy_json, sample_policy }

fn refusal(text: Str) -> Text {
  _ = parse(text) catch e { return "{e}" }
  "accepted"
}

test "a tier applies from its first year until the next tier's" {
  policy = sample_policy()
  expect [0, 1, 2, 50].map(years => policy.tier_after(years).days_per_year) == [24, 24, 30, 30]
}

test "the cap follows the working week, in whole minutes" {
  tier = Tier { from_years: 0, days_per_year: 24, cap_days: 31 }
  expect tier.cap(2400) == 31 * 480 and tier.cap(1201) == 7446
}

test "carryover lasts to the end of a month" {
  for (carryover_months, last_day) in [(0, "2023-12-31"), (2, "2024-02-29"), (15, "2025-03-31")] {
    policy = Policy { ..sample_policy(), carryover_months: u16(carryover_months) }
    expect policy.last_day_for(2023) == date(last_day)
  }

  expect sample_policy().last_day_for(9999) is none
}

test "a year expires in the month of its last day, and in no other" (
  carryover_months: u8,
  month: time.YearMonth,
  year: time.Year,
) {
  policy = Policy { ..sample_policy(), carryover_months }
  if policy.last_day_for(year) is some(day) {
    expect policy.year_expiring(day.year_month()) == year
  }

  if policy.year_expiring(month) is some(due) {
    expect policy.last_day_for(due) == month.last_day()
  }
}

test "a policy that's unclear is refused" {
  expect refusal(`{"carryover_months": 3, "tiers": []}`)
    == `"tiers": must begin with a tier from 0 years`
  expect refusal(policy_json.replace(": 0,", ": 1,"))
    == `"tiers": must begin with a tier from 0 years`
  expect refusal(policy_json.replace(": 2,", ": 0,"))
    == `"tiers": must be in rising order of from_years`
  expect refusal(policy_json.replace("24", "367")) == `"tiers[0].days_per_year": must be 0 to 366`
  expect refusal(policy_json.replace("carryover_", "carry_"))
    == "line 1: the name at column 2 isn't allowed here"
}
