import ./samples { date, on, sample_policy }

fn described(events: [Event], as_of: Str) -> List<Text> {
  cut(events, sample_policy(), date(as_of)).map(period => {
    Terms { weekly, tier, is_on_leave } = period.terms
    "{Date.from_day_number(period.first)} +{period.days()}: {weekly} {tier.days_per_year} {is_on_leave}"
  })
}

test "a history is cut wherever hours, seniority or unpaid leave change" {
  events = [
    on("2023-01-01", :hired(2400)),
    on("2023-01-11", :leave),
    on("2023-01-15", :hours(1200)),
    on("2023-01-21", :returned),
    on("2024-01-11", :anniversary(1)),
    on("2025-01-11", :anniversary(2)),
  ]

  expect described(events, "2025-01-11") == [
    "2023-01-01 +10: 2400 24 false",
    "2023-01-11 +4: 2400 24 true",
    "2023-01-15 +6: 1200 24 true",
    "2023-01-21 +721: 1200 24 false",
    "2025-01-11 +1: 1200 30 false",
  ]
}

test "vacation and unchanged hours make no cut, and one day's changes make one" {
  events = [
    on("2023-01-01", :hired(2400)),
    on("2023-01-05", :vacation(480)),
    on("2023-01-08", :hours(2400)),
    on("2023-01-11", :hours(1200)),
    on("2023-01-11", :leave),
  ]

  expect described(events, "2023-01-31")
    == ["2023-01-01 +10: 2400 24 false", "2023-01-11 +21: 1200 24 true"]
}
