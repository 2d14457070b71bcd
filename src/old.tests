import ./careers { Draw }
import ./models
import ./samples { date, hire, history_of, on, sample_policy }

fn with_leave() -> History {
  history_of([
    hire,
    "2023-06-01,leave,",
    "2023-06-11,returned,",
    "2024-01-11,vacation,8",
    "2025-06-01,hours,20",
  ])
}

test "the timeline has Python's anniversaries, and stops at the given day" {
  expect timeline(with_leave(), date("2025-01-11")) == [
    on("2023-01-01", :hired(2400)),
    on("2023-06-01", :leave),
    on("2023-06-11", :returned),
    on("2024-01-11", :anniversary(1)),
    on("2024-01-11", :vacation(480)),
    on("2025-01-11", :anniversary(2)),
  ]
}

test "every kind of event reaches the old formula" {
  as_of = date("2025-06-30")
  months = monthly_totals(timeline(with_leave(), as_of), sample_policy(), as_of)
  expect months.size == 30

  // There are 24 months at 16 hours, four at 20 and one at 10, and June 2023 earns nothing.
  expect months[29] == Totals {
    earned: 474 * 60,
    taken: 480,
    expired: (176 + 184) * 60,
    lost_to_cap: 0,
    remaining: 106 * 60,
  }
}

test "anniversaries agree with a count of the days served" (drawn: Draw, seed: u64) {
  career = each(drawn.career(), careers.busy(seed))
  events = timeline(career.history(), career.as_of)
  var expected = List<Event>()
  for at, day in models.anniversaries(career) {
    expected.push(Event { date: day, change: :anniversary(at + 1) })
  }

  expect events.filter(event => event.change is :anniversary(_)) == expected
  expect events.filter(event => event.change is not :anniversary(_)) == career.history().events
}

test "every old balance agrees with a model that tracks single minutes" (drawn: Draw, seed: u64) {
  career = each(drawn.career(), careers.busy(seed))
  events = timeline(career.history(), career.as_of)
  expect monthly_totals(events, career.policy, career.as_of) == models.old_formula(career)
}

test "anniversaries that can't be right are refused" {
  days =
    each(["2023-01-01", "2024-01-01"], ["2024-06-01", "2024-01-01"], ["2024-01-01", "2025-01-12"])
  Old.anniversaries.answer_next(days.map(day => date(day)))
  expect timeline(with_leave(), date("2025-01-11")) fails BadAnswer.anniversaries
}

test "an answer with a month missing, or a minute unaccounted for, is refused" {
  events = [on("2023-01-01", :hired(2400))]
  Old.monthly_totals.answer_next([])
  expect monthly_totals(events, sample_policy(), date("2023-01-01")) fails BadAnswer.months
  Old.monthly_totals.answer_next([
    Totals { earned: 30, taken: 0, expired: 0, lost_to_cap: 0, remaining: 29 },
  ])
  expect monthly_totals(events, sample_policy(), date("2023-01-01")) fails BadAnswer.totals
}
