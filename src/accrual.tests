import ./careers { Career }
import ./ledger { Lot }
import ./old
import ./periods
import ./samples { date, on, sample_policy }

fn hired() -> Event { on("2023-01-01", :hired(2400)) }

fn ledger_on(as_of: Str, events: [Event]) -> Ledger {
  accrue(periods.cut(events, sample_policy(), date(as_of)), events, sample_policy()).ledger
}

test "a change counts from its own day" {
  expect ledger_on("2023-01-31", [hired()]).earned == 960
  expect ledger_on("2023-02-28", [hired(), on("2023-02-15", :hours(1200))]).earned
    == 960 + 480 + 240
  expect ledger_on("2023-02-28", [
    hired(),
    on("2023-02-08", :leave),
    on("2023-02-15", :returned),
  ]).earned == 960 + 720
  expect ledger_on("2023-02-28", [hired(), on("2023-02-15", :anniversary(2))]).earned
    == 960 + 480 + 600
}

test "a year of very short weeks loses nothing to rounding" {
  expect ledger_on("2024-12-31", [on("2024-01-01", :hired(5))]).earned == 24
}

test "carryover can be taken on its last day, and the rest expires that night" {
  expect ledger_on("2024-03-30", [hired()]).carried == [Lot { year: 2023, minutes: 192 * 60 }]
  ledger = ledger_on("2024-03-31", [hired(), on("2024-03-31", :vacation(480))])
  expect ledger.expired == 184 * 60 and ledger.remaining() == 48 * 60
}

test "fewer hours lower the cap, which stops earnings but takes nothing back" {
  ledger = ledger_on("2023-12-31", [hired(), on("2023-12-01", :hours(1200))])
  expect ledger.remaining() == 176 * 60 and ledger.lost_to_cap == 8 * 60
}

// A slow model, written from the rules in README.md. It has no periods, lots or anniversaries: it
// counts days of service, and queues every single minute with the day after which it expires.
fn model(career: Career) -> List<Totals> {
  events = career.history().events
  policy = career.policy()
  hired = career.hired()
  var minutes = Deque<Date>(), months = List<Totals>()
  var weekly = 0, is_on_leave = false, days_served = 0, years = 0
  var exact = 0, earned = 0, taken = 0, expired = 0, lost_to_cap = 0, owed = 0
  for today in hired.through(career.as_of()) {
    for event in events.filter(event => event.date == today) {
      match event.change {
        :hired(week) | :hours(week) => weekly = week
        :leave => is_on_leave = true
        :returned => is_on_leave = false
        :anniversary(_) => {}
        :vacation(length) => for _ in 0..length {
          taken += 1
          if minutes.pop_front() is none { owed += 1 }
        }
      }
    }

    next_year = hired.year + years + 1
    due = Date.of(next_year, hired.month, hired.day) else Date { year: next_year, month: 3, day: 1 }
    if days_served == time.days_between(hired, due) { years += 1 }
    tier = policy.tiers.filter(tier => tier.from_years <= years).reversed()[0]

    month_end = today.year_month().last_day()
    if not is_on_leave {
      days_served += 1
      exact += weekly * tier.days_per_year * (28 * 29 * 30 * 31) / month_end.day
    }

    december = time.YearMonth { year: today.year, month: 12 }
    expiry = december.plus_months(policy.carryover_months) else panic("a career is short")
    while earned < exact / (28 * 29 * 30 * 31) / 12 / 5 {
      earned += 1
      if owed > 0 {
        owed -= 1
      } else if (minutes.size + 1) * 5 > weekly * tier.cap_days {
        lost_to_cap += 1
      } else {
        minutes.push_back(expiry.last_day())
      }
    }

    while minutes.first() == today {
      _ = minutes.pop_front()
      expired += 1
    }

    if today == month_end or today == career.as_of() {
      months.push(Totals { earned, taken, expired, lost_to_cap, remaining: minutes.size - owed })
    }
  }

  months
}

test "every month agrees with a model that tracks single minutes" (drawn: Career, seed: u64) {
  career = each(drawn, careers.busy(seed))
  events = old.timeline(career.history(), career.as_of())
  cut = periods.cut(events, career.policy(), career.as_of())
  expect accrue(cut, events, career.policy()).months == model(career)
}
