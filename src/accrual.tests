import ./careers { Draw }
import ./ledger { Lot }
import ./models
import ./old
import ./periods
import ./samples { date, on, sample_policy }

fn hired() -> Event { on("2023-01-01", :hired(2400)) }

fn ledger_on(as_of: Str, events: [Event]) -> Ledger {
  accrue(periods.cut(events, sample_policy(), date(as_of)), events, sample_policy()).ledger
}

test "a change counts from its own day" {
  expect ledger_on("2023-01-31", [hired()]).earned == 960
  expect ledger_on("2023-02-28", [hired(), on("2023-02-15", :hours(1200))]).earned
    == 960 + 480 + 240
  expect ledger_on("2023-02-28", [
    hired(),
    on("2023-02-08", :leave),
    on("2023-02-15", :returned),
  ]).earned == 960 + 720
  expect ledger_on("2023-02-28", [hired(), on("2023-02-15", :anniversary(2))]).earned
    == 960 + 480 + 600
}

test "a year of very short weeks loses nothing to rounding" {
  expect ledger_on("2024-12-31", [on("2024-01-01", :hired(5))]).earned == 24
}

test "carryover can be taken on its last day, and the rest expires that night" {
  expect ledger_on("2024-03-30", [hired()]).carried == [Lot { year: 2023, minutes: 192 * 60 }]
  ledger = ledger_on("2024-03-31", [hired(), on("2024-03-31", :vacation(480))])
  expect ledger.expired == 184 * 60 and ledger.remaining() == 48 * 60
}

test "fewer hours lower the cap, which stops earnings but takes nothing back" {
  ledger = ledger_on("2023-12-31", [hired(), on("2023-12-01", :hours(1200))])
  expect ledger.remaining() == 176 * 60 and ledger.lost_to_cap == 8 * 60
}

test "every month agrees with a model that tracks single minutes" (drawn: Draw, seed: u64) {
  career = each(drawn.career(), careers.busy(seed))
  events = old.timeline(career.history(), career.as_of)
  cut = periods.cut(events, career.policy, career.as_of)
  expect accrue(cut, events, career.policy).months == models.new_formula(career)
}
