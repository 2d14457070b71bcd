fn Ledger.earn_minutes(edit self, minutes: Minutes, cap: Minutes = 1000) {
  @earn(minutes * parts_per_minute, cap)
}

// Has 100 minutes from 2024, 200 from 2025 and 50 from this year.
fn three_years() -> Ledger {
  var ledger = Ledger()
  ledger.earn_minutes(100)
  ledger.close_year(2024)
  ledger.earn_minutes(200)
  ledger.close_year(2025)
  ledger.earn_minutes(50)
  ledger
}

test "parts of a minute are kept until they make a whole one" {
  var ledger = Ledger()
  ledger.earn(parts_per_minute - 1, 1000)
  expect ledger.remaining() == 0
  ledger.earn(1, 1000)
  expect ledger.remaining() == 1
}

test "earnings over the cap are lost, and a lower cap takes nothing back" {
  var ledger = three_years()
  ledger.earn_minutes(30, cap: 360)
  expect ledger.remaining() == 360 and ledger.lost_to_cap == 20
  ledger.earn_minutes(30, cap: 100)
  expect ledger.remaining() == 360 and ledger.lost_to_cap == 50
}

test "the oldest minutes are spent first, and only what's left of them expires" {
  var ledger = three_years()
  ledger.spend(130)
  expect ledger.carried.map(lot => lot.minutes) == [0, 170] and ledger.this_year == 50
  ledger.expire(2024)
  expect ledger.expired == 0
  ledger.expire(2025)
  expect ledger.totals()
    == Totals { earned: 350, taken: 130, expired: 170, lost_to_cap: 0, remaining: 50 }
}

test "an advance outlasts the year, and is repaid from later earnings" {
  var ledger = three_years()
  ledger.spend(400)
  ledger.close_year(2026)
  ledger.expire(2026)
  expect ledger.remaining() == -50
  ledger.earn_minutes(80)
  expect ledger.remaining() == 30
}
