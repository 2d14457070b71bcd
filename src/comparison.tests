import ./careers { Career }
import ./samples { date, history_of, on, sample_policy }

const hire = "2023-01-01,hired,40"

fn compared(rows: [Str], as_of: Str) -> Comparison {
  compare(history_of(rows), sample_policy(), date(as_of))
}

// Returns the month in which the balances part, and the cause.
fn parting(rows: [Str], as_of: Str = "2026-12-31") -> (Text, Event)? {
  compared(rows, as_of).parting.map(found => ("{found.month}", found.cause))
}

test "the formulas agree about anyone who was only hired, within the first tier" (career: Career) {
  policy = Policy { ..career.policy(), tiers: [career.policy().tiers[0]] }
  result = compare(history_of([career.rows()[0]]), policy, career.as_of())
  expect result.parting is none and result.totals.by_old == result.totals.by_new
}

test "changes on the first of a month don't part the balances" {
  expect parting([
    hire,
    "2023-03-01,hours,30",
    "2023-05-01,leave,",
    "2023-06-01,returned,",
    "2023-08-09,vacation,40",
  ]) is none
}

test "a change of hours is named, and not the harmless events around it" {
  rows = [
    hire,
    "2023-06-05,vacation,8",
    "2023-06-16,hours,20",
    "2023-06-20,vacation,4",
    "2023-06-25,hours,20",
  ]
  expect parting(rows) == ("2023-06", on("2023-06-16", :hours(1200)))

  figures = compared(rows, "2023-12-31").parting?.figures else panic("they part")
  expect figures.by_old
    == Totals { earned: 960, taken: 720, expired: 0, lost_to_cap: 0, remaining: 5040 }
  expect figures.by_new == Totals { ..figures.by_old, earned: 720, remaining: 4800 }
}

test "of a leave's start and end, the first to fall inside a month is named" {
  expect parting([hire, "2023-06-10,leave,", "2023-06-20,returned,"])
    == ("2023-06", on("2023-06-10", :leave))
  expect parting([hire, "2023-06-01,leave,", "2023-07-20,returned,"])
    == ("2023-07", on("2023-07-20", :returned))
}

test "an anniversary is named only if it starts a tier" {
  expect parting(["2023-01-16,hired,40"]) == ("2025-01", on("2025-01-16", :anniversary(2)))
}

test "a vacation that the old formula paid from new days is named when the carryover expires" {
  rows = [hire, "2023-08-01,vacation,8", "2024-02-05,vacation,8", "2024-03-04,vacation,8"]
  expect parting(rows) == ("2024-03", on("2024-02-05", :vacation(480)))
}

test "that vacation isn't named if a later one used up the carryover" {
  rows = [hire, "2024-02-05,vacation,8", "2024-03-10,hours,48", "2024-03-20,vacation,235"]
  expect parting(rows) == ("2024-03", on("2024-03-10", :hours(2880)))
}

test "a cap that the old formula applied to earlier earnings is traced to the cut in hours" {
  expect parting([hire, "2023-12-01,hours,20"]) == ("2023-12", on("2023-12-01", :hours(1200)))
}

test "the last month is compared as far as the given day" {
  rows = [hire, "2023-06-16,hours,20"]
  expect parting(rows, "2023-06-15") is none
  expect parting(rows, "2023-06-16") == ("2023-06", on("2023-06-16", :hours(1200)))
}

test "the month is the first at whose end a run would show two balances" (career: Career) {
  history = career.history()
  expected = career.hired().year_month().through(career.as_of().year_month()).first_where(month => {
    day = if month.last_day() < career.as_of() { month.last_day() } else { career.as_of() }
    totals = compare(history, career.policy(), day).totals
    totals.by_old.remaining != totals.by_new.remaining
  })

  expect compare(history, career.policy(), career.as_of()).parting?.month == expected
}

test "a row that repeats the terms in force changes nothing" (career: Career, days_in: u16) {
  history = career.history()
  length = time.days_between(career.hired(), career.as_of()) + 1
  day = careers.later(career.hired(), Int(days_in) % length)
  var weekly = 0, is_on_leave = false
  for event in history.events.filter(event => event.date <= day) {
    if event.change is :hired(week) | :hours(week) { weekly = week }
    if event.change is :leave | :returned {
      is_on_leave = event.change is :leave and event.date < day
    }
  }

  var rows = career.rows()
  rows.push("{day},hours,{weekly / 60}:{(weekly % 60).zero_pad(2)}")
  if is_on_leave and not rows.has("{day},returned,") {
    rows.append(["{day},returned,", "{day},leave,"])
  }

  expect compare(history_of(rows.map(row => row[..])), career.policy(), career.as_of())
    == compare(history, career.policy(), career.as_of())
}
