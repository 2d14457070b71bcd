import ./careers { Draw }
import ./samples { history_of }

test "the formulas agree about anyone who was only hired, within the first tier" (drawn: Draw) {
  career = drawn.career()
  policy = Policy { ..career.policy, tiers: [career.policy.tiers[0]] }
  result = compare(history_of([career.rows[0]]), policy, career.as_of)
  expect result.parting is none and result.totals.by_old == result.totals.by_new
}

test "a row that repeats the terms in force changes nothing" (drawn: Draw, days_in: u16) {
  career = drawn.career()
  history = career.history()
  length = time.days_between(career.hired(), career.as_of) + 1
  day = careers.later(career.hired(), Int(days_in) % length)
  var weekly = 0, is_on_leave = false
  for event in history.events.filter(event => event.date <= day) {
    if event.change is :hired(week) | :hours(week) { weekly = week }
    if event.change is :leave | :returned {
      is_on_leave = event.change is :leave and event.date < day
    }
  }

  var rows = career.rows
  rows.push("{day},hours,{weekly / 60}:{(weekly % 60).zero_pad(2)}")
  if is_on_leave and not rows.has("{day},returned,") {
    rows.append(["{day},returned,", "{day},leave,"])
  }

  expect compare(history_of(rows.map(row => row[..])), career.policy, career.as_of)
    == compare(history, career.policy, career.as_of)
}
