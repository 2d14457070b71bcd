import random
import ./careers { Career }
import ./samples { on }

const hire = "ann,2023-01-01,hired,40"

fn read(rows: [Str]) -> List<History> { parse("employee,date,event,hours\n" + rows.join("\n")) }

fn refusal(rows: [Str]) -> Text {
  _ = read(rows) catch e { return "{e}" }
  "accepted"
}

test "rows are sorted by employee, date and kind" {
  rows = [
    "bo, 2023-05-01 ,hired,37:30",
    "ann,2023-03-01,vacation,8",
    "ann,2023-03-01,vacation,2",
    "ann,2023-03-01,hours,20",
    "ann,2023-03-01,returned,",
    "ann,2023-02-01,leave,",
    hire,
  ]

  events = [
    on("2023-01-01", :hired(2400)),
    on("2023-02-01", :leave),
    on("2023-03-01", :returned),
    on("2023-03-01", :hours(1200)),
    on("2023-03-01", :vacation(120)),
    on("2023-03-01", :vacation(480)),
  ]

  expect read(rows) == [
    History { employee: "ann", events: copy events[..] },
    History { employee: "bo", events: [on("2023-05-01", :hired(2250))] },
  ]
  expect read(rows.reversed()) == read(rows)
}

test "two leaves back to back are one leave" {
  whole = [hire, "ann,2023-02-01,leave,", "ann,2023-02-10,hours,20", "ann,2023-03-01,returned,"]
  expect read(whole[..] + ["ann,2023-02-10,leave,", "ann,2023-02-10,returned,"]) == read(whole)
}

test "two weeks from the same day are refused, after the hire's day too" {
  expect refusal([hire, "ann,2023-02-01,hours,20", "ann,2023-02-01,hours,30"])
    == "line 4: another row gives different hours from the same date"
}

// The models of both formulas start from what `parse` returns, so they can't catch a slip in it.
test "a career's rows are read as they're written, in any order" (drawn: Career, seed: u64) {
  rows = each(drawn, careers.busy(seed)).rows()
  var shuffled = rows.map(row => "ann,{row}")
  var rng = random.new(seed)
  rng.shuffle(edit shuffled)
  events = read(shuffled.map(row => row[..]))[0].events

  // A return and a leave on the same day cancel out.
  expected = rows.filter(row => {
    day = row.first_bytes(10)
    not (row.ends_with(",") and rows.has("{day},returned,") and rows.has("{day},leave,"))
  })

  expect events.map(as_row).sorted() == expected.sorted()
}

fn as_row(event: Event) -> Text {
  rest = match event.change {
    :hired(weekly) => "hired,{hours.show(weekly).trim_suffix(":00")}"
    :hours(weekly) => "hours,{hours.show(weekly).trim_suffix(":00")}"
    :vacation(minutes) => "vacation,{hours.show(minutes)}"
    :leave => "leave,"
    :returned => "returned,"
    :anniversary(_) => "anniversary,"
  }

  "{event.date},{rest}"
}

test "a bad row is refused with its line" {
  (row, problem) = each(
    (" ,2023-02-01,leave,", Problem.no_employee),
    ("bo,0000-02-01,hired,40", Problem.year_zero),
    ("ann,2023-02-01,hours,168:01", Problem.bad_week),
    ("ann,2023-02-01,hours,", Problem.bad_week),
    ("ann,2023-02-01,vacation,7.5", Problem.bad_vacation),
    ("ann,2023-02-01,vacation,0", Problem.bad_vacation),
    ("ann,2023-02-01,vacation,8784:01", Problem.bad_vacation),
    ("ann,2023-02-01,leave,8", Problem.unwanted_hours),
    ("ann,2022-12-31,vacation,8", Problem.not_hired),
    ("Ann,2023-02-01,vacation,8", Problem.not_hired),
    ("ann,2023-02-01,hired,40", Problem.hired_twice),
    ("ann,2023-01-01,hours,20", Problem.two_weeks),
    ("ann,2023-02-01,returned,", Problem.not_on_leave),
  )

  expect read([hire, row]) fails BadRow { line: 3, problem }
}

test "nobody takes vacation or more leave during unpaid leave" {
  row = each("ann,2023-02-01,vacation,8", "ann,2023-02-09,vacation,8", "ann,2023-02-09,leave,")
  expect refusal([hire, "ann,2023-02-01,leave,", row])
    == "line 4: the employee is on unpaid leave on this date"
}

test "an unknown event or an impossible date is refused" {
  expect refusal([hire, "ann,2023-02-01,fired,"])
    == "event: must be one of the allowed values (hired, returned, hours, leave, vacation), on line 3"
  expect refusal([hire, "ann,2023-02-30,leave,"]).starts_with("date: ")
}

test "a file without the columns is refused" {
  expect parse(each("", "name,day\n", hire)) fails BadRow { line: 1, problem: :no_header }
}
