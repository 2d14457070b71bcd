import random
import ./careers { Draw }
import ./history { Conflict, Contradiction }
import ./samples { on }

const ann_is_hired = "ann,{samples.hire}"

fn read(rows: [Str]) -> List<History> { parse("employee,date,event,hours\n" + rows.join("\n")) }

fn file_refusal(lines: [Str]) -> Text {
  _ = parse(lines.join("\n")) catch e { return "{e}" }
  "accepted"
}

fn refusal(rows: [Str]) -> Text { file_refusal(["employee,date,event,hours"][..] + rows) }

test "rows are sorted by employee, date and kind" {
  rows = [
    "bo, 2023-05-01 ,hired,37:30",
    "ann,2023-03-01,vacation,8",
    "ann,2023-03-01,vacation,2",
    "ann,2023-03-01,hours,20",
    "ann,2023-03-01,returned,",
    "ann,2023-02-01,leave,",
    ann_is_hired,
  ]

  events = [
    on("2023-01-01", :hired(2400)),
    on("2023-02-01", :leave),
    on("2023-03-01", :returned),
    on("2023-03-01", :hours(1200)),
    on("2023-03-01", :vacation(120)),
    on("2023-03-01", :vacation(480)),
  ]

  expect read(rows).map(each => (each.employee, each.events))
    == [("ann", copy events[..]), ("bo", [on("2023-05-01", :hired(2250))])]
  expect read(rows.reversed()) == read(rows)
}

test "two leaves back to back are one leave" {
  whole = [
    ann_is_hired,
    "ann,2023-02-01,leave,",
    "ann,2023-02-10,hours,20",
    "ann,2023-03-01,returned,",
  ]
  expect read(whole[..] + ["ann,2023-02-10,leave,", "ann,2023-02-10,returned,"]) == read(whole)
}

test "two weeks from the same day are refused, after the hire's day too" {
  expect refusal([ann_is_hired, "ann,2023-02-01,hours,20", "ann,2023-02-01,hours,30"])
    == "line 4: another row gives different hours from the same date"
}

// The models of both formulas start from what `parse` returns, so they can't catch a slip in it.
test "a career's rows are read as they're written, in any order" (drawn: Draw, seed: u64) {
  rows = each(drawn.career(), careers.busy(seed)).rows
  var shuffled = rows.map(row => "ann,{row}")
  var rng = random.new(seed)
  rng.shuffle(edit shuffled)
  events = read(shuffled.map(row => row[..]))[0].events

  // A return and a leave on the same day cancel out.
  expected = rows.filter(row => {
    day = row.first_bytes(10)
    not (row.ends_with(",") and rows.has("{day},returned,") and rows.has("{day},leave,"))
  })

  expect events.map(as_row).sorted() == expected.sorted()
}

fn as_row(event: Event) -> Text {
  rest = match event.change {
    :hired(weekly) => "hired,{hours.show(weekly).trim_suffix(":00")}"
    :hours(weekly) => "hours,{hours.show(weekly).trim_suffix(":00")}"
    :vacation(minutes) => "vacation,{hours.show(minutes)}"
    :leave => "leave,"
    :returned => "returned,"
    :anniversary(_) => "anniversary,"
  }

  "{event.date},{rest}"
}

test "a malformed row is refused with its line" {
  (row, problem) = each(
    (" ,2023-02-01,leave,", Problem.no_employee),
    ("bo,0000-02-01,hired,40", Problem.year_zero),
    ("ann,2023-02-01,hours,168:01", Problem.bad_week),
    ("ann,2023-02-01,hours,", Problem.bad_week),
    ("ann,2023-02-01,vacation,7.5", Problem.bad_vacation),
    ("ann,2023-02-01,vacation,0", Problem.bad_vacation),
    ("ann,2023-02-01,vacation,8784:01", Problem.bad_vacation),
    ("ann,2023-02-01,leave,8", Problem.unwanted_hours),
  )

  expect read([ann_is_hired, row]) fails BadRow { line: 3, problem }
}

test "a row that contradicts another is refused with its line" {
  (row, conflict) = each(
    ("ann,2022-12-31,vacation,8", Conflict.not_hired),
    ("Ann,2023-02-01,vacation,8", Conflict.not_hired),
    ("ann,2023-02-01,hired,40", Conflict.hired_twice),
    ("ann,2023-01-01,hours,20", Conflict.two_weeks),
    ("ann,2023-02-01,returned,", Conflict.not_on_leave),
  )

  expect read([ann_is_hired, row]) fails Contradiction { line: 3, conflict }
}

test "nobody takes vacation or more leave during unpaid leave" {
  row = each("ann,2023-02-01,vacation,8", "ann,2023-02-09,vacation,8", "ann,2023-02-09,leave,")
  expect refusal([ann_is_hired, "ann,2023-02-01,leave,", row])
    == "line 4: the employee is on unpaid leave on this date"
}

test "an unknown event or an impossible date is refused" {
  expect refusal([ann_is_hired, "ann,2023-02-01,fired,"])
    == "event: must be one of the allowed values (hired, returned, hours, leave, vacation), on line 3"
  expect refusal([ann_is_hired, "ann,2023-02-30,leave,"]).starts_with("date: ")
}

test "a file without the columns is refused" {
  expect parse(each("", "name,day\n", ann_is_hired)) fails BadRow { line: 1, problem: :no_header }
}

test "of several bad rows, a decimal comma is named, then a malformed row, then a contradiction" {
  lines = [
    each("employee,date,event,hours,", "employee, date, event, hours,"),
    "Nat,2026-01-01,hired,40,",
    "Nat,2026-01-05,returned,,",
    "Nat,2026-02-02,leave,8,",
    "Nat,2026-03-02,hours,37,5",
  ]

  expect file_refusal(lines).starts_with("line 5: the unnamed column")
  expect file_refusal(lines[..4]) == "line 4: hours must be empty for this event"
  expect file_refusal(lines[..3]).starts_with("line 3: the employee wasn't on unpaid leave")
}

test "of several contradictions, the earliest of the file's first such employee is named" {
  expect refusal([
    "bo,2023-01-01,hired,40",
    "ann,2023-01-01,returned,",
    "bo,2023-06-01,returned,",
    "bo,2023-02-01,hired,40",
  ]) == "line 5: the employee has already been hired"
}

test "a stray quote is named ahead of earlier rows only if the header needs trimming" {
  rows = ["Nat,2026-02-02,leave,8", `Nat,2026-03-02,"hours"x,37`]
  expect parse((["employee, date,event,hours"][..] + rows).join("\n")) fails csv.ParseError {
    line: 3,
    ..,
  }

  expect read(rows) fails BadRow { line: 2, problem: :unwanted_hours }
}

type Spare = unnamed | named
type Spares = List<Spare> where it.size <= 2

// Returns the cells of a career's file, header first, with its columns in any order. The one after
// the hours has no name, and is blank. The spare ones are anywhere else, and are filled in.
fn exported(spares: Spares, seed: u64) -> List<List<Text>> {
  var rng = random.new(seed), order = List.filled_by(4 + spares.size, at => at)
  rng.shuffle(edit order)
  var header: List<Text> = ["employee", "date", "event", "hours,"]
  for at, spare in spares {
    header.push(if spare is :named { "note {at}" } else { "" })
  }

  var lines: List<List<Text>> = [header]
  for row in careers.busy(seed).rows {
    var cells = "ann,{row}".split(',').map(cell => "{cell}")
    cells[3].add("," + " ".repeat(rng.below(3)))
    lines.push(cells + spares.map(_ => "5"))
  }

  lines.map(cells => order.map(at => cells[at]).join(",").split(',').map(cell => "{cell}"))
}

fn parse_cells(lines: [List<Text>]) -> List<History> {
  parse(lines.map(cells => cells.join(",")).join("\n"))
}

test "no time is cut short at a decimal comma, and spare columns change nothing" (
  spares: Spares,
  seed: u64,
  row: u8,
  fraction: u8,
) {
  var lines = exported(spares, seed)
  expect parse_cells(lines) == [careers.busy(seed).history()]

  // The fraction fills the blank cell, or pushes it along.
  at = 1 + Int(row) % (lines.size - 1)
  after_hours = (lines[0].find("hours") else panic("it's in the header")) + 1
  lines[at][after_hours] = each("{fraction}", "{fraction},")
  expect parse_cells(lines) fails BadRow { line: at + 1, .. }
}

test "a column that's named only with spaces has no name" {
  header = "employee,date,event,hours, , \n"
  expect parse(header + "{ann_is_hired},,5") == read([ann_is_hired])
  expect parse(header + "{ann_is_hired},5,") fails BadRow { line: 2, problem: :decimal_comma }
}

test "two columns of the same name are refused, whatever spaces they have" {
  header = each("hours,hours,x", "hours, hours,x", "hours,x , x")
  expect parse("employee,date,event,{header}\n{ann_is_hired},,") fails csv.ParseError {
    line: 1,
    kind: :duplicate_column,
  }
}
