// Reads employment histories from a CSV file.
import csv
import time { Date }
import ./events { Change, Event, VacationMinutes }
import ./history { Entry, History }
import ./hours
import ./policy { WeeklyMinutes }

pub table Problem | message: LogLine {
  no_header       | "the header must name the columns employee, date, event and hours"
  no_employee     | "the employee is blank"
  year_zero       | "there is no year 0"
  bad_week        | "hours must be a working week from 0 to 168:00, such as 40 or 37:30"
  bad_vacation    | "hours must be the time taken, from 0:01 to 8784:00, such as 8 or 7:30"
  decimal_comma   | "the unnamed column after hours must be empty, since times are written as 37:30, not 37,5"
  unwanted_hours  | "hours must be empty for this event"
}

pub data BadRow { line: Size, problem: Problem }

BadRow is Shown {
  fn text(self) -> LogLine { "line {@line}: {@problem.message}" }
}

type Kind = hired | returned | hours | leave | vacation

data Row { employee: Text, date: Date, event: Kind, hours: Text }
Row is csv.Csv

// The text of a file whose header has the four columns, with no spaces around any name.
// `spill_column` is the one just after the hours, if that has no name.
data Sheet { text: Text, spill_column: Size? }

// Returns each employee's history, in order of name.
//
// Each step gets through the whole file before the next begins, so their order decides which of
// several bad rows is named.
pub fn parse(file: Str) -> List<History> {
  sheet = Sheet(file)
  sheet.refuse_decimal_commas()
  var histories = sheet.entries_by_employee().map((employee, own) => History(employee, own))
  histories.sort_by(each => each.employee[..])
  histories
}

fn Sheet.new(file: Str) -> Sheet {
  text = with_trimmed_header(file)
  names = csv.named_reader(text, ',').names
  if not ["employee", "date", "event", "hours"].all(column => names.has(column)) {
    fail BadRow { line: 1, problem: :no_header }
  }

  after_hours = (names.find("hours") else panic("the header has been checked")) + 1
  spill_column = if names.get(after_hours) is some("") { after_hours } else { none }
  Sheet { text, spill_column }
}

// It's too late to rename the columns of a named reader, which refuses two that are named " ".
fn with_trimmed_header(text: Str) -> Text {
  var reader = csv.reader(text, ','), changes = List<csv.Change>()
  if not reader.next() { return text }
  for column, name in reader.row {
    if trim_spaces(name) != name {
      changes.push(:set(reader.row_number, column, trim_spaces(name)))
    }
  }

  if changes.is_empty() { return text }
  csv.with_changes(text, csv.Writer.for_programs(','), changes)
}

// A header that ends with a comma leaves room for the second half of a time such as 7,5. This reads
// bare cells, since that half may also make a row too long for a named reader.
fn Sheet.refuse_decimal_commas(self) {
  column = @spill_column else return
  var reader = csv.reader(@text, ',')
  while reader.next() {
    if reader.row.get(column) is some(cell) and not trim_spaces(cell).is_empty() {
      fail BadRow { line: reader.line, problem: :decimal_comma }
    }
  }
}

// The employees are in the order in which the file first names them.
fn Sheet.entries_by_employee(self) -> Map<Text, List<Entry>> {
  var entries = Map<Text, List<Entry>>()
  var reader = csv.named_reader(@text, ',')
  while reader.next() {
    row = reader.decode<Row>(csv.RecordOptions { trim_cells: true })
    event = row.to_event() catch problem { fail BadRow { line: reader.line, problem } }
    entries.get_or_insert(row.employee, []).push(Entry { line: reader.line, event })
  }

  entries
}

// Removes the spaces and tabs around a name, as `trim_cells` does around a cell.
pub fn trim_spaces(text: Str) -> Str { text.trim_chars(ascii_set(" \t")) }

fn Row.to_event(self) -> Event {
  if @employee.is_empty() { fail Problem.no_employee }
  if @date.year == 0 { fail Problem.year_zero }
  if @event is :leave | :returned and not @hours.is_empty() { fail Problem.unwanted_hours }

  change: Change = match @event {
    :hired => :hired(read_week(@hours))
    :returned => :returned
    :hours => :hours(read_week(@hours))
    :leave => :leave
    :vacation => :vacation(read_vacation(@hours))
  }

  Event { date: @date, change }
}

fn read_week(text: Str) -> WeeklyMinutes {
  minutes = hours.parse(text) else fail Problem.bad_week
  WeeklyMinutes.of(minutes) else fail Problem.bad_week
}

fn read_vacation(text: Str) -> VacationMinutes {
  minutes = hours.parse(text) else fail Problem.bad_vacation
  VacationMinutes.of(minutes) else fail Problem.bad_vacation
}
