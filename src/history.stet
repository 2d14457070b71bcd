// Reads employment histories, and refuses one that contradicts itself.
import csv
import time { Date }
import ./events { Change, Event, VacationMinutes, is_career }
import ./hours
import ./policy { WeeklyMinutes }

pub type History { pub readonly employee: Text, pub readonly events: List<Event> }
  claim is_career(@events)
  claim every event in @events { event.change is not :anniversary(_) }

pub table Problem | message: LogLine {
  no_header       | "the header must name the columns employee, date, event and hours"
  no_employee     | "the employee is blank"
  year_zero       | "there is no year 0"
  bad_week        | "hours must be a working week from 0 to 168:00, such as 40 or 37:30"
  bad_vacation    | "hours must be the time taken, from 0:01 to 8784:00, such as 8 or 7:30"
  decimal_comma   | "the unnamed column after hours must be empty, since times are written as 37:30, not 37,5"
  unwanted_hours  | "hours must be empty for this event"
  not_hired       | "the employee hasn't been hired by this date"
  hired_twice     | "the employee has already been hired"
  two_weeks       | "another row gives different hours from the same date"
  on_leave        | "the employee is on unpaid leave on this date"
  not_on_leave    | "the employee wasn't on unpaid leave before this date"
}

pub data BadRow { line: Size, problem: Problem }

BadRow is Shown {
  fn text(self) -> LogLine { "line {@line}: {@problem.message}" }
}

// The events of one day apply in this order, so the order of the file's rows never matters.
type Kind = hired | returned | hours | leave | vacation

data Row { employee: Text, date: Date, event: Kind, hours: Text }
Row is csv.Csv

data Entry { line: Size, kind: Kind, event: Event }

// Returns each employee's history, in order of name.
pub fn parse(file: Str) -> List<History> {
  text = with_trimmed_header(file)
  var entries = Map<Text, List<Entry>>()
  var reader = csv.named_reader(text, ',')
  if not ["employee", "date", "event", "hours"].all(column => reader.names.has(column)) {
    fail BadRow { line: 1, problem: :no_header }
  }

  refuse_decimal_commas(text, reader.names)
  while reader.next() {
    row = reader.decode<Row>(csv.RecordOptions { trim_cells: true })
    event = row.to_event() catch problem { fail BadRow { line: reader.line, problem } }
    entries.get_or_insert(row.employee, [])
      .push(Entry { line: reader.line, kind: row.event, event })
  }

  var histories = List<History>()
  for employee, own in entries { histories.push(History { employee, events: in_order(own) }) }
  histories.sort_by(history => history.employee[..])
  histories
}

// It's too late to rename the columns of a named reader, which refuses two that are named " ".
fn with_trimmed_header(text: Str) -> Text {
  var reader = csv.reader(text, ','), changes = List<csv.Change>()
  if not reader.next() { return text }
  for column, name in reader.row {
    if trim_spaces(name) != name {
      changes.push(:set(reader.row_number, column, trim_spaces(name)))
    }
  }

  if changes.is_empty() { return text }
  csv.with_changes(text, csv.Writer.for_programs(','), changes)
}

// A header that ends with a comma leaves room for the second half of a time such as 7,5. This reads
// the rows by itself, since that half may also make a row too long for the named reader.
fn refuse_decimal_commas(text: Str, names: [Text]) {
  column = (names.find("hours") else panic("the header has been checked")) + 1
  if names.get(column) is not some("") { return }

  var reader = csv.reader(text, ',')
  while reader.next() {
    if reader.row.get(column) is some(cell) and not trim_spaces(cell).is_empty() {
      fail BadRow { line: reader.line, problem: :decimal_comma }
    }
  }
}

// Removes the spaces and tabs around a name, as `trim_cells` does around a cell.
pub fn trim_spaces(text: Str) -> Str { text.trim_chars(ascii_set(" \t")) }

fn Row.to_event(self) -> Event {
  if @employee.is_empty() { fail Problem.no_employee }
  if @date.year == 0 { fail Problem.year_zero }
  if @event is :leave | :returned and not @hours.is_empty() { fail Problem.unwanted_hours }

  change: Change = match @event {
    :hired => :hired(read_week(@hours))
    :returned => :returned
    :hours => :hours(read_week(@hours))
    :leave => :leave
    :vacation => :vacation(read_vacation(@hours))
  }

  Event { date: @date, change }
}

fn read_week(text: Str) -> WeeklyMinutes {
  minutes = hours.parse(text) else fail Problem.bad_week
  WeeklyMinutes.of(minutes) else fail Problem.bad_week
}

fn read_vacation(text: Str) -> VacationMinutes {
  minutes = hours.parse(text) else fail Problem.bad_vacation
  VacationMinutes.of(minutes) else fail Problem.bad_vacation
}

// Sorts one employee's rows, and checks each against those before it.
fn in_order(entries: [Entry]) -> List<Event> {
  require entries.size > 0

  claim if succeeds { is_career(result) }
  claim if succeeds {
    every event in result { event.change is not :anniversary(_) }
  }

  var events = List<Event>(), is_on_leave = false
  sorted = entries.sorted_by(each => (each.event.date, Int(each.kind), each.event.minutes_taken()))

  for at, entry in sorted {
    invariant if at == 0 { events.size == 0 } else { is_career(events) }
    invariant every event in events { event.date <= sorted[at - 1].event.date }

    if conflict(events, is_on_leave, entry.event) is some(problem) {
      fail BadRow { line: entry.line, problem }
    }

    if entry.kind is :leave | :returned { is_on_leave = entry.kind is :leave }
    add(edit events, entry.event)
  }

  events
}

fn conflict(earlier: [Event], is_on_leave: Bool, event: Event) -> Problem? {
  if earlier.is_empty() {
    return if event.change is :hired(_) { none } else { :not_hired }
  }

  match event.change {
    :hired(_) => :hired_twice
    :anniversary(_) => panic("no row holds an anniversary")
    :returned => if is_on_leave { none } else { :not_on_leave }
    :leave | :vacation(_) => if is_on_leave { :on_leave } else { none }
    :hours(weekly) => {
      last = earlier[earlier.size - 1]
      is_ambiguous =
        last.date == event.date and last.change is :hired(other) | :hours(other) and other != weekly
      if is_ambiguous { :two_weeks } else { none }
    }
  }
}

// A leave that begins again on the day of the return is one leave. Joining the two here keeps a
// statement from naming the join as a cause.
fn add(edit events: List<Event>, event: Event) {
  if event.change is :leave
      and events.find_last_where(earlier => earlier.change is :returned) is some(at)
      and events[at].date == event.date {
    events.remove(at)
  } else {
    events.push(event)
  }
}
