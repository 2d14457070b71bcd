// One employee's events, in order, once they've been checked against each other.
import time { Date }
import ./events { Change, Event, is_career }

pub type History { pub readonly employee: Text, pub readonly events: List<Event> }
  claim is_career(@events)
  claim every event in @events { event.change is not :anniversary(_) }

// An event, and the line of the file that gave it.
pub data Entry { line: Size, event: Event }

pub table Conflict | message: LogLine {
  not_hired        | "the employee hasn't been hired by this date"
  hired_twice      | "the employee has already been hired"
  two_weeks        | "another row gives different hours from the same date"
  on_leave         | "the employee is on unpaid leave on this date"
  not_on_leave     | "the employee wasn't on unpaid leave before this date"
}

pub data Contradiction { line: Size, conflict: Conflict }

Contradiction is Shown {
  fn text(self) -> LogLine { "line {@line}: {@conflict.message}" }
}

// Fails with the earliest entry that contradicts those before it.
pub fn History.new(employee: Str, entries: [Entry]) -> History {
  require entries.size > 0

  sorted = entries.sorted_by(each => {
    (each.event.date, place_in_day(each.event.change), each.event.minutes_taken())
  })

  History { employee, events: with_leaves_joined(checked_events(sorted)) }
}

// The events of one day apply in this order, so the order of the file's rows never matters.
table place_in_day(change: Change) -> Int {
  :hired(_) or :anniversary(_) => 0
  :returned                    => 1
  :hours(_)                    => 2
  :leave                       => 3
  :vacation(_)                 => 4
}

fn checked_events(sorted: [Entry]) -> List<Event> {
  proved require sorted.size > 0 and every at, entry in sorted {
    every earlier in 0..at { sorted[earlier].event.date <= entry.event.date }
  }

  claim if succeeds { is_career(result) }
  claim if succeeds {
    every event in result { event.change is not :anniversary(_) }
  }

  var events = List<Event>(), is_on_leave = false
  for entry in sorted {
    if conflict_with(events, is_on_leave, entry.event) is some(conflict) {
      fail Contradiction { line: entry.line, conflict }
    }

    if entry.event.change is :leave | :returned { is_on_leave = entry.event.change is :leave }
    events.push(entry.event)
  }

  events
}

fn conflict_with(earlier: [Event], is_on_leave: Bool, event: Event) -> Conflict? {
  if earlier.is_empty() {
    return if event.change is :hired(_) { none } else { :not_hired }
  }

  match event.change {
    :hired(_) => :hired_twice
    :anniversary(_) => panic("no row holds an anniversary")
    :returned => if is_on_leave { none } else { :not_on_leave }
    :leave | :vacation(_) => if is_on_leave { :on_leave } else { none }
    :hours(weekly) => {
      last = earlier[earlier.size - 1]
      is_ambiguous =
        last.date == event.date and last.change is :hired(other) | :hours(other) and other != weekly
      if is_ambiguous { :two_weeks } else { none }
    }
  }
}

// A leave that begins again on the day of the return is one leave. Leaving out both events keeps a
// statement from naming the join as a cause.
fn with_leaves_joined(events: [Event]) -> List<Event> {
  proved require is_career(events)

  claim is_career(result) and every event in result { events.has(event) }

  joins = dates_of(:returned, events).intersection(dates_of(:leave, events))
  events.filter(event => not (event.change is :leave | :returned and joins.has(event.date)))
}

fn dates_of(change: Change, events: [Event]) -> Set<Date> {
  Set.of(events.filter_map(event => if event.change == change { event.date } else { none }))
}
