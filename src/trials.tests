// Tries a named cause, by running both formulas on histories with it and without it.
import time { Date }
import ./careers
import ./cause { Parting }
import ./events { Event }
import ./measures { carries_a_fraction, forfeits_nothing, gaps, gaps_apart_from_the_cap }
import ./monthly { Both }
import ./policy { Policy }

// The cause is `events[first..end]`, since a row may be repeated. `day` ends the parting's month.
pub type Trial {
  found: Parting,
  events: List<Event>,
  policy: Policy,
  day: Date,
  first: Int,
  end: Int,
}

pub fn Trial.new(found: Parting, events: [Event], policy: Policy, day: Date) -> Trial {
  first = events.find(found.cause) else panic("the cause happened by the end of that month")
  end = first + events.count(event => event == found.cause)
  Trial { found, events, policy, day, first, end }
}

// Stop the history at the cause, or at any later event, and a telling day closes on two balances.
pub fn Trial.keeps_the_balances_apart(self) -> Bool {
  days = @telling_days()
  @stops().all(count => days.any(day => gaps(@events[..count], @policy, day).last() != 0))
}

// In at least one of those histories, the balances aren't what they would have been without it.
pub fn Trial.changed_the_balances(self) -> Bool {
  days = @telling_days()
  @stops().any(count => days.any(day => {
    gaps(@events[..count], @policy, day) != gaps(@without_the_cause(count), @policy, day)
  }))
}

// It cost minutes that the cap would have taken in its place, but really didn't.
pub fn Trial.cost_what_the_cap_would_have_taken(self) -> Bool {
  Both { by_old, by_new } = @found.month.figures
  by_old.lost_to_cap == by_new.lost_to_cap
    and gaps_apart_from_the_cap(@events, @policy, @day)
      != gaps_apart_from_the_cap(@without_the_cause(@events.size), @policy, @day)
}

// The events before it had already parted the balances in that month, and not just by a minute from
// earlier rounding. Later events can undo a difference in what expires or is lost, so this is only
// sure where neither happens.
pub fn Trial.came_after_the_balances_parted(self) -> Bool {
  earlier = @events[..@first]
  if not forfeits_nothing(@events, @policy, @day) { return false }
  if not forfeits_nothing(earlier, @policy, @day) { return false }

  before = gaps(earlier, @policy, @day)
  before.find_where(gap => gap != 0) == before.size - 1
    and not (before[before.size - 1].abs() == 1
      and carries_a_fraction(earlier, @policy, @found.month.year_month()))
}

// The cap may hide the cause by the month's end. So it can also show on the eve of a later event of
// that month, if the balances really were apart then.
fn Trial.telling_days(self) -> List<Date> {
  var days: List<Date> = [@day]
  for event in @events.filter(each => each.date > @found.cause.date) {
    eve = careers.later(event.date, -1)
    if eve.year_month() == @found.month.year_month() and gaps(@events, @policy, eve).last() != 0 {
      days.push(eve)
    }
  }

  days
}

// Returns each number of events at which the history can stop and still have the cause.
fn Trial.stops(self) -> List<Int> { List.filled_by(@events.size - @end + 1, at => @end + at) }

fn Trial.without_the_cause(self, count: Int) -> List<Event> {
  @events[..@first] + @events[@end..count]
}
