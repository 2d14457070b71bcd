// Calls the old module, legacy/old_vacation.py, and checks the shape of its answers. old.py answers
// the port.
import glue
import time { Date }
import ./events { Event, is_timeline }
import ./history { History }
import ./ledger { Totals }
import ./policy { Policy }

// Each list of events begins with the hire, and has nothing after `as_of`.
pub port Old {
  // Returns the days on which one, two, three... years of service are complete.
  anniversaries(events: [Event], as_of: Date) readonly -> List<Date> fails glue.LibraryError

  monthly_totals(events: [Event], policy: Policy, as_of: Date) readonly -> List<Totals>
    fails glue.LibraryError
}

pub table BadAnswer | message: LogLine {
  anniversaries     | "its anniversaries are out of order, or outside the employment"
  months            | "it didn't give one balance for each month"
  totals            | "its totals don't add up"
  unexplained       | "its totals don't follow the old formula, so they can't be explained"
}

BadAnswer is Shown {
  fn text(self) -> LogLine { @message }
}

// Returns the history up to `as_of`, with its anniversaries put in. The old formula and the new one
// both work from this, so they never disagree about length of service.
pub fn timeline(history: History, as_of: Date) -> List<Event> {
  require history.events[0].date <= as_of

  claim if succeeds {
    is_timeline(result, as_of) and result[0] == history.events[0]
  }

  // Nothing that was recorded is lost or repeated, and a day's rows keep their order.
  claim if succeeds {
    result.filter(event => event.change is not :anniversary(_))
      == history.events.filter(event => event.date <= as_of)
  }

  // The anniversaries are the old module's, each with its number of years, and there are no others.
  claim if succeeds {
    any Old.anniversaries(given, day) returned dates {
      given == history.events.filter(event => event.date <= as_of)
        and day == as_of
        and has_anniversaries(result, dates)
    }
  }

  recorded = history.events.filter(event => event.date <= as_of)
  prove recorded[0] == history.events[0]
  prove is_timeline(recorded, as_of)
  var events = recorded, previous = recorded[0].date
  dates = Old.anniversaries(recorded, as_of)
  for at, date in dates {
    invariant has_anniversaries(events, dates[..at])
    invariant is_timeline(events, as_of) and events[0] == recorded[0] and previous >= events[0].date
    invariant events.filter(event => event.change is not :anniversary(_)) == recorded

    if date <= previous or date > as_of { fail BadAnswer.anniversaries }

    // An anniversary is the first event of its day.
    place = events.partition_point(event => event.date < date)
    events.insert(place, Event { date, change: :anniversary(at + 1) })
    previous = date
  }

  events
}

spec fn has_anniversaries(events: [Event], dates: [Date]) -> Bool {
  events.count(event => event.change is :anniversary(_)) == dates.size and every at, date in dates {
    any event in events {
      event.date == date and event.change is :anniversary(years) and years == at + 1
    }
  }
}

// Returns the old formula's totals at the end of each month of a timeline. The last ends on
// `as_of`.
pub fn monthly_totals(events: [Event], policy: Policy, as_of: Date) -> List<Totals> {
  // They're the old module's own, for this timeline and policy.
  claim if succeeds { Old.monthly_totals(events, policy, as_of) returned result }

  totals = Old.monthly_totals(events, policy, as_of)
  month_count = events[0].date.year_month().months_until(as_of.year_month()) + 1
  if totals.size != month_count { fail BadAnswer.months }
  for month in totals {
    accounted = i128(month.taken) + month.expired + month.lost_to_cap + month.remaining
    if accounted != month.earned { fail BadAnswer.totals }
  }

  totals
}
