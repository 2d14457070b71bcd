// Traces a minute of difference in earnings to the event that it came from.
//
// The formulas only earn differently after a change of terms inside a month, since the old one
// waits for the next 1st. Each carries its own part of a minute forward, so a change that leaves
// the balances equal can still part them by a minute, many months later. Replays can't find that
// change, because leaving out any later event also moves the month in which the minute shows.
import time { Date }
import ./accrual { daily_parts }
import ./history { Event, is_career }
import ./ledger { parts_per_minute }
import ./periods { Terms }
import ./policy { Policy }

// Returns the position of the first event that made the formulas earn differently, since they last
// had the same part of a minute. They must have earned differently by `last_day`.
pub fn find_origin(events: [Event], policy: Policy, last_day: Date) -> Size {
  proved require is_career(events)

  // An event that both formulas treat alike is never blamed.
  claim 0 < result < events.size and events[result].date <= last_day
  claim events[result].date.day != 1 and events[result].change is not :vacation(_)

  var terms = Terms.before_hire(policy), origin: Size? = none

  // How many more parts the new formula is set to earn, less the whole minutes of earlier months.
  var lead = 0
  for at, event in events {
    (date, month) = (event.date, event.date.year_month())
    if date > last_day { break }
    if at > 0 and month != events[at - 1].date.year_month() { lead %= parts_per_minute }

    earlier = terms
    terms = terms.after(event.change, policy)
    if date.day == 1 or date == events[0].date { continue }

    length = time.days_in_month(date.year, date.month)
    rise = daily_parts(terms, length) - daily_parts(earlier, length)
    if rise != 0 and lead == 0 { origin = at }
    end = if month == last_day.year_month() { last_day.day } else { length }
    lead += rise * (end - date.day + 1)
  }

  origin else panic("only a change inside a month makes the formulas earn differently")
}
