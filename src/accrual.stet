// The new formula, which earns vacation day by day, on the terms of each day's period.
import time { Date, DayNumber }
import ./history { Event }
import ./ledger { Ledger, Totals, adds_up, parts_per_minute }
import ./periods { Period, Terms, are_unbroken }
import ./policy { Policy }

// `months` has the totals at the end of each month, and the last month ends with the last period.
pub data Accrual { months: List<Totals>, ledger: Ledger }

// Only the vacations are read from `events`.
pub fn accrue(periods: [Period], events: [Event], policy: Policy) -> Accrual {
  proved require are_unbroken(periods)

  claim every totals in result.months { adds_up(totals) }

  accrue_days(periods[0].first, terms_by_day(periods), events, policy)
}

// Cutting any period in two, on any of its days, changes nothing in the result.
pub proof fn cutting_changes_nothing(
  periods: [Period],
  at: Size,
  day: DayNumber,
  recut: [Period],
  events: [Event],
  policy: Policy,
) {
  require are_unbroken(periods)
  require at < periods.size and periods[at].first < day <= periods[at].last
  require recut == periods[..at] + halves(periods[at], day) + periods[at + 1..]

  claim are_unbroken(recut)
  claim if accrue(periods, events, policy) returns whole {
    if accrue(recut, events, policy) returns cut { cut == whole }
  }

  // The two halves have the same days as the whole, and `accrue` sees nothing but the days.
  prove days_of(halves(periods[at], day)) == days_of([periods[at]])

  days_join(periods[..at], halves(periods[at], day), periods[at + 1..])
  days_join(periods[..at], [periods[at]], periods[at + 1..])
}

spec fn halves(whole: Period, day: DayNumber) -> [Period] {
  if whole.first < day <= whole.last {
    [Period { ..whole, last: day - 1 }, Period { ..whole, first: day }]
  } else {
    [whole]
  }
}

spec fn days_of(periods: [Period]) -> [Terms] {
  periods.flat_map(period => List.filled(period.days(), period.terms))
}

proof fn days_join(a: [Period], b: [Period], c: [Period]) {
  claim days_of(a + b + c) == days_of(a) + days_of(b) + days_of(c)
}

fn terms_by_day(periods: [Period]) -> List<Terms> {
  claim result == days_of(periods)

  periods.flat_map(period => List.filled(period.days(), period.terms))
}

fn accrue_days(first: DayNumber, days: [Terms], events: [Event], policy: Policy) -> Accrual {
  claim every totals in result.months { adds_up(totals) }

  var ledger = Ledger(), months = List<Totals>(), next_event = 0
  for offset, terms in days {
    date = Date.from_day_number(first + offset)
    month_length = time.days_in_month(date.year, date.month)

    // Vacation comes first, so that it makes room under the cap for the day's earnings.
    while events.get(next_event) is some(event) and event.date <= date {
      ledger.spend(event.minutes_taken())
      next_event += 1
    }

    ledger.earn(daily_parts(terms, month_length), terms.tier.cap(terms.weekly))
    if date.day == month_length { end_month(edit ledger, date.year_month(), policy) }
    if date.day == month_length or offset == days.size - 1 { months.push(ledger.totals()) }
  }

  Accrual { months, ledger }
}

// Returns what one calendar day earns, in parts of a minute.
fn daily_parts(terms: Terms, month_length: Int) -> Int {
  require 28 <= month_length <= 31

  // Twelve whole months earn exactly the year's days, each of which is a fifth of a week.
  claim result * month_length * 12 * 5
    == if terms.is_on_leave {
      0
    } else {
      terms.tier.days_per_year * terms.weekly * parts_per_minute
    }

  if terms.is_on_leave { return 0 }
  terms.tier.days_per_year * terms.weekly * (parts_per_minute / (5 * 12 * month_length))
}

fn end_month(edit ledger: Ledger, month: time.YearMonth, policy: Policy) {
  if month.month == 12 { ledger.close_year(month.year) }
  if policy.year_expiring(month) is some(year) { ledger.expire(year) }
}
