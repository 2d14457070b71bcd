// The new formula, which earns vacation day by day, on the terms of each day's period.
part proofs/accrual

import time { Date, DayNumber }
import ./diary { Day, months_before }
import ./events { Event, is_career }
import ./ledger { Ledger, Minutes, Totals, adds_up, parts_per_minute }
import ./periods { Period, Terms, are_unbroken }
import ./policy { Policy, workdays_per_week }

// `months` has the totals at the end of each month, and the last month ends with the last period.
pub data Accrual { months: List<Totals>, ledger: Ledger, diary: ProofOnly<List<Day>> }

// Only the vacations are read from `events`.
pub fn accrue(periods: [Period], events: [Event], policy: Policy) -> Accrual {
  proved require are_unbroken(periods)
  proved require is_career(events) and events[0].date.day_number() == periods[0].first

  claim every totals in result.months { adds_up(totals) }

  // The diary has each day of the periods once, in order, with its period's terms.
  claim result.diary.size == periods[periods.size - 1].last - periods[0].first + 1
  claim every at, day in result.diary { time.epoch_day(day.date) == periods[0].first + at }
  claim every period in periods {
    every day in period.first..=period.last {
      result.diary[day - periods[0].first].terms == period.terms
    }
  }

  // Every day of the career keeps the rules.
  claim every day in result.diary { day.taken == diary.vacation_on(day.date, events) }
  claim every at, day in result.diary { diary.earns_in_full(result.diary[..at], day) }
  claim every at, day in result.diary {
    diary.keeps_to_the_cap(diary.balance(result.diary[..at]), day)
  }

  claim every at, day in result.diary { diary.expires_on_time(result.diary[..at], day, policy) }

  // The figures that leave here are the diary's.
  claim reports_the_diary(result, policy)

  proof days_are_in_place(periods)

  accrue_days(periods[0].first, terms_by_day(periods), events, policy)
}

// There are totals for each calendar month of the diary, and the last are those of all its days.
// The carryover is what the diary leaves of each year that has ended, and none is past its date.
pub spec fn reports_the_diary(accrued: Accrual, policy: Policy) -> Bool {
  Accrual { months, ledger, diary: days } = accrued
  if days.size == 0 or months.size == 0 { return false }
  (first, last) = (days[0].date, days[days.size - 1].date)
  months.size == months_before(last) - months_before(first) + 1
    and diary.are_monthly_totals_of(months, months_before(first), days)
    and diary.are_totals_of(months[months.size - 1], days)
    and has_live_lots(ledger, months_ended_by(last), policy)
    and every year: time.Year {
      if (year + 1) * 12 <= months_ended_by(last) {
        ledger.left_from(year) == diary.left_from(year, days)
      }
    }
}

// Cutting any period in two, on any of its days, changes nothing in the result.
pub proof fn cutting_changes_nothing(
  periods: [Period],
  at: Size,
  day: DayNumber,
  recut: [Period],
  events: [Event],
  policy: Policy,
) {
  require are_unbroken(periods)
  require is_career(events) and events[0].date.day_number() == periods[0].first
  require at < periods.size and periods[at].first < day <= periods[at].last
  require recut == periods[..at] + halves(periods[at], day) + periods[at + 1..]

  claim are_unbroken(recut)
  claim if accrue(periods, events, policy) returns whole {
    if accrue(recut, events, policy) returns cut { cut == whole }
  }

  // The two halves have the same days as the whole, and `accrue` sees nothing but the days.
  prove days_of(halves(periods[at], day)) == days_of([periods[at]])

  days_join(periods[..at], halves(periods[at], day), periods[at + 1..])
  days_join(periods[..at], [periods[at]], periods[at + 1..])
}

spec fn halves(whole: Period, day: DayNumber) -> [Period] {
  if whole.first < day <= whole.last {
    [Period { ..whole, last: day - 1 }, Period { ..whole, first: day }]
  } else {
    [whole]
  }
}

fn terms_by_day(periods: [Period]) -> List<Terms> {
  claim result == days_of(periods)

  periods.flat_map(period => List.filled(period.days(), period.terms))
}

fn accrue_days(first: DayNumber, days: [Terms], events: [Event], policy: Policy) -> Accrual {
  proved require is_career(events) and events[0].date.day_number() == first
  proved require days.size > 0

  claim every totals in result.months { adds_up(totals) }
  claim reports_the_diary(result, policy)
  claim result.diary.size == days.size
  claim every at, day in result.diary {
    time.epoch_day(day.date) == first + at and day.terms == days[at]
  }

  claim every at, day in result.diary { follows_the_rules(result.diary[..at], day, events, policy) }

  var ledger = Ledger(), months = List<Totals>(), next_event = 0
  spec var past: [Day] = []
  spec first_month = months_before(time.date_of_epoch_day(first))
  spec var months_ended = first_month
  for offset, terms in days {
    invariant past.size == offset
    invariant every at, day in past {
      time.epoch_day(day.date) == first + at and day.terms == days[at]
    }

    invariant every at, day in past { follows_the_rules(past[..at], day, events, policy) }
    invariant is_ledger_of(ledger, past)
    invariant offset == days.size
      or first + offset > calendar_end
      or months_ended == months_before(time.date_of_epoch_day(first + offset))
    invariant every day in past { months_before(day.date) <= months_ended }
    invariant has_live_lots(ledger, months_ended, policy)
    invariant every year: time.Year {
      if (year + 1) * 12 <= months_ended { ledger.left_from(year) == diary.left_from(year, past) }
    }

    invariant offset == 0 or months_ended == months_ended_by(past[offset - 1].date)
    invariant offset == 0 or months_before(past[0].date) == first_month
    invariant months.size
      == if offset < days.size {
        months_ended - first_month
      } else {
        months_before(past[offset - 1].date) - first_month + 1
      }

    invariant diary.are_monthly_totals_of(months, first_month, past)

    invariant offset < days.size or diary.are_totals_of(months[months.size - 1], past)
    invariant 0 <= next_event <= events.size
    invariant every at, event in events {
      (at < next_event) == (time.epoch_day(event.date) < first + offset)
    }

    date = Date.from_day_number(first + offset)
    proof time.date_round_trip_from_day(first + offset)
    vacation = vacation_on(date, events, edit next_event)

    spec opening = ledger
    accrue_day(edit ledger, date, terms, vacation, policy)
    spec today = day_between(opening, ledger, date, terms)
    proof old_years_carry_on(opening, ledger, past, today, policy)
    prove follows_the_rules(past, today, events, policy)
    proof earlier_months_are_settled(months, first_month, past, today)
    spec past = past + [today]
    spec months_ended = months_ended_by(date)
    proof next_day(first + offset)

    if is_month_end(date) or offset == days.size - 1 {
      totals = ledger.totals()
      proof month_is_added(months, totals, first_month, past)
      months.push(totals)
    }
  }

  Accrual { months, ledger, diary: proof_only(past) }
}

// Adds up the day's vacations, and moves `next_event` on to the first event of a later day.
fn vacation_on(date: Date, events: [Event], edit next_event: Int) -> Minutes {
  proved require is_career(events) and 0 <= next_event <= events.size
  proved require every at, event in events { (at < next_event) == (event.date < date) }

  claim 0 <= next_event <= events.size
  claim every at, event in events { (at < next_event) == (event.date <= date) }
  claim result == diary.vacation_on(date, events)

  var minutes = 0
  while events.get(next_event) is some(event) and event.date <= date {
    invariant minutes == diary.vacation_on(date, events[..next_event])

    minutes += event.minutes_taken()
    next_event += 1
  }

  minutes
}

fn accrue_day(edit ledger: Ledger, date: Date, terms: Terms, vacation: Minutes, policy: Policy) {
  proved require has_live_lots(ledger, months_before(date), policy)

  claim has_live_lots(ledger, months_ended_by(date), policy)
  claim moves_old_years(old ledger, ledger, day_between(old ledger, ledger, date, terms), policy)
  claim ledger.taken == old ledger.taken + vacation
  claim exact_earnings(ledger) == exact_earnings(old ledger) + diary.exact_parts(terms, date)
  claim diary.keeps_to_the_cap((old ledger).balance(), day_between(old ledger, ledger, date, terms))

  // Vacation comes first, so that it makes room under the cap for the day's earnings.
  if vacation > 0 { ledger.spend(vacation) }
  month_length = time.days_in_month(date.year, date.month)
  ledger.earn(daily_parts(terms, month_length), terms.tier.cap(terms.weekly))
  prove every year in 0..date.year {
    ledger.left_from(year) == max((old ledger).left_from(year) - vacation, 0)
  }

  if is_month_end(date) { end_month(edit ledger, date.year_month(), policy) }
}

fn is_month_end(date: Date) -> Bool { date.day == time.days_in_month(date.year, date.month) }

// Returns what one calendar day earns, in parts of a minute.
pub fn daily_parts(terms: Terms, month_length: Int) -> Int {
  require 28 <= month_length <= 31

  // Twelve whole months earn exactly the year's days, each of which is one workday of a week.
  claim result * month_length * 12 * workdays_per_week
    == if terms.is_on_leave {
      0
    } else {
      terms.tier.days_per_year * terms.weekly * parts_per_minute
    }

  if terms.is_on_leave { return 0 }
  terms.tier.days_per_year * terms.weekly
    * (parts_per_minute / (workdays_per_week * 12 * month_length))
}

fn end_month(edit ledger: Ledger, month: time.YearMonth, policy: Policy) {
  proved require every lot in ledger.carried { lot.year < month.year }

  if month.month == 12 { ledger.close_year(month.year) }
  if policy.year_expiring(month) is some(year) { ledger.expire(year) }
}
