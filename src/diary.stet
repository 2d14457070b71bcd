// The rules of the new formula, stated for a whole career. A diary has what happened on each day
// from the hire on. Only proofs keep one, and `accrual.accrue` claims that it follows these rules.
import time { Date }
import ./events { Event }
import ./ledger { Totals, parts_per_minute }
import ./periods { Terms }
import ./policy { Policy }

// The minutes are this day's alone.
pub spec data Day {
  date: Date,
  terms: Terms,
  earned: Int,
  taken: Int,
  expired: Int,
  lost_to_cap: Int,
}

pub spec fn balance(diary: [Day]) -> Int {
  diary.sum(day => day.earned - day.taken - day.expired - day.lost_to_cap)
}

pub spec fn are_totals_of(totals: Totals, diary: [Day]) -> Bool {
  totals.earned == diary.sum(day => day.earned)
    and totals.taken == diary.sum(day => day.taken)
    and totals.expired == diary.sum(day => day.expired)
    and totals.lost_to_cap == diary.sum(day => day.lost_to_cap)
    and totals.remaining == balance(diary)
}

// Months are counted from the start of the year 0.
pub spec fn months_before(date: Date) -> Int { date.year * 12 + date.month - 1 }

// Says that these are the running totals at the end of each month, from `first_month` on.
pub spec fn are_monthly_totals_of(months: [Totals], first_month: Int, diary: [Day]) -> Bool {
  every at, totals in months {
    are_totals_of(totals, through_month(first_month + at, diary))
  }
}

pub spec fn through_month(month: Int, diary: [Day]) -> [Day] {
  diary.filter(day => months_before(day.date) <= month)
}

pub spec fn vacation_on(date: Date, events: [Event]) -> Int {
  events.sum(event => if event.date == date and event.change is :vacation(minutes) {
    minutes
  } else {
    0
  })
}

// Rounding never costs a minute. The minutes earned so far are the exact earnings of all the days
// together, less the part of a minute that's left over.
pub spec fn earns_in_full(earlier: [Day], day: Day) -> Bool {
  earlier.sum(each => each.earned) + day.earned
    == (earlier.sum(each => exact_parts(each.terms, each.date)) + exact_parts(day.terms, day.date))
      / parts_per_minute
}

// Twelve whole months earn exactly the year's days, each of which is a fifth of a week.
pub spec fn exact_parts(terms: Terms, date: Date) -> Int {
  claim result >= 0
  claim result * time.month_length(date.year, date.month) * 12 * 5
    == if terms.is_on_leave {
      0
    } else {
      terms.tier.days_per_year * terms.weekly * parts_per_minute
    }

  if terms.is_on_leave { return 0 }
  terms.tier.days_per_year * terms.weekly
    * (parts_per_minute / (5 * 12 * time.month_length(date.year, date.month)))
}

// The cap takes only from the day's earnings, and only what wouldn't fit under it.
pub spec fn keeps_to_the_cap(opening_balance: Int, day: Day) -> Bool {
  cap = day.terms.weekly * day.terms.tier.cap_days / 5
  excess = opening_balance - day.taken + day.earned - cap
  0 <= day.lost_to_cap <= day.earned and day.lost_to_cap == min(max(excess, 0), day.earned)
}

// Nothing expires except at the end of a year's last day. What expires then is what's left of that
// year's days, and no more.
pub spec fn expires_on_time(earlier: [Day], day: Day, policy: Policy) -> Bool {
  day.expired
    == if year_ending_on(day.date, policy) is some(year) {
      left_from(year, earlier + [Day { ..day, expired: 0 }])
    } else {
      0
    }
}

// Returns the year whose days can't be taken after this one, if there is one.
pub spec fn year_ending_on(date: Date, policy: Policy) -> Int? {
  claim every year: time.Year {
    (result == Int(year)) == (is_month_end(date) and policy.expires_in(year, date.year_month()))
  }

  months = date.year * 12 + date.month - policy.carryover_months
  if is_month_end(date) and months >= 12 and months % 12 == 0 { months / 12 - 1 } else { none }
}

// What's left of the days from this year and earlier ones. The oldest days are spent first, so
// everything that has been taken or has expired came out of these, for as long as they lasted.
pub spec fn left_from(year: Int, diary: [Day]) -> Int {
  credited = diary.sum(day => if day.date.year <= year { day.earned - day.lost_to_cap } else { 0 })
  max(credited - diary.sum(day => day.taken + day.expired), 0)
}

pub spec fn is_month_end(date: Date) -> Bool {
  date.day == time.month_length(date.year, date.month)
}
