// The terms and lemmas that tie the ledger to the diary, one day at a time.
part of accrual

// The number of the last day that a Date can hold. No day follows it, so what's said of the next
// day has to leave it out.
const calendar_end = Date { year: 9999, month: 12, day: 31 }.day_number()

spec fn days_of(periods: [Period]) -> [Terms] {
  periods.flat_map(period => List.filled(period.days(), period.terms))
}

proof fn days_join(a: [Period], b: [Period], c: [Period]) {
  claim days_of(a + b + c) == days_of(a) + days_of(b) + days_of(c)
}

// Each day is at its distance from the first, with the terms of its period.
proof fn days_are_in_place(periods: [Period]) {
  require are_unbroken(periods)

  claim days_of(periods).size == periods[periods.size - 1].last - periods[0].first + 1
  claim every period in periods {
    periods[0].first <= period.first
      and period.last <= periods[periods.size - 1].last
      and every day in period.first..=period.last {
        days_of(periods)[day - periods[0].first] == period.terms
      }
  }

  if periods.size > 1 { days_are_in_place(periods[..periods.size - 1]) }
}

spec fn follows_the_rules(earlier: [Day], day: Day, events: [Event], policy: Policy) -> Bool {
  day.taken == diary.vacation_on(day.date, events)
    and diary.earns_in_full(earlier, day)
    and diary.keeps_to_the_cap(diary.balance(earlier), day)
    and diary.expires_on_time(earlier, day, policy)
}

spec fn is_ledger_of(ledger: Ledger, past: [Day]) -> Bool {
  ledger.earned == past.sum(day => day.earned)
    and ledger.taken == past.sum(day => day.taken)
    and ledger.expired == past.sum(day => day.expired)
    and ledger.lost_to_cap == past.sum(day => day.lost_to_cap)
    and ledger.balance() == diary.balance(past)
    and exact_earnings(ledger) == past.sum(day => diary.exact_parts(day.terms, day.date))
}

spec fn exact_earnings(ledger: Ledger) -> Int {
  ledger.earned * parts_per_minute + ledger.spare_parts
}

spec fn day_between(opening: Ledger, closing: Ledger, date: Date, terms: Terms) -> Day {
  Day {
    date,
    terms,
    earned: closing.earned - opening.earned,
    taken: closing.taken - opening.taken,
    expired: closing.expired - opening.expired,
    lost_to_cap: closing.lost_to_cap - opening.lost_to_cap,
  }
}

spec fn months_ended_by(date: Date) -> Int { months_before(date) + Int(diary.is_month_end(date)) }

// Each lot is from a year that has ended, and hasn't expired yet.
spec fn has_live_lots(ledger: Ledger, months_ended: Int, policy: Policy) -> Bool {
  every lot in ledger.carried {
    0 <= months_ended - (lot.year + 1) * 12 < policy.carryover_months
  }
}

// What's left from a year that has ended, just before the night's expiry.
spec fn left_at_night(year: Int, opening: Ledger, day: Day) -> Int {
  if year == day.date.year {
    max(opening.balance() - day.taken + day.earned - day.lost_to_cap, 0)
  } else {
    max(opening.left_from(year) - day.taken, 0)
  }
}

// Says what one day does to the years that have ended.
spec fn moves_old_years(opening: Ledger, closing: Ledger, day: Day, policy: Policy) -> Bool {
  day.expired
      == (if diary.year_ending_on(day.date, policy) is some(year) {
        left_at_night(year, opening, day)
      } else {
        0
      })
    and every year: time.Year {
      if (year + 1) * 12 <= months_ended_by(day.date) {
        closing.left_from(year) == max(left_at_night(year, opening, day) - day.expired, 0)
      }
    }
}

// If the ledger and the diary agree about the years that have ended, they still do a day later.
proof fn old_years_carry_on(
  opening: Ledger,
  closing: Ledger,
  past: [Day],
  today: Day,
  policy: Policy,
) {
  require moves_old_years(opening, closing, today, policy) and today.taken >= 0
  require opening.balance() == diary.balance(past)
  require every day in past { day.date.year <= today.date.year }
  require every year: time.Year {
    if year < today.date.year { opening.left_from(year) == diary.left_from(year, past) }
  }

  claim diary.expires_on_time(past, today, policy)
  claim every year: time.Year {
    if (year + 1) * 12 <= months_ended_by(today.date) {
      closing.left_from(year) == diary.left_from(year, past + [today])
    }
  }
}

// A new month begins exactly on the day after a month's last.
proof fn next_day(number: DayNumber) {
  claim number == calendar_end
    or months_before(time.date_of_epoch_day(number + 1))
      == months_ended_by(time.date_of_epoch_day(number))

  date = time.date_of_epoch_day(number)
  if not diary.is_month_end(date) {
    time.epoch_day_round_trip(Date { ..date, day: date.day + 1 })
  } else if date.month < 12 {
    time.epoch_day_round_trip(Date { year: date.year, month: date.month + 1, day: 1 })
  } else if date.year < 9999 {
    // The prover finds this case by itself, but a reader would miss it.
    time.epoch_day_round_trip(Date { year: date.year + 1, month: 1, day: 1 })
  }
}

proof fn earlier_months_are_settled(months: [Totals], first_month: Int, past: [Day], today: Day) {
  require diary.are_monthly_totals_of(months, first_month, past)
  require first_month + months.size <= months_before(today.date)

  claim diary.are_monthly_totals_of(months, first_month, past + [today])
}

proof fn month_is_added(months: [Totals], totals: Totals, first_month: Int, past: [Day]) {
  require diary.are_monthly_totals_of(months, first_month, past)
    and diary.are_totals_of(totals, past)
  require every day in past { months_before(day.date) <= first_month + months.size }

  claim diary.are_monthly_totals_of(months + [totals], first_month, past)
}
