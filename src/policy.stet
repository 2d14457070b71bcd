// The employer's rules, which the old formula and the new one share.
import json { Json }
import time

pub const workdays_per_week = 5

pub type WeeklyMinutes = Int where 0 <= it <= 7 * 24 * 60
pub type DaysPerYear = Int where 0 <= it <= 366

// What an employee gets from a given length of service on. A day is a fifth of their working week.
pub data Tier { from_years: u16, days_per_year: DaysPerYear, cap_days: u16 }

pub type Tiers = List<Tier>
  where it.size > 0 and it[0].from_years == 0, "must begin with a tier from 0 years",
    every at in 1..it.size { it[at - 1].from_years < it[at].from_years },
    "must be in rising order of from_years"

// A year's unused days expire when `carryover_months` of the next year have passed.
pub data Policy { tiers: Tiers, carryover_months: u16 }

Policy is Json

pub fn parse(text: [u8]) -> Policy { json.decode_strict<Policy>(text) }

pub fn Policy.tier_after(self, years_of_service: Size) -> Tier {
  // It's the highest tier that has been reached.
  claim never panics
  claim @tiers.has(result) and result.from_years <= years_of_service
  claim every tier in @tiers {
    tier.from_years <= result.from_years or tier.from_years > years_of_service
  }

  @tiers.last_where(tier => tier.from_years <= years_of_service)
    else panic("the first tier is from 0 years")
}

pub fn Tier.cap(self, weekly: WeeklyMinutes) -> Size { weekly * @cap_days / workdays_per_week }

// Says that a year's days expire at the end of this month, which is `carryover_months` after its
// December.
pub spec fn Policy.expires_in(self, year: Int, month: time.YearMonth) -> Bool {
  month.year * 12 + month.month == year * 12 + 12 + @carryover_months
}

// Returns the last day on which a year's vacation can be taken, or none if that's after 9999.
pub fn Policy.last_day_for(self, year: time.Year) -> time.Date? {
  claim every day: time.Date {
    (result == day)
      == (@expires_in(year, day.year_month()) and day.day == time.month_length(day.year, day.month))
  }

  time.YearMonth { year, month: 12 }.plus_months(@carryover_months)?.last_day()
}

// Returns the year whose unused days expire when this month ends, if there is one.
pub fn Policy.year_expiring(self, month: time.YearMonth) -> time.Year? {
  claim every year: time.Year { (result == year) == @expires_in(year, month) }

  start = try month.plus_months(-Int(@carryover_months))
  if start.month == 12 { start.year } else { none }
}
