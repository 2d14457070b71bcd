// Generated employment histories and policies.
import time { Date }
import ./history { History }
import ./policy { Policy, Tier }
import ./samples { date, history_of }

pub table Week | hours: Str {
  full         | "40"
  odd          | "37:31"
  half         | "20"
  tiny         | "0:07"
  zero         | "0"
}

pub table Gap | days: Int {
  day         | 1
  week        | 7
  month       | 31
  season      | 100
  year        | 365
}

pub type Action = hours(Week) | leave_or_return | vacation(u8)
pub type Steps = List<(Gap, Action)> where it.size <= 12
pub type UpTo30 = u16 where it <= 30

pub data Career {
  hired_after: u8,
  week: Week,
  steps: Steps,
  last_gap: Gap,
  carryover_months: UpTo30,
  cap_days: UpTo30,
}

pub fn Career.policy(self) -> Policy {
  tiers: List<Tier> = [
    Tier { from_years: 0, days_per_year: 20, cap_days: 30 - @cap_days },
    Tier { from_years: 1, days_per_year: 23, cap_days: 45 },
    Tier { from_years: 3, days_per_year: 29, cap_days: 35 },
  ]

  Policy { tiers, carryover_months: @carryover_months }
}

fn later(day: Date, days: Int) -> Date { day.plus_days(days) else panic("a career is short") }

pub fn Career.hired(self) -> Date { later(date("2023-11-01"), @hired_after) }

pub fn Career.as_of(self) -> Date {
  later(@hired(), @steps.sum(step => step.0.days) + @last_gap.days)
}

pub fn Career.rows(self) -> List<Text> {
  var day = @hired(), is_on_leave = false
  var rows: List<Text> = ["{day},hired,{@week.hours}"]
  for (gap, action) in @steps {
    day = later(day, gap.days)
    match action {
      :hours(week) => rows.push("{day},hours,{week.hours}")
      :vacation(hours) => if not is_on_leave { rows.push("{day},vacation,{hours}:01") }
      :leave_or_return => {
        rows.push(if is_on_leave { "{day},returned," } else { "{day},leave," })
        is_on_leave = not is_on_leave
      }
    }
  }

  rows
}

pub fn Career.history(self) -> History { history_of(@rows().map(row => row[..])) }
