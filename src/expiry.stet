// Traces a difference in what expired to the vacation that it came from.
//
// While the balances are equal, only a vacation can leave the formulas with different amounts of a
// year's days, since the old one pays from the newest. Replays can miss that vacation, because in a
// history that stops early, the old formula's cap may take the carryover instead.
import time { YearMonth }
import ./history { Event }
import ./ledger { Totals, last_month }
import ./policy { Policy }

// Returns the first vacation that the old formula could pay from newer days than those that expire
// in `month`. The totals are those of each month since the hire.
pub fn find_vacation(
  events: [Event],
  policy: Policy,
  month: YearMonth,
  by_old: [Totals],
  by_new: [Totals],
) -> Event? {
  hired = events[0].date.year_month()
  var year = try policy.year_expiring(month)

  // An older year may have expired differently since that one ended, and left the balances equal
  // because a leave cost as much. The difference then goes back to that older year's days.
  for at, earlier in reverse hired.through(month) {
    if earlier.year <= year { break }
    if last_month(by_old[..at + 1]).expired != last_month(by_new[..at + 1]).expired {
      year = try policy.year_expiring(earlier)
    }
  }

  at_year_end = credited(try by_new.get(hired.months_until(YearMonth { year, month: 12 })))
  events.first_where(event => {
    event.change is :vacation(_)
      and event.date <= month.last_day()
      and credited(by_new[hired.months_until(event.date.year_month())]) > at_year_end
  })
}

fn credited(totals: Totals) -> Int { totals.earned - totals.lost_to_cap }
