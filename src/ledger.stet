// One employee's vacation account, in whole minutes.
import time
import ./policy { workdays_per_week }

// The least number that every length of month divides.
const common_month_length = 377_580

// Earnings are counted in parts of a minute, so that nothing is ever rounded away.
pub const parts_per_minute = workdays_per_week * 12 * common_month_length

pub type Minutes = Int where it >= 0

// What's left of the minutes that were earned in one calendar year.
pub data Lot { year: time.Year, minutes: Minutes }

// Running totals since the hire. `remaining` is below zero while an advance is owed.
pub data Totals { earned: Int, taken: Int, expired: Int, lost_to_cap: Int, remaining: Int }

pub spec fn adds_up(totals: Totals) -> Bool {
  totals.earned == totals.taken + totals.expired + totals.lost_to_cap + totals.remaining
}

pub type Ledger {
  pub readonly carried: List<Lot> = [],
  pub readonly this_year: Int = 0,    // This is below zero while an advance is owed.
  pub readonly spare_parts: Int = 0,  // Earnings that don't make a whole minute yet.
  pub readonly earned: Minutes = 0,
  pub readonly taken: Minutes = 0,
  pub readonly expired: Minutes = 0,
  pub readonly lost_to_cap: Minutes = 0,
}
  claim @earned == @taken + @expired + @lost_to_cap + @this_year + @carried.sum(lot => lot.minutes)
  claim 0 <= @spare_parts < parts_per_minute
  claim @this_year >= 0 or every lot in @carried { lot.minutes == 0 }
  claim every at, lot in @carried {
    every older in 0..at { @carried[older].year < lot.year }
  }

pub spec fn Ledger.balance(self) -> Int { @this_year + @carried.sum(lot => lot.minutes) }

// What's left of the minutes that were carried over from this year or an earlier one.
pub spec fn Ledger.left_from(self, year: Int) -> Int {
  @carried.sum(lot => if lot.year <= year { lot.minutes } else { 0 })
}

pub fn Ledger.new() -> Ledger { Ledger {} }

pub fn Ledger.remaining(self) -> Int { @this_year + @carried.sum(lot => lot.minutes) }

pub fn Ledger.totals(self) -> Totals {
  claim adds_up(result) and result.remaining == @balance()

  Totals {
    earned: @earned,
    taken: @taken,
    expired: @expired,
    lost_to_cap: @lost_to_cap,
    remaining: @remaining(),
  }
}

// Credits earnings, apart from those that would take the balance over the cap.
pub fn Ledger.earn(edit self, parts: Int, cap: Minutes) {
  require parts >= 0

  // Nothing is rounded away.
  claim @earned * parts_per_minute + @spare_parts
    == old @earned * parts_per_minute + old @spare_parts + parts

  // The cap never takes what's already there, and it only takes anything from a full balance.
  claim (old self).balance() <= @balance() <= max(cap, (old self).balance())
  claim @lost_to_cap == old @lost_to_cap or @balance() >= cap
  claim @carried == old @carried and @taken == old @taken and @expired == old @expired

  room = max(cap - @remaining(), 0)
  minutes = (@spare_parts + parts) / parts_per_minute
  kept = min(minutes, room)
  @spare_parts = (@spare_parts + parts) % parts_per_minute
  @earned += minutes
  @this_year += kept
  @lost_to_cap += minutes - kept
}

// Pays for vacation from the oldest minutes. Whatever the balance doesn't cover is an advance.
pub fn Ledger.spend(edit self, minutes: Minutes) {
  claim @taken == old @taken + minutes and @balance() == (old self).balance() - minutes
  claim @carried.size == (old @carried).size
  claim every at, lot in @carried {
    lot.year == (old @carried)[at].year and lot.minutes <= (old @carried)[at].minutes
  }

  // Nothing is spent while something older is left.
  claim every at, lot in @carried {
    if lot.minutes != (old @carried)[at].minutes {
      every older in 0..at { @carried[older].minutes == 0 }
    }
  }

  claim if @this_year != old @this_year {
    every lot in @carried { lot.minutes == 0 }
  }

  claim every year: Int {
    @left_from(year) == max((old self).left_from(year) - minutes, 0)
  }

  var unpaid = minutes
  for edit lot in @carried {
    part = min(unpaid, lot.minutes)
    lot.minutes -= part
    unpaid -= part
  }

  @this_year -= unpaid
  @taken += minutes
}

// Turns this year's minutes into carryover. An advance stays owed.
pub fn Ledger.close_year(edit self, year: time.Year) {
  proved require every lot in @carried { lot.year < year }

  claim @earned == old @earned and @taken == old @taken and @expired == old @expired
  claim @lost_to_cap == old @lost_to_cap and @balance() == (old self).balance()
  claim @left_from(year) == max(@balance(), 0)
  claim every earlier in 0..year { @left_from(earlier) == (old self).left_from(earlier) }

  if @this_year > 0 {
    @carried.push(Lot { year, minutes: @this_year })
    @this_year = 0
  }
}

// Writes off what's left of one year's carryover.
pub fn Ledger.expire(edit self, year: Int) {
  claim @carried == (old @carried).filter(lot => lot.year != year) and @this_year == old @this_year
  claim @expired - old @expired == (old self).balance() - @balance()

  // If no older year is left, that's all that goes, and later years keep what they had.
  claim if every lot in old @carried { lot.year >= year } {
    @expired - old @expired == (old self).left_from(year) and every other: Int {
      @left_from(other) == max((old self).left_from(other) - (old self).left_from(year), 0)
    }
  }

  @expired += @carried.sum(lot => if lot.year == year { lot.minutes } else { 0 })
  @carried.retain(lot => lot.year != year)
}
