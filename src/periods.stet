// Cuts a timeline into periods, each with one set of terms.
import time { Date, DayNumber }
import ./events { Change, Event, is_timeline }
import ./policy { Policy, Tier, WeeklyMinutes }

pub data Terms { weekly: WeeklyMinutes, tier: Tier, is_on_leave: Bool }

// Both `first` and `last` are in the period.
pub data Period { first: DayNumber, last: DayNumber, terms: Terms } where first <= last

pub fn Period.days(self) -> Size { @last - @first + 1 }

pub fn Terms.before_hire(policy: Policy) -> Terms {
  Terms { weekly: 0, tier: policy.tier_after(0), is_on_leave: false }
}

pub fn Terms.after(self, change: Change, policy: Policy) -> Terms {
  match change {
    :hired(weekly) | :hours(weekly) => Terms { ..self, weekly }
    :anniversary(years) => Terms { ..self, tier: policy.tier_after(years) }
    :leave => Terms { ..self, is_on_leave: true }
    :returned => Terms { ..self, is_on_leave: false }
    :vacation(_) => self
  }
}

// Says that each period begins on the day after the one before it ends.
pub spec fn are_unbroken(periods: [Period]) -> Bool {
  periods.size > 0 and every at in 1..periods.size { periods[at].first == periods[at - 1].last + 1 }
}

// Says that these are the terms on a day: each is what the latest event of its kind made it.
pub spec fn are_terms_on(terms: Terms, day: Int, events: [Event], policy: Policy) -> Bool {
  terms.weekly == week_on(day, events)
    and terms.is_on_leave == is_on_leave_on(day, events)
    and terms.tier == policy.tier_after(years_served_on(day, events))
}

spec fn week_on(day: Int, events: [Event]) -> Int {
  last = events.last() else return 0
  if time.epoch_day(last.date) <= day and last.change is :hired(weekly) | :hours(weekly) {
    return weekly
  }

  week_on(day, events[..events.size - 1])
}

spec fn is_on_leave_on(day: Int, events: [Event]) -> Bool {
  last = events.last() else return false
  if time.epoch_day(last.date) <= day and last.change is :leave | :returned {
    return last.change is :leave
  }

  is_on_leave_on(day, events[..events.size - 1])
}

spec fn years_served_on(day: Int, events: [Event]) -> Size {
  last = events.last() else return 0
  if time.epoch_day(last.date) <= day and last.change is :anniversary(years) { return years }
  years_served_on(day, events[..events.size - 1])
}

pub fn cut(events: [Event], policy: Policy, as_of: Date) -> List<Period> {
  proved require is_timeline(events, as_of)

  // Each day from the hire to `as_of` is in exactly one period, and no other day is in any.
  claim are_unbroken(result)
  claim result[0].first == events[0].date.day_number()
  claim result[result.size - 1].last == as_of.day_number()

  // A period has the terms of each of its days, and ends only where they change.
  claim every period in result {
    every day in period.first..=period.last { are_terms_on(period.terms, day, events, policy) }
  }

  claim every at in 1..result.size { result[at].terms != result[at - 1].terms }

  var periods = List<Period>()
  var terms = Terms.before_hire(policy)
  for at, event in events {
    spec next_day = if at < events.size {
      time.epoch_day(events[at].date)
    } else {
      time.epoch_day(as_of) + 1
    }

    invariant if periods.size == 0 {
      next_day == time.epoch_day(events[0].date)
    } else {
      are_unbroken(periods)
        and periods[0].first == time.epoch_day(events[0].date)
        and periods[periods.size - 1].last == next_day - 1
    }

    invariant every day: DayNumber {
      if at == 0 or day >= time.epoch_day(events[at - 1].date) {
        are_terms_on(terms, day, events[..at], policy)
      }
    }

    terms = terms.after(event.change, policy)
    first = event.date.day_number()
    last = if events.get(at + 1) is some(next) {
      next.date.day_number() - 1
    } else {
      as_of.day_number()
    }

    if last < first { continue }  // The same day has another event.

    prove every day in first..=last { are_terms_on(terms, day, events, policy) } by {
      later_events_are_ignored(day, events, at + 1)
    }

    if edit periods.last() is some(previous) and previous.terms == terms {
      previous.last = last
    } else {
      periods.push(Period { first, last, terms })
    }
  }

  periods
}

proof fn later_events_are_ignored(day: Int, events: [Event], count: Int) {
  require 0 <= count <= events.size
  require every at in count..events.size { time.epoch_day(events[at].date) > day }

  claim week_on(day, events) == week_on(day, events[..count])
  claim is_on_leave_on(day, events) == is_on_leave_on(day, events[..count])
  claim years_served_on(day, events) == years_served_on(day, events[..count])
}
