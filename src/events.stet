// The things that happen in an employment, from which both formulas work.
import time { Date }
import ./policy { WeeklyMinutes }

// One row may hold a whole vacation, but not more hours than a year has.
pub type VacationMinutes = Int where 1 <= it <= 366 * 24 * 60

// A change takes effect at the start of its day.
pub type Change =
  | hired(WeeklyMinutes)
  | anniversary(Size)  // This many years of service are complete. Only the old module says so.
  | returned
  | hours(WeeklyMinutes)
  | leave
  | vacation(VacationMinutes)

pub data Event { date: Date, change: Change }

pub fn Event.minutes_taken(self) -> Size {
  if @change is :vacation(minutes) { minutes } else { 0 }
}

// Says that the events are in date order, and that the first is the only hire.
pub spec fn is_career(events: [Event]) -> Bool {
  events.size > 0 and every at, event in events {
    (event.change is :hired(_)) == (at == 0)
      and every earlier in 0..at { events[earlier].date <= event.date }
  }
}

// Says that the events are a career that has nothing after `as_of`.
pub spec fn is_timeline(events: [Event], as_of: Date) -> Bool {
  is_career(events) and every event in events { event.date <= as_of }
}
