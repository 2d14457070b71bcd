// Cuts a timeline into periods, each with one set of terms.
import time { Date, DayNumber }
import ./history { Change, Event }
import ./policy { Policy, Tier, WeeklyMinutes }

pub data Terms { weekly: WeeklyMinutes, tier: Tier, is_on_leave: Bool }

// Both `first` and `last` are in the period.
pub data Period { first: DayNumber, last: DayNumber, terms: Terms } where first <= last

pub fn Period.days(self) -> Size { @last - @first + 1 }

fn Terms.after(self, change: Change, policy: Policy) -> Terms {
  match change {
    :hired(weekly) | :hours(weekly) => Terms { ..self, weekly }
    :anniversary(years) => Terms { ..self, tier: policy.tier_after(years) }
    :leave => Terms { ..self, is_on_leave: true }
    :returned => Terms { ..self, is_on_leave: false }
    :vacation(_) => self
  }
}

// Covers every day from the hire to `as_of`. A new period starts wherever the hours, the seniority
// tier or unpaid leave change, and nowhere else.
pub fn cut(events: [Event], policy: Policy, as_of: Date) -> List<Period> {
  var periods = List<Period>()
  var terms = Terms { weekly: 0, tier: policy.tier_after(0), is_on_leave: false }
  for at, event in events {
    terms = terms.after(event.change, policy)
    first = event.date.day_number()
    last = if events.get(at + 1) is some(next) {
      next.date.day_number() - 1
    } else {
      as_of.day_number()
    }

    if last < first { continue }  // The same day has another event.

    if edit periods.last() is some(previous) and previous.terms == terms {
      previous.last = last
    } else {
      periods.push(Period { first, last, terms })
    }
  }

  periods
}
