// The terms in which the claims about a cause are stated.
part of cause

// Says that the parting is in the first month whose balances differ, counting from the month of the
// hire, and that its cause had happened by the end of that month.
pub spec fn is_first_parting(
  found: Parting?,
  events: [Event],
  as_of: Date,
  by_old: [Totals],
  by_new: [Totals],
) -> Bool {
  if events.size == 0 or by_old.size != by_new.size { return false }
  parting = found
    else return every at, totals in by_old { totals.remaining == by_new[at].remaining }
  month = parting.month.year_month()
  agreed = events[0].date.year_month().months_until(month)
  0 <= agreed < by_old.size
    and (every at in 0..agreed { by_old[at].remaining == by_new[at].remaining })
    and by_old[agreed].remaining != by_new[agreed].remaining
    and are_figures_of(parting.month.figures.by_old, by_old, agreed)
    and are_figures_of(parting.month.figures.by_new, by_new, agreed)
    and parting.month.last == (if month == as_of.year_month() { as_of } else { month.last_day() })
    and events.has(parting.cause)
    and parting.cause.date <= parting.month.last
}

// Says that the cause is new hours or an anniversary on the first day of a leave whose cost may be
// what parted the balances. It can't be if the leave began on a 1st, which both formulas treat
// alike. Nor, but for a minute of rounding, if the leave's first month closed on equal balances, or
// on a new one that's higher and lost less to the cap.
pub spec fn blames_a_change_for_leave(parting: Parting, events: [Event]) -> Bool {
  Event { date, change } = parting.cause
  Both { by_old, by_new } = parting.month.figures
  has_gained = by_new.remaining > by_old.remaining and by_new.lost_to_cap < by_old.lost_to_cap
  change is :hours(_) | :anniversary(_)
    and (any event in events { event.date == date and event.change is :leave })
    and date.day != 1
    and (differs_by_rounding(parting.month)
      or (date.year_month() == parting.month.year_month() and not has_gained))
}

// Says that the cause isn't a vacation, though only what expired differs in that month.
pub spec fn blames_a_change_for_expiry(parting: Parting) -> Bool {
  Both { by_old, by_new } = parting.month.figures
  by_old.earned == by_new.earned
    and by_old.lost_to_cap == by_new.lost_to_cap
    and by_old.expired != by_new.expired
    and parting.cause.change is not :vacation(_)
}

// Says that the cause may be named in place of the event that the replays found.
spec fn stands_in_for(found: Event, parting: Parting) -> Bool {
  if blames_a_change_for_expiry(Parting { ..parting, cause: found }) {
    return parting.cause.change is :vacation(_)
  }

  found.change is :hours(_) | :anniversary(_)
    and parting.cause == Event { date: found.date, change: :leave }
    and found.date > parting.month.year_month().first_day()
}
