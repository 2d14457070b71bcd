// Runs both formulas on one history, and gathers what a statement says about them.
import time { Date }
import ./accrual
import ./cause { Parting, blames_a_change_for_expiry, blames_a_change_for_leave, is_first_parting }
import ./events { Event, is_timeline }
import ./explanation { Explanation }
import ./history { History }
import ./ledger { Lot, Totals, adds_up }
import ./monthly { Both }
import ./old
import ./periods { Period }
import ./policy { Policy }

pub data Comparison {
  employee: Text,
  periods: List<Period>,
  totals: Both<Totals>,
  carried: List<Lot>,
  parting: Parting?,
  explanation: Explanation?,  // There's one if it was asked for.
}

// The employee has to have been hired by `as_of`.
pub fn compare(history: History, policy: Policy, as_of: Date, explain: Bool = false) -> Comparison {
  claim if succeeds { adds_up(result.totals.by_new) }
  claim if succeeds and result.parting is none {
    result.totals.by_old.remaining == result.totals.by_new.remaining
  }

  claim if succeeds { is_explained_if_asked(result, explain) }

  // Both formulas run on this employee's whole timeline, and what's reported is what they gave.
  claim before old.timeline(given, day) { given == history and day == as_of }
  claim if succeeds {
    result.employee == history.employee and any old.timeline(_, _) returned events {
      any compare_timeline(_, timeline, rules, day, _) returned compared {
        timeline == events and rules == policy and day == as_of and compared == result
      }
    }
  }

  compare_timeline(history.employee, old.timeline(history, as_of), policy, as_of, explain)
}

fn compare_timeline(
  employee: Str,
  events: [Event],
  policy: Policy,
  as_of: Date,
  explain: Bool,
) -> Comparison {
  proved require is_timeline(events, as_of)

  claim if succeeds {
    result.employee == employee and adds_up(result.totals.by_new)
  }

  claim if succeeds and result.parting is none {
    result.totals.by_old.remaining == result.totals.by_new.remaining
  }

  claim if succeeds { is_explained_if_asked(result, explain) }

  claim if succeeds and result.parting is some(parting) {
    not blames_a_change_for_leave(parting, events) and not blames_a_change_for_expiry(parting)
  }

  claim if succeeds { result.periods == periods.cut(events, policy, as_of) }
  claim if succeeds and accrual.accrue(result.periods, events, policy) returns accrued {
    accrued.months.last() == result.totals.by_new
      and accrued.ledger.carried == result.carried
      and any old.monthly_totals(timeline, rules, day) returned old_months {
        timeline == events
          and rules == policy
          and day == as_of
          and old_months.last() == result.totals.by_old
          and is_first_parting(result.parting, events, as_of, old_months, accrued.months)
      }
  }

  cut = periods.cut(events, policy, as_of)
  accrued = accrual.accrue(cut, events, policy)
  running = Both { by_old: old.monthly_totals(events, policy, as_of), by_new: accrued.months }
  months = monthly.all(running, events[0].date, as_of)
  Comparison {
    employee,
    periods: cut,
    totals: Both {
      by_old: running.by_old[months.size - 1],
      by_new: running.by_new[months.size - 1],
    },
    carried: accrued.ledger.carried,
    parting: cause.find_parting(events, policy, months),
    explanation: if explain { explanation.explain(cut, policy, months) } else { none },
  }
}

spec fn is_explained_if_asked(compared: Comparison, is_asked: Bool) -> Bool {
  explained = compared.explanation else return not is_asked
  difference = compared.totals.by_new.remaining - compared.totals.by_old.remaining
  is_asked and explained.accounts_for(difference, compared.periods.size)
}
