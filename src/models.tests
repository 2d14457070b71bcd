// Slow models of both formulas, written from the rules in README.md. They share no code with the
// program, and each formula gives its running totals at the end of every month.
import time { Date }
import ./careers { Career }
import ./events { Event }
import ./explanation { Explanation, Line, Reason }
import ./ledger { Totals }
import ./periods { Terms }
import ./policy { Policy, WeeklyMinutes }

// This has no periods, lots or anniversaries: it counts days of service, and queues every single
// minute with the day after which it expires.
pub fn new_formula(career: Career) -> List<Totals> {
  events = career.history().events
  policy = career.policy
  hired = career.hired()
  var minutes = Deque<Date>(), months = List<Totals>()
  var weekly = 0, is_on_leave = false, days_served = 0, years = 0
  var exact = 0, earned = 0, taken = 0, expired = 0, lost_to_cap = 0, owed = 0
  for today in hired.through(career.as_of) {
    for event in events.filter(event => event.date == today) {
      match event.change {
        :hired(week) | :hours(week) => weekly = week
        :leave => is_on_leave = true
        :returned => is_on_leave = false
        :anniversary(_) => {}
        :vacation(length) => for _ in 0..length {
          taken += 1
          if minutes.pop_front() is none { owed += 1 }
        }
      }
    }

    next_year = hired.year + years + 1
    due = Date.of(next_year, hired.month, hired.day) else Date { year: next_year, month: 3, day: 1 }
    if days_served == time.days_between(hired, due) { years += 1 }
    tier = policy.tiers.filter(tier => tier.from_years <= years).reversed()[0]

    month_end = today.year_month().last_day()
    if not is_on_leave {
      days_served += 1
      exact += weekly * tier.days_per_year * (28 * 29 * 30 * 31) / month_end.day
    }

    december = time.YearMonth { year: today.year, month: 12 }
    expiry = december.plus_months(policy.carryover_months) else panic("a career is short")
    while earned < exact / (28 * 29 * 30 * 31) / 12 / 5 {
      earned += 1
      if owed > 0 {
        owed -= 1
      } else if (minutes.size + 1) * 5 > weekly * tier.cap_days {
        lost_to_cap += 1
      } else {
        minutes.push_back(expiry.last_day())
      }
    }

    while minutes.first() == today {
      _ = minutes.pop_front()
      expired += 1
    }

    if today == month_end or today == career.as_of {
      months.push(Totals { earned, taken, expired, lost_to_cap, remaining: minutes.size - owed })
    }
  }

  months
}

// Walks through the career, and counts the days that aren't on unpaid leave. A year is complete
// once they number as many as the days from the hire to its anniversary on the calendar.
pub fn anniversaries(career: Career) -> List<Date> {
  events = career.history().events
  hired = career.hired()
  var found = List<Date>(), days_served = 0
  for today in hired.through(career.as_of) {
    year = hired.year + found.size + 1
    due = Date.of(year, hired.month, hired.day) else Date { year, month: 3, day: 1 }
    if days_served == time.days_between(hired, due) { found.push(today) }

    leaves = events.count(event => event.date <= today and event.change is :leave)
    returns = events.count(event => event.date <= today and event.change is :returned)
    if leaves == returns { days_served += 1 }
  }

  found
}

// This stacks up every single minute with the year in which it was earned, the newest on top.
pub fn old_formula(career: Career) -> List<Totals> {
  events = career.history().events
  policy = career.policy
  service = anniversaries(career)
  var minutes = List<Int>(), months = List<Totals>()
  var exact = 0, earned = 0, taken = 0, expired = 0, lost_to_cap = 0, owed = 0
  for month in career.hired().year_month().through(career.as_of.year_month()) {
    days = career.hired().through(career.as_of).filter(day => day.year_month() == month)

    // The whole month has the terms of its first day.
    var weekly = 0, is_on_leave = false
    for event in events.filter(event => event.date <= days[0]) {
      if event.change is :hired(week) | :hours(week) { weekly = week }
      if event.change is :leave | :returned { is_on_leave = event.change is :leave }
    }

    years = service.count(day => day <= days[0])
    tier = policy.tiers.filter(tier => tier.from_years <= years).reversed()[0]
    if not is_on_leave {
      exact += days.size * weekly * tier.days_per_year * (28 * 29 * 30 * 31) / month.last_day().day
    }

    while earned < exact / (28 * 29 * 30 * 31) / 12 / 5 {
      earned += 1
      if owed > 0 { owed -= 1 } else { minutes.push(month.year) }
    }

    for event in events.filter(event => days.has(event.date)) {
      :vacation(length) = event.change else continue
      for _ in 0..length {
        taken += 1
        if minutes.pop() is none { owed += 1 }
      }
    }

    while minutes.size * 5 > weekly * tier.cap_days {
      _ = minutes.pop()
      lost_to_cap += 1
    }

    if days.has(month.last_day()) {
      held = minutes.size
      minutes.retain(
        year => (year + 1) * 12 + policy.carryover_months != month.year * 12 + month.month
      )
      expired += held - minutes.size
    }

    months.push(Totals { earned, taken, expired, lost_to_cap, remaining: minutes.size - owed })
  }

  months
}

// Explains the difference between the two models above. It finds each day's terms from the rows,
// and takes a run of days with the same terms for a period.
pub fn explained(career: Career) -> Explanation {
  by_old = old_formula(career)
  by_new = new_formula(career)
  events = career.history().events
  service = anniversaries(career)
  policy = career.policy
  every_day = career.hired().through(career.as_of)
  var agreed_on: Date? = none, lines = List<Line>(), listed = 0, in_all = 0
  for at, month in career.hired().year_month().through(career.as_of.year_month()) {
    days = every_day.filter(day => day.year_month() == month)
    (first, last) = (days[0], days[days.size - 1])
    opening = terms_on(first, events, service, policy)
    for run in days.chunks_by(day => terms_on(day, events, service, policy)) {
      line = earning_line(run, terms_on(run[0], events, service, policy), opening)
      lines.push(line)
      listed += line.by_new - line.by_old
    }

    capped = Line {
      first,
      last,
      reason: :lost_to_cap,
      by_old: rise(by_old, at, totals => totals.lost_to_cap),
      by_new: rise(by_new, at, totals => totals.lost_to_cap),
    }

    expired = Line {
      first: last,
      last,
      reason: :expired((month.year * 12 + month.month - policy.carryover_months) / 12 - 1),
      by_old: rise(by_old, at, totals => totals.expired),
      by_new: rise(by_new, at, totals => totals.expired),
    }

    for line in [capped, expired] {
      lines.push(line)
      listed += line.by_old - line.by_new
    }

    in_all = by_new[at].remaining - by_old[at].remaining
    if in_all == 0 {
      agreed_on = last
      lines.clear()
      listed = 0
    }
  }

  lines.retain(line => line.by_old != line.by_new)
  Explanation { agreed_on, lines: uncanceled(lines), rounding: in_all - listed, in_all }
}

// Writes the table out line by line, and searches back through it for a line to strike out.
pub fn uncanceled(lines: [Line]) -> List<Line> {
  var written = List<Line>()
  for line in lines {
    (name, change) = name_and_change(line)
    if written.find_last_where(above => name_and_change(above) == (name, -change)) is some(at) {
      _ = written.remove(at)
    } else {
      written.push(line)
    }
  }

  written
}

fn name_and_change(line: Line) -> (Text, Int) {
  match line.reason {
    :on_leave | :after_leave => ("leave", line.by_new - line.by_old)
    :new_hours | :new_hours_and_seniority => ("hours", line.by_new - line.by_old)
    :new_seniority => ("seniority", line.by_new - line.by_old)
    :lost_to_cap => ("cap", line.by_old - line.by_new)
    :expired(_) => ("expiry", line.by_old - line.by_new)
  }
}

fn terms_on(day: Date, events: [Event], service: [Date], policy: Policy) -> Terms {
  var weekly: WeeklyMinutes = 0, is_on_leave = false
  for event in events.filter(event => event.date <= day) {
    if event.change is :hired(week) | :hours(week) { weekly = week }
    if event.change is :leave | :returned { is_on_leave = event.change is :leave }
  }

  years = service.count(anniversary => anniversary <= day)
  tier = policy.tiers.filter(tier => tier.from_years <= years).reversed()[0]
  Terms { weekly, tier, is_on_leave }
}

fn earning_line(days: [Date], terms: Terms, opening: Terms) -> Line {
  reason: Reason = if terms.is_on_leave {
    :on_leave
  } else if opening.is_on_leave {
    :after_leave
  } else if terms.tier.days_per_year == opening.tier.days_per_year {
    :new_hours
  } else if terms.weekly == opening.weekly {
    :new_seniority
  } else {
    :new_hours_and_seniority
  }

  (first, last) = (days[0], days[days.size - 1])
  Line { first, last, reason, by_old: rounded(days, opening), by_new: rounded(days, terms) }
}

fn rounded(days: [Date], terms: Terms) -> Int {
  if terms.is_on_leave { return 0 }
  exact = days.size * terms.weekly * terms.tier.days_per_year
  divisor = 5 * 12 * days[0].year_month().last_day().day
  exact / divisor + Int(exact % divisor * 2 >= divisor)
}

fn rise(months: [Totals], at: Int, figure: fn(Totals) -> Int) -> Int {
  figure(months[at]) - if at == 0 { 0 } else { figure(months[at - 1]) }
}
