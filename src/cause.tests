// The tests follow the order of the rules in cause.stet. A rule's examples come before its drawn
// tests.
import time { YearMonth }
import ./careers { Career, Draw }
import ./comparison { compare }
import ./measures {
  carries_a_fraction, differing_figures, exact_lead, forfeits_nothing, gaps,
  gaps_apart_from_the_cap, is_a_minute_of_earnings, lost_by_old, shares_per_minute,
}
import ./old { Old }
import ./policy { Tier }
import ./samples { date, hire, history_of, on, sample_policy }
import ./trials { Trial }

type Few = Int where 1 <= it <= 9
type FewTimes = List<Few> where it.size <= 4

data Setting { policy: Policy = sample_policy(), as_of: Text = "2026-12-31" }

// On these terms, someone who has `hire` and takes no vacation is at the cap from April 2024.
const at_the_cap = Setting {
  policy: Policy { ..sample_policy(), carryover_months: 24 },
  as_of: "2024-06-30",
}

// On these, someone who has `odd_hire` earns 937.5 minutes a month, and is at the cap from March
// 2024.
const with_half_minutes = Setting {
  policy: Policy {
    tiers: [Tier { from_years: 0, days_per_year: 25, cap_days: 30 }],
    carryover_months: 36,
  },
  as_of: "2025-06-30",
}

const odd_hire = "2023-01-01,hired,37:30"

fn parting(rows: [Str], setting: Setting = Setting {}) -> Parting? {
  compare(history_of(rows), setting.policy, date(setting.as_of)).parting
}

fn month_and_cause(rows: [Str], setting: Setting = Setting {}) -> (Text, Event)? {
  parting(rows, setting).map(found => ("{found.month.year_month()}", found.cause))
}

fn cause_of(rows: [Str], setting: Setting = Setting {}) -> Event? { parting(rows, setting)?.cause }

// With `at_the_cap`, the balance is 230 hours on 1 June, so the old formula ends that month at 240.
fn cause_near_the_cap(hours: Str, back_on: Str) -> Event? {
  leave = ["2024-06-03,hours,{hours}", "2024-06-03,leave,", "{back_on},returned,"]
  cause_of([hire, "2024-05-01,vacation,26"][..] + leave.map(row => row[..]), at_the_cap)
}

fn any_career(drawn: Draw, seed: u64) -> Career {
  each(
    drawn.career(),
    careers.busy(seed),
    careers.near_the_cap(seed),
    careers.leaving_on_a_change(seed),
    careers.changing_before_expiry(seed),
  )
}

fn last_day_of(month: YearMonth, career: Career) -> Date {
  if month == career.as_of.year_month() { career.as_of } else { month.last_day() }
}

// If the cause is a leave, this puts it ahead of its day's changes, so that the events before it
// only have terms that were worked.
fn timeline_around(cause: Event, career: Career, day: Date) -> List<Event> {
  old.timeline(career.history(), day)
    .sorted_by(event => (event.date, not (event == cause and cause.change is :leave)))
}

// Judges the cause by what would have become of the balances, as an employee would.
fn check_cause(career: Career, policy: Policy) {
  found = compare(career.history(), policy, career.as_of).parting else return
  if is_a_minute_of_earnings(found.month.figures) { return }  // Rule 1's tests cover these.

  day = last_day_of(found.month.year_month(), career)
  trial = Trial(found, timeline_around(found.cause, career, day), policy, day)
  expect trial.keeps_the_balances_apart()
  expect trial.changed_the_balances() or trial.cost_what_the_cap_would_have_taken()
  expect not trial.came_after_the_balances_parted()
}

// The month of the parting.

test "changes on the first of a month don't part the balances" {
  expect month_and_cause([
    hire,
    "2023-03-01,hours,30",
    "2023-05-01,leave,",
    "2023-06-01,returned,",
    "2023-08-09,vacation,40",
  ]) is none
}

test "the last month is compared as far as the given day" {
  rows = [hire, "2023-06-16,hours,20"]
  expect month_and_cause(rows, Setting { as_of: "2023-06-15" }) is none
  expect month_and_cause(rows, Setting { as_of: "2023-06-16" })
    == ("2023-06", on("2023-06-16", :hours(1200)))
}

test "the month is the first at whose end a run would show two balances" (drawn: Draw) {
  career = drawn.career()
  history = career.history()
  expected = career.hired().year_month().through(career.as_of.year_month()).first_where(month => {
    day = if month.last_day() < career.as_of { month.last_day() } else { career.as_of }
    totals = compare(history, career.policy, day).totals
    totals.by_old.remaining != totals.by_new.remaining
  })

  expect compare(history, career.policy, career.as_of).parting?.month.year_month() == expected
}

// Rule 1: a minute of earnings.

test "a minute that comes from rounding is traced to the change that left a part of it" {
  leave = [odd_hire, "2024-07-10,leave,", "2024-07-12,returned,"]
  expect cause_of(leave, with_half_minutes) is none
  expect cause_of(leave[..] + ["2024-10-01,vacation,75"], with_half_minutes)
    == on("2024-07-10", :leave)

  // This leave costs exactly 125 minutes, so nothing is left of it.
  whole = ["2024-06-10,leave,", "2024-06-14,returned,"]
  expect cause_of(whole[..] + leave + ["2024-10-01,vacation,75"], with_half_minutes)
    == on("2024-07-10", :leave)
}

test "a part of a minute that a leave left isn't traced to new hours on its first day" {
  rows = [
    odd_hire,
    "2024-07-10,hours,40",
    "2024-07-10,leave,",
    "2024-07-12,returned,",
    "2024-07-12,hours,37:30",
  ]
  expect cause_of(rows[..] + ["2024-10-01,vacation,75"], with_half_minutes)
    == on("2024-07-10", :leave)
}

test "a leave that costs less than a minute is named, and not its end" {
  expect cause_of(["2023-01-01,hired,0:07", "2023-02-10,leave,", "2023-02-11,returned,"])
    == on("2023-02-10", :leave)
}

test "of two leaves that would each cost the same minute, the first is named" {
  rows = ["2023-01-01,hired,0:05", "2023-06-02,leave,", "2023-06-16,returned,", "2023-06-30,leave,"]
  expect month_and_cause(rows) == ("2023-06", on("2023-06-02", :leave))
}

test "a minute that comes from rounding doesn't hide the cause of a larger difference" {
  rows = [
    odd_hire,
    "2024-07-10,leave,",
    "2024-07-12,returned,",
    "2024-10-01,vacation,75",
    "2024-10-16,hours,30",
  ]
  expect cause_of(rows, with_half_minutes) == on("2024-10-16", :hours(1800))

  // A minute that's lost in the same month is still the first difference.
  expect month_and_cause([hire, "2023-06-10,hours,39:59", "2023-06-20,hours,20"])
    == ("2023-06", on("2023-06-10", :hours(2399)))
}

test "where only the earnings differ, the event that's named is one that accounts for it" (
  drawn: Draw,
  seed: u64,
) {
  career = any_career(drawn, seed)
  policy = career.policy
  found = compare(career.history(), policy, career.as_of).parting else return
  Both { by_old, by_new } = found.month.figures
  if by_old.expired + by_old.lost_to_cap != by_new.expired + by_new.lost_to_cap { return }

  // Earlier months can only leave a part of a minute behind.
  if (by_new.earned - by_old.earned).abs() > 1 {
    expect found.cause.date.year_month() == found.month.year_month()
    return
  }

  // No such part was left before the cause, and one has been at the end of each month since.
  events = timeline_around(found.cause, career, career.as_of)
  first = events.find(found.cause) else panic("it's one of the events")
  month = found.cause.date.year_month()
  day = last_day_of(month, career)
  without_it = exact_lead(events[..first], policy, day)
  expect without_it % shares_per_minute == 0
  expect exact_lead(events[..first + 1], policy, day) != without_it
  for later in month.through(found.month.year_month())
      .filter(each => each != found.month.year_month()) {
    expect exact_lead(events, policy, later.last_day()) % shares_per_minute != 0
  }
}

// Rule 2: replays.

test "a change of hours is named, and not the harmless events around it" {
  rows = [
    hire,
    "2023-06-05,vacation,8",
    "2023-06-16,hours,20",
    "2023-06-20,vacation,4",
    "2023-06-25,hours,20",
  ]
  expect month_and_cause(rows) == ("2023-06", on("2023-06-16", :hours(1200)))

  figures = parting(rows, Setting { as_of: "2023-12-31" })?.month.figures else panic("they part")
  expect figures.by_old
    == Figures { earned: 960, taken: 720, expired: 0, lost_to_cap: 0, remaining: 5040 }
  expect figures.by_new == Figures { ..figures.by_old, earned: 720, remaining: 4800 }
}

test "of a leave's start and end, the first to fall inside a month is named" {
  expect month_and_cause([hire, "2023-06-10,leave,", "2023-06-20,returned,"])
    == ("2023-06", on("2023-06-10", :leave))
  expect month_and_cause([hire, "2023-06-01,leave,", "2023-07-20,returned,"])
    == ("2023-07", on("2023-07-20", :returned))
}

test "an anniversary is named only if it starts a tier" {
  expect month_and_cause(["2023-01-16,hired,40"]) == ("2025-01", on("2025-01-16", :anniversary(2)))
}

test "a cap that the old formula applied to earlier earnings is traced to the cut in hours" {
  expect month_and_cause([hire, "2023-12-01,hours,20"])
    == ("2023-12", on("2023-12-01", :hours(1200)))
}

test "a cut in hours isn't named if vacation used up what the old cap would have taken" {
  rows = [hire, "2023-05-01,hours,0", "2023-05-16,hours,20", "2023-05-23,vacation,70"]
  expect month_and_cause(rows) == ("2023-05", on("2023-05-16", :hours(1200)))
}

test "a change that only cost what the cap would have taken isn't named" {
  leave = [hire, "2024-06-10,leave,", "2024-06-12,returned,"]
  expect cause_of(leave, at_the_cap) is none
  expect cause_of(leave[..] + ["2024-06-20,vacation,8"], at_the_cap)
    == on("2024-06-20", :vacation(480))

  week_off = [hire, "2024-06-17,hours,0", "2024-06-24,hours,48"]
  expect cause_of(week_off, at_the_cap) == on("2024-06-24", :hours(2880))
}

test "a leave is named if a vacation only kept the cap from hiding what it cost" {
  rows = [hire, "2024-05-01,vacation,26", "2024-06-03,leave,", "2024-06-10,returned,"]
  expect cause_of(rows, at_the_cap) is none
  expect cause_of(rows[..] + ["2024-06-11,vacation,8"], at_the_cap) == on("2024-06-03", :leave)
}

test "at the cap, a vacation is named unless the balances agree again before the next" {
  first = [hire, "2024-06-03,vacation,8"]
  expect cause_of(first, at_the_cap) is none
  expect cause_of(first[..] + ["2024-06-04,vacation,8", "2024-06-05,vacation,8"], at_the_cap)
    == on("2024-06-03", :vacation(480))
  expect cause_of(first[..] + ["2024-06-24,vacation,8"], at_the_cap)
    == on("2024-06-24", :vacation(480))
}

test "a leave is named for what it cost, even if the cap would have taken that instead" {
  rows: List<Text> = [
    "2023-11-01,hired,40",
    "2024-10-31,vacation,0:01",
    "2024-11-01,hours,0:07",
    "2024-11-02,leave,",
    "2024-11-16,returned,",
    "2024-11-23,vacation,40:01",
  ]

  policy = careers.policy_with(carryover_months: 2, first_cap_days: 3)
  career = Career { rows, as_of: date("2024-11-30"), policy }
  expect compare(career.history(), career.policy, career.as_of).parting?.cause
    == on("2024-11-02", :leave)
  check_cause(career, career.policy)
}

// The old formula credits a month before it pays that month's vacation, and the new one doesn't.
test "at the cap, the first vacation that leaves the month short is named" (
  leave_days: Few,
  hours: Few,
  others: FewTimes,
) {
  var rows: List<Text> = [
    hire,
    "2024-06-02,leave,",
    "2024-06-{(2 + leave_days).zero_pad(2)},returned,",
    "2024-06-20,vacation,{8 * hours}",
  ]

  for days in others { rows.push("2024-06-{20 + days},vacation,{days}") }
  expect cause_of(rows.map(row => row[..]), at_the_cap) == on("2024-06-20", :vacation(480 * hours))
}

test "the event that's named is the one that made the balances differ" (drawn: Draw, seed: u64) {
  set_time_limit(120s)
  career = any_career(drawn, seed)
  tiers = career.policy.tiers.map(tier => Tier { ..tier, cap_days: 65_535 })
  check_cause(career, each(career.policy, Policy { tiers, carryover_months: 600 }))
}

test "a statement from the day before the cause doesn't show that difference yet" (
  drawn: Draw,
  seed: u64,
) {
  career = any_career(drawn, seed)
  found = compare(career.history(), career.policy, career.as_of).parting else return
  eve = careers.later(found.cause.date, -1)
  if eve < career.hired() { return }
  if is_a_minute_of_earnings(found.month.figures) { return }

  var already = List<Text>()
  if compare(career.history(), career.policy, eve).parting is some(earlier)
      and earlier.month.year_month() == found.month.year_month()
      and not is_a_minute_of_earnings(earlier.month.figures) {
    already = differing_figures(earlier.month.figures)
  }

  // The balances may have been apart for another reason, which was undone by the month's end.
  expect not differing_figures(found.month.figures).any(name => already.has(name))
}

// Rule 3: what expired.

test "a vacation that the old formula paid from new days is named when the carryover expires" {
  rows = [hire, "2023-08-01,vacation,8", "2024-02-05,vacation,8", "2024-03-04,vacation,8"]
  expect month_and_cause(rows) == ("2024-03", on("2024-02-05", :vacation(480)))
}

test "that vacation isn't named if a later one used up the carryover" {
  rows = [hire, "2024-02-05,vacation,8", "2024-03-10,hours,48", "2024-03-20,vacation,235"]
  expect month_and_cause(rows) == ("2024-03", on("2024-03-10", :hours(2880)))
}

// Stopped at the week of no hours, the old formula's cap would take all that was left to expire.
test "a change after the vacation isn't named for what expired" {
  rows = [
    hire,
    "2024-01-08,vacation,192",
    "2024-02-01,leave,",
    "2024-02-06,hours,0",
    "2024-02-07,hours,40",
  ]

  expect month_and_cause(rows) == ("2024-03", on("2024-01-08", :vacation(192 * 60)))
}

test "a vacation that both formulas paid from the carryover isn't named for what expired" {
  rows = [
    hire,
    "2024-01-01,hours,20",
    "2024-01-01,vacation,72",
    "2024-02-01,hours,40",
    "2024-03-01,hours,10",
    "2024-03-01,vacation,90",
  ]

  expect month_and_cause(rows[..4]) is none
  expect month_and_cause(rows) == ("2024-03", on("2024-03-01", :vacation(90 * 60)))
}

// The leave costs the 8 hours by which 2023's expiry differs, so it's 2024's that parts the
// balances.
test "a vacation is named for what expired, even if a leave hid its effect for a year" {
  rows = [
    hire,
    "2024-02-05,vacation,8",
    "2025-06-16,leave,",
    "2025-07-01,returned,",
    "2025-09-01,vacation,4",
  ]

  tier = Tier { from_years: 0, days_per_year: 24, cap_days: 120 }
  policy = Policy { tiers: [tier], carryover_months: 18 }
  found =
    parting(rows[..each(4, 5)], Setting { policy, as_of: "2026-06-30" }) else panic("they part")
  expect "{found.month.year_month()}" == "2026-06"
    and differing_figures(found.month.figures) == ["expired"]
  expect found.cause == on("2024-02-05", :vacation(480))
}

test "a vacation is named for what it left to expire, even if the cap would have taken that instead" {
  rows: List<Text> = ["2024-04-18,hired,0:07", "2025-04-18,vacation,0:01"]
  policy = careers.policy_with(carryover_months: 4, first_cap_days: 3)
  career = Career { rows, as_of: date("2025-04-30"), policy }
  expect compare(career.history(), career.policy, career.as_of).parting?.cause
    == on("2025-04-18", :vacation(1))
  check_cause(career, career.policy)
}

test "the old module is refused if only what expired differs, and no vacation could have done it" {
  Old.monthly_totals.answer_next([
    Totals { earned: 960, taken: 0, expired: 60, lost_to_cap: 0, remaining: 900 },
  ])
  expect parting([hire], Setting { as_of: "2023-01-31" }) fails old.BadAnswer.unexplained
}

test "when carryover expires, the year's first vacation is named" (
  earlier: FewTimes,
  weeks: Few,
  others: FewTimes,
) {
  first = careers.later(date("2024-01-01"), 7 * weeks)
  var rows: List<Text> = [hire, "{first},vacation,8"]
  for month in earlier { rows.push("2023-0{month}-15,vacation,8") }
  for days in others {
    rows.push("{careers.later(first, 3 * days)},vacation,{days}")
  }

  expect month_and_cause(rows.map(row => row[..]))
    == ("2024-03", Event { date: first, change: :vacation(480) })
}

test "where only what expired differs, a vacation that left it different is named" (seed: u64) {
  career = careers.changing_before_expiry(seed)
  policy = career.policy
  found = compare(career.history(), policy, career.as_of).parting else return
  if differing_figures(found.month.figures) != ["expired"] { return }
  expect found.cause.change is :vacation(_)

  // It would have differed had nothing happened after that vacation's month.
  day = last_day_of(found.month.year_month(), career)
  events = old.timeline(career.history(), found.cause.date.year_month().last_day())
  expect differing_figures(replay(events, policy, day).figures).has("expired")
}

// Rule 4: a change on a leave's first day.

test "new hours on a leave's first day are named if only their higher cap parts the balances" {
  expect cause_near_the_cap("40", "2024-06-05") is none
  expect cause_near_the_cap("48", "2024-06-05") == on("2024-06-03", :hours(2880))

  // This leave parts them by itself, though the new hours more than make up for it.
  expect cause_near_the_cap("40", "2024-06-20") == on("2024-06-03", :leave)
  expect cause_near_the_cap("80", "2024-06-20") == on("2024-06-03", :leave)

  // A lower cap only keeps the old one from hiding what the leave cost.
  expect cause_near_the_cap("20", "2024-06-05") == on("2024-06-03", :leave)
}

test "an anniversary on a leave's first day is named if only its higher cap parts the balances" {
  rows = [
    "2024-06-03,hired,40", "2026-05-01,vacation,26", "2026-06-03,leave,", "2026-06-05,returned,",
  ]
  expect cause_of(rows, Setting { ..at_the_cap, as_of: "2026-06-30" })
    == on("2026-06-03", :anniversary(2))
}

// Nobody earns anything on terms that begin with a leave, so all that they can do is set a cap.
test "a change on a leave's first day is named only for the cap that it sets" (seed: u64) {
  career = careers.leaving_on_a_change(seed)
  found = compare(career.history(), career.policy, career.as_of).parting else return
  leave = Event { date: found.cause.date, change: :leave }
  day = last_day_of(found.month.year_month(), career)
  events = old.timeline(career.history(), day)
  if found.cause == leave or not events.has(leave) { return }

  // The new balance may have risen above the earlier cap, where it would otherwise have stopped.
  Both { by_old, by_new } = found.month.figures
  if by_new.remaining > by_old.remaining
      and leave.date.year_month() == found.month.year_month()
      and leave.date.day != 1 {
    unchanged = events.filter(event => event.date != leave.date or event == leave)
    expect by_old.lost_to_cap > 0 and gaps(unchanged, career.policy, day).last() == 0
    return
  }

  // Or else it's a lower cap, which would take something.
  with_it = events.filter(event => event.date <= leave.date)
  without_it = with_it.filter(event => event != found.cause)
  expect lost_by_old(with_it, career.policy, day) > lost_by_old(without_it, career.policy, day)
}
