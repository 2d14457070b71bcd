// Words one employee's comparison as a statement. Times are in hours and minutes.
import printf
import time { Date }
import unicode
import ./cause { Parting }
import ./comparison { Comparison }
import ./events { Change }
import ./explanation { Explanation, Reason }
import ./hours
import ./ledger { Totals }
import ./monthly { Both, Figures }
import ./periods { Period }
import ./policy { Policy }

pub fn write(compared: Comparison, policy: Policy, as_of: Date) -> Text {
  var paragraphs: List<Text> = [
    "== {printf.replace_control_chars(compared.employee)}: vacation to the end of {as_of} ==\n",
    periods_table(compared.periods),
    totals_table(compared.totals),
    verdict(compared.totals) + carryover(compared, policy),
    if compared.parting is some(parting) {
      parting_section(parting)
    } else {
      "The balances have never parted.\n"
    },
  ]

  if compared.explanation is some(explained) { paragraphs.push(explanation_section(explained)) }
  paragraphs.join("\n")
}

fn periods_table(periods: [Period]) -> Text {
  var rows: List<List<Text>> = [["From", "To", "Week", "Days a year", "Cap"]]
  for period in periods {
    terms = period.terms
    rows.push([
      "{Date.from_day_number(period.first)}",
      "{Date.from_day_number(period.last)}",
      hours.show(terms.weekly),
      if terms.is_on_leave { "unpaid leave" } else { "{terms.tier.days_per_year}" },
      hours.show(terms.tier.cap(terms.weekly)),
    ])
  }

  unicode.format_table(rows, [:left, :left, :right, :right, :right])
}

fn totals_table(totals: Both<Totals>) -> Text {
  figures_table("Since the hire", totals, each => {
    [each.earned, each.taken, each.expired, each.lost_to_cap, each.remaining]
  })
}

fn month_table(title: Str, figures: Both<Figures>) -> Text {
  figures_table(title, figures, each => {
    [each.earned, each.taken, each.expired, each.lost_to_cap, each.remaining]
  })
}

// `column` gives one formula's minutes, in the order of the labels.
fn figures_table<T>(title: Str, figures: Both<T>, column: fn(T) -> [Int; 5]) -> Text {
  (by_old, by_new) = (column(figures.by_old), column(figures.by_new))
  var rows: List<List<Text>> = [[title, "Old", "New"]]
  for at, label in ["Earned", "Taken", "Expired", "Lost to the cap", "Closing balance"] {
    rows.push([label, hours.show(by_old[at]), hours.show(by_new[at])])
  }

  unicode.format_table(rows, [:left, :right, :right])
}

fn verdict(totals: Both<Totals>) -> Text {
  gain = totals.by_new.remaining - totals.by_old.remaining
  if gain == 0 { return "The new balance is the same as the old one.\n" }
  direction = if gain > 0 { "higher" } else { "lower" }
  "The new balance is {hours.show(gain.abs())} {direction} than the old one.\n"
}

fn carryover(compared: Comparison, policy: Policy) -> Text {
  var lines = ""
  for lot in compared.carried.filter(each => each.minutes > 0) {
    lines.add("It includes {hours.show(lot.minutes)} carried over from {lot.year}")
    if policy.last_day_for(lot.year) is some(day) { lines.add(", to be taken by {day}") }
    lines.add(".\n")
  }

  lines
}

fn parting_section(parting: Parting) -> Text {
  day = parting.month.last
  month = "{time.month_names[day.month - 1]} {day.year}"
  "The balances first part in {month}.\n"
    + "The cause: on {parting.cause.date}, {describe(parting.cause.change)}.\n\n"
    + month_table("In {month}", parting.month.figures)
}

fn describe(change: Change) -> Text {
  match change {
    :hired(_) => "employment began"
    :anniversary(years) => "service reached {years.with_noun("year", "years")}"
    :hours(weekly) => "the working week changed to {hours.show(weekly)}"
    :leave => "unpaid leave began"
    :returned => "work resumed after unpaid leave"
    :vacation(minutes) => "{hours.show(minutes)} of vacation was taken"
  }
}

fn explanation_section(explained: Explanation) -> Text {
  if explained.in_all == 0 { return "There is no difference to explain.\n" }

  heading = if explained.agreed_on is some(day) {
    "Since the balances last agreed, on {day}:"
  } else {
    "Since employment began:"
  }

  var rows: List<List<Text>> = [["From", "To", "Reason", "Old", "New", "Change"]]
  for line in explained.lines {
    rows.push([
      "{line.first}",
      "{line.last}",
      describe_reason(line.reason),
      hours.show(line.by_old),
      hours.show(line.by_new),
      hours.show_signed(line.change()),
    ])
  }

  if explained.rounding != 0 { rows.push(closing_row("rounding", explained.rounding)) }
  rows.push(closing_row("in all", explained.in_all))
  heading + "\n\n" + unicode.format_table(rows, [:left, :left, :left, :right, :right, :right])
}

fn closing_row(label: Str, change: Int) -> List<Text> {
  ["", "", label, "", "", hours.show_signed(change)]
}

fn describe_reason(reason: Reason) -> Text {
  match reason {
    :on_leave => "earned on unpaid leave"
    :after_leave => "earned after unpaid leave"
    :new_hours => "earned with new hours"
    :new_seniority => "earned with new seniority"
    :new_hours_and_seniority => "earned with new hours and seniority"
    :lost_to_cap => "lost to the cap"
    :expired(year) => "expired from {year}"
  }
}
