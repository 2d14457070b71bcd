// Lists the employees whose balance would fall if the new formula replaced the old one.
import unicode
import ./comparison { Comparison }
import ./hours

pub fn falling(comparisons: [Comparison]) -> List<Comparison> {
  // Nobody who would lose even a minute is left out, and nobody else is listed.
  claim every each in comparisons {
    if each.totals.by_new.remaining < each.totals.by_old.remaining { result.has(each) }
  }

  claim every each in result {
    comparisons.has(each) and each.totals.by_new.remaining < each.totals.by_old.remaining
  }

  comparisons.filter(each => fall(each) > 0).sorted_by(each => -fall(each))
}

fn fall(compared: Comparison) -> Int {
  compared.totals.by_old.remaining - compared.totals.by_new.remaining
}

pub fn write(comparisons: [Comparison]) -> Text {
  listed = falling(comparisons)
  heading = "== For review: {listed.size} of {comparisons.size.with_noun("balance", "balances")} would fall ==\n"
  if listed.is_empty() { return heading }

  var rows: List<List<Text>> = [["Employee", "Old", "New", "Fall", "Parted"]]
  if listed[0].explanation is not none { rows[0].push("Mainly") }
  for each in listed {
    parting = each.parting else panic("balances that differ have parted")
    var row: List<Text> = [
      each.employee,
      hours.show(each.totals.by_old.remaining),
      hours.show(each.totals.by_new.remaining),
      hours.show(fall(each)),
      "{parting.month.year_month()}",
    ]

    if each.explanation is some(explained) { row.push(explained.mainly().name) }
    rows.push(row)
  }

  heading + "\n" + unicode.format_table(rows, [:left, :right, :right, :right, :left, :left])
}
