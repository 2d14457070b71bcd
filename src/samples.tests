// Values that the tests of several modules share.
import time
import ./events { Change, Event }
import ./history { History }
import ./history_file
import ./policy { Policy }

// On a 40-hour week, the first tier earns 16 hours a month and is capped at 240.
pub const policy_json = """
  \{"carryover_months": 3, "tiers": [
    \{"from_years": 0, "days_per_year": 24, "cap_days": 30},
    \{"from_years": 2, "days_per_year": 30, "cap_days": 40}]}
  """

pub const hire = "2023-01-01,hired,40"

pub fn sample_policy() -> Policy {
  policy.parse(policy_json) catch _ { panic("it's valid") }
}

pub fn date(text: Str) -> time.Date { time.Date.parse(text) else panic("it's a date") }

pub fn on(day: Str, change: Change) -> Event { Event { date: date(day), change } }

// Reads one employee's rows, such as "2023-01-01,hired,40".
pub fn history_of(rows: [Str]) -> History {
  text = "employee,date,event,hours\n" + rows.map(row => "ann,{row}").join("\n")
  histories = history_file.parse(text) catch e { panic("a sample history is refused: {e}") }
  histories[0]
}
