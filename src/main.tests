// These tests run the real main, and the real Python, on a simulated machine.
import json
import random
import server/scenarios { CommandResult, run_command }
import ./careers
import ./hours
import ./models
import ./old { Old }
import ./samples { date, policy_json }

const staff = """
  employee,date,event,hours
  cy,2023-01-01,hired,40
  bo,2023-01-01,hired,20
  ann,2023-01-01,hired,40
  ann,2023-06-16,hours,20
  bo,2023-06-16,hours,40
  dee,2024-01-01,hired,40
  """

const to_june = "--as-of 2023-06-30"
const usual_files = "staff.csv --policy policy.json"

fn capped_at(days: Int, carryover_months: Int = 3, days_per_year: Int = 24) -> Text {
  """
    \{"carryover_months": {carryover_months},
      "tiers": [\{"from_years": 0, "days_per_year": {days_per_year}, "cap_days": {days}}]}
    """
}

fn with_files(rows: Str, rules: Str, scene: fn()) {
  scenarios.run(main, autostart: false, files: [("staff.csv", rows), ("policy.json", rules)], scene)
}

// Runs the command on this history and policy.
fn report(rows: Str, options: Str, rules: Str = policy_json) -> CommandResult {
  var ran = CommandResult {}
  with_files(rows, rules, () => { ran = run_command("{usual_files} {options}") })
  ran
}

// Returns what `--explain` adds to the end of each statement, and then the review list.
fn explanations(rows: Str, options: Str, rules: Str = policy_json) -> Text {
  plain = report(rows, options, rules)
  explained = report(rows, "{options} --explain", rules)
  expect explained.exit_code == 0 and explained.stderr == ""

  plain_sections = plain.stdout.split_text("\n== ").list()
  sections = explained.stdout.split_text("\n== ").list()
  expect sections.size == plain_sections.size
  var added = List<Text>()
  for at, section in sections {
    if section.starts_with("For review") {
      added.push("== {section}")
    } else {
      expect section.starts_with(plain_sections[at] + "\n")
      added.push(section.trim_prefix(plain_sections[at] + "\n"))
    }
  }

  added.join("\n")
}

fn headings(ran: CommandResult) -> List<Text> {
  ran.stdout.lines().filter(line => line.starts_with("==")).map(line => "{line}")
}

// Returns the rest of each printed line that begins with the label, with single spaces.
fn printed(ran: CommandResult, label: Str) -> List<Text> {
  expect ran.exit_code == 0 and ran.stderr == ""
  ran.stdout.lines()
    .filter_map(line => line.strip_prefix(label).map(rest => { rest.words().list().join(" ") }))
}

fn refused(message: Str) -> CommandResult {
  CommandResult { exit_code: 2, stderr: "vacation: {message}\n" }
}

fn both(by_old: Int, by_new: Int) -> Text { "{hours.show(by_old)} {hours.show(by_new)}" }

fn padded(edit rng: random.Rng, name: Str) -> Text {
  spaces = ["", " ", " ", "  ", "\t"]
  "{spaces[rng.below(spaces.size)]}{name}{spaces[rng.below(spaces.size)]}"
}

// Statements and the review list.

test "everyone who was hired by the date gets a statement, before the review list" with scenarios {
  ran = report(staff, to_june)
  expect headings(ran) == [
    "== ann: vacation to the end of 2023-06-30 ==",
    "== bo: vacation to the end of 2023-06-30 ==",
    "== cy: vacation to the end of 2023-06-30 ==",
    "== For review: 1 of 3 balances would fall ==",
  ]
  expect ran.stdout.ends_with("Parted\nann       96:00  92:00  4:00  2023-06\n")
}

test "someone who is hired on the given day gets a statement" with scenarios {
  expect headings(report(staff, "--as-of 2024-01-01"))
    .has("== dee: vacation to the end of 2024-01-01 ==")
}

test "one employee's statement can be printed alone" with scenarios {
  expect headings(report(staff, "{to_june} --employee bo"))
    == ["== bo: vacation to the end of 2023-06-30 =="]
  expect report(staff, "{to_june} --employee dee")
    == refused("nobody named dee was hired by 2023-06-30")
}

test "a name can't add a line to a statement or to the review list" with scenarios {
  expect headings(report(staff.replace("ann", "\"ann\n== x\""), to_june)).size == 4
}

test "a vacation that spans an expiry is charged in full on its date, unless it's split"
    with scenarios {
  rows = """
    employee,date,event,hours
    Hal,2025-01-01,hired,40
    Hal,2026-03-30,vacation,40
    Ida,2025-01-01,hired,40
    Ida,2026-03-30,vacation,16
    Ida,2026-04-01,vacation,24
    """

  // Each statement has the balances on the given day, and then at the end of March.
  expect printed(report(rows, "--as-of 2026-04-30"), "Closing balance")
    == ["24:00 64:00", "8:00 48:00", "24:00 40:00", "32:00 48:00"]
}

test "someone who was hired on 29 February reaches a tier on 1 March" with scenarios {
  rows = """
    employee,date,event,hours
    Ada,2024-02-29,hired,40
    Ada,2024-12-02,vacation,160
    Ada,2025-12-01,vacation,192
    """

  ran = report(rows, "--as-of 2026-04-30")
  expect printed(ran, "2026-03-01") == ["2026-04-30 40:00 30 320:00"]
  expect printed(ran, "Closing balance") == ["72:00 72:00"]
}

test "equal falls are listed by name, even from a balance below zero" with scenarios {
  rows = """
    employee,date,event,hours
    Ben,2026-01-01,hired,40
    Ben,2026-02-02,vacation,120
    Ben,2026-04-16,leave,
    Cas,2026-01-01,hired,40
    Cas,2026-04-16,leave,
    Dov,2026-01-01,hired,40
    Dov,2026-04-16,hours,20
    Eli,2026-05-01,hired,40
    """

  expect report(rows, "--as-of 2026-04-30").stdout.ends_with("""
    == For review: 3 of 3 balances would fall ==

    Employee     Old     New  Fall  Parted
    Ben       -56:00  -64:00  8:00  2026-04
    Cas        64:00   56:00  8:00  2026-04
    Dov        64:00   60:00  4:00  2026-04

    """)
}

test "a statement has a line for each year's carryover" with scenarios {
  rows = """
    employee,date,event,hours
    Fin,2024-01-01,hired,40
    Fin,2024-06-01,leave,
    Fin,2024-07-17,returned,
    Fin,2025-08-04,vacation,80
    """

  rules = """
    \{"carryover_months": 15, "tiers": [
      \{"from_years": 0, "days_per_year": 24, "cap_days": 90},
      \{"from_years": 2, "days_per_year": 30, "cap_days": 90}]}
    """

  ran = report(rows, "--as-of 2026-03-15 --explain", rules)
  expect printed(ran, "It includes") == [
    "87:44 carried over from 2024, to be taken by 2026-03-31.",
    "192:00 carried over from 2025, to be taken by 2027-03-31.",
  ]

  // The leave put the anniversary back by its 46 days.
  expect printed(ran, "2026-02-16")
    == ["2026-03-15 40:00 30 720:00", "2026-02-28 earned with new seniority 7:26 9:17 +1:51"]
}

test "the printed totals and review list are those of the models" (seed: u64) with scenarios {
  career = careers.busy(seed)
  by_old = models.old_formula(career).reversed()[0]
  by_new = models.new_formula(career).reversed()[0]
  balances = both(by_old.remaining, by_new.remaining)
  rows = "employee,date,event,hours\n" + career.rows.map(row => "ann,{row}").join("\n")
  ran = report(rows, "--as-of {career.as_of}", json.encode(career.policy))
  lines = ran.stdout.lines().map(line => line.words().list().join(" "))

  top = lines.find("Since the hire Old New") else panic("a statement has its totals")
  expect lines[top + 1..top + 6] == [
    "Earned {both(by_old.earned, by_new.earned)}",
    "Taken {both(by_old.taken, by_new.taken)}",
    "Expired {both(by_old.expired, by_new.expired)}",
    "Lost to the cap {both(by_old.lost_to_cap, by_new.lost_to_cap)}",
    "Closing balance {balances}",
  ]

  fall = by_old.remaining - by_new.remaining
  if fall > 0 {
    expect lines[lines.size - 1].starts_with("ann {balances} {hours.show(fall)} ")
  } else {
    expect lines[lines.size - 1] == "== For review: 0 of 1 balance would fall =="
  }
}

// Input, and what stops a run.

test "bad input is refused, and nothing is printed" with scenarios {
  with_files(staff, policy_json, () => {
    expect run_command("x.csv --policy policy.json {to_june}")
      == refused(`"x.csv": no such file or folder`)
  })

  expect report(staff, "--as-of 2023-06-31").exit_code == 2
  bad_rows = staff + "\ncy,2023-03-01,returned,"
  expect report(bad_rows, to_june)
    == refused("staff.csv: line 8: the employee wasn't on unpaid leave before this date")
  expect report(bad_rows, to_june, `{"carryover_months": 3, "tiers": []}`)
    == refused(`policy.json: "tiers": must begin with a tier from 0 years`)
}

test "a row after the given day is still checked" with scenarios {
  rows = """
    employee,date,event,hours
    Mo,2026-03-09,vacation,8
    Mo,2026-01-01,hired,40
    Mo,2026-03-02,leave,
    """

  expect report(rows, "--as-of 2026-01-31")
    == refused("staff.csv: line 2: the employee is on unpaid leave on this date")
}

test "columns and rows may be in any order, with quotes, CR LF and a repeated vacation"
    with scenarios {
  rows = [
    "hours,event,date,employee",
    `8,vacation,2025-11-03,"Lund, Liv"`,
    `,leave,2025-09-16,"Lund, Liv"`,
    `,returned,2025-10-01,"Lund, Liv"`,
    `40,hired,2025-01-01,"Lund, Liv"`,
    `,returned,2025-09-16,"Lund, Liv"`,
    `8,vacation,2025-11-03,"Lund, Liv"`,
    `,leave,2025-09-01,"Lund, Liv"`,
  ].join("\r\n")

  ran = report(rows, "--as-of 2026-01-15", policy_json.replace(`months": 3`, `months": 0`))
  expect headings(ran)[0] == "== Lund, Liv: vacation to the end of 2026-01-15 =="
  expect printed(ran, "2025-09-01") == ["2025-09-30 40:00 unpaid leave 240:00"]
  expect printed(ran, "Taken") == ["16:00 16:00"]
  expect printed(ran, "Closing balance") == ["7:44 7:44"]
}

test "a decimal comma is refused, if the column after the hours has no name" with scenarios {
  // An export that ends each row with a comma gives the second form.
  slip = each("A,2026-02-02,vacation,7,5", "A,2026-02-02,vacation,7,5,")
  expect report(
    "employee,date,event,hours,\nA,2026-01-01,hired,40,\n{slip}\n",
    "--as-of 2026-04-30",
  )
    == refused(
      "staff.csv: line 3: the unnamed column after hours must be empty, since times are written as 37:30, not 37,5"
    )
}

test "a named column after the hours is ignored, and so is an unnamed one elsewhere"
    with scenarios {
  rows = """
    ,employee,date,event,hours,note
    1,A,2026-01-01,hired,40,
    2,A,2026-02-02,vacation,7,5
    """

  expect printed(report(rows, "--as-of 2026-04-30"), "Taken") == ["7:00 7:00"]
}

test "spaces around a column's name or the chosen employee are ignored" with scenarios {
  rows = [
    " employee, date, event, hours , ",
    "Bo Chen, 2026-01-01, hired, 37:30, ",
    "Bo Chen, 2026-02-02, vacation, 7:30,",
    "Cy, 2026-01-01, hired, 40,",
  ].join("\n")

  ran = report(rows, `--as-of 2026-04-30 --employee " Bo Chen "`)
  expect printed(ran, "==") == ["Bo Chen: vacation to the end of 2026-04-30 =="]
  expect printed(ran, "Closing balance") == ["52:30 52:30"]
}

test "spaces around a name never change a report" (seed: u64) with scenarios {
  lines = staff.replace("bo", "bo chen").lines().map(line => "{line},,")
  var rng = random.new(seed), spaced: Text = each("", "\u{feff}", "\n")
  for line in lines {
    spaced.add(line.split(',').map(cell => padded(edit rng, cell)).join(",") + "\n")
  }

  plain = lines.join("\n")
  expect report(plain, to_june).exit_code == 0 and report(spaced, to_june) == report(plain, to_june)
  expect report(spaced, "{to_june} --employee '{padded(edit rng, "bo chen")}'")
    == report(plain, "{to_june} --employee 'bo chen'")
}

test "a bad answer from the old module stops the run" with scenarios {
  Old.anniversaries.answer_next([date("2030-01-01")])
  expect report(staff, to_june) == CommandResult {
    exit_code: 1,
    stderr: "vacation: the old module failed for ann: its anniversaries are out of order, or outside the employment\n",
  }
}

test "a report that couldn't be written isn't a success" with scenarios {
  with_files(staff, policy_json, () => {
    tool = scenarios.start_command("{usual_files} {to_june}")
    tool.close_output()
    expect tool.wait_for_exit(10s) == 3
  })
}

// The cause.

test "a leave is named, and not new hours or an anniversary on its first day" with scenarios {
  rows = """
    employee,date,event,hours
    Al,2024-06-16,hired,40
    Al,2024-12-02,vacation,104
    Al,2025-12-01,vacation,192
    Al,2026-06-16,leave,
    Bea,2026-01-01,hired,40
    Bea,2026-06-16,hours,48
    Bea,2026-06-16,leave,
    """

  ran = report(rows, "--as-of 2026-06-30 --explain")
  expect printed(ran, "The cause:")
    == ["on 2026-06-16, unpaid leave began.", "on 2026-06-16, unpaid leave began."]
  expect ran.stdout.ends_with("""
    Al        96:00  88:00  8:00  2026-06  leave
    Bea       96:00  88:00  8:00  2026-06  leave

    """)
}

test "a cut in hours on a leave's first day is named only if its cap parts the balances"
    with scenarios {
  rows = """
    employee,date,event,hours
    Cal,2026-01-01,hired,40
    Cal,2026-06-11,hours,20
    Cal,2026-06-11,leave,
    Cal,2026-06-21,returned,
    Eva,2025-01-16,hired,40
    Eva,2026-04-06,hours,32
    Eva,2026-04-06,leave,
    Flo,2025-01-01,hired,40
    Flo,2026-06-16,hours,20
    Flo,2026-06-16,leave,
    """

  ran = report(rows, "--as-of 2026-07-31", policy_json.replace(`months": 3`, `months": 12`))
  expect printed(ran, "The balances first part in") == ["June 2026.", "April 2026.", "July 2026."]
  expect printed(ran, "The cause:") == [
    "on 2026-06-11, unpaid leave began.",
    "on 2026-04-06, unpaid leave began.",
    "on 2026-06-16, the working week changed to 20:00.",
  ]
}

test "a cut in hours isn't named for what a vacation left to expire" with scenarios {
  rows = """
    employee,date,event,hours
    Dee,2025-01-01,hired,40
    Dee,2026-02-01,hours,20
    Dee,2026-02-01,vacation,120
    Dot,2025-01-01,hired,40
    Dot,2026-02-01,hours,20
    Dot,2026-02-02,vacation,120
    """

  ran = report(rows, "--as-of 2026-03-31")
  expect printed(ran, "The balances first part in") == ["March 2026.", "February 2026."]
  expect printed(ran, "Lost to the cap") == ["0:00 0:00", "0:00 0:00", "0:00 0:17", "0:00 0:17"]
  expect printed(ran, "The cause:") == [
    "on 2026-02-01, 120:00 of vacation was taken.",
    "on 2026-02-01, the working week changed to 20:00.",
  ]
}

test "of two vacations after a cut in hours, the first is named for what expired" with scenarios {
  rows = """
    employee,date,event,hours
    Gil,2025-03-16,hired,40
    Gil,2026-03-01,hours,20
    Gil,2026-03-01,vacation,100
    Gil,2026-03-20,vacation,4
    """

  expect printed(report(rows, "--as-of 2026-04-30"), "The cause:")
    == ["on 2026-03-01, 100:00 of vacation was taken."]
}

test "near the cap, a leave or its day's new hours are named, and at the cap, the return"
    with scenarios {
  rows = """
    employee,date,event,hours
    Hob,2025-01-01,hired,40
    Hob,2026-05-01,vacation,26
    Hob,2026-06-03,hours,48
    Hob,2026-06-03,leave,
    Hob,2026-06-05,returned,
    Ike,2025-01-01,hired,40
    Ike,2026-06-03,hours,48
    Ike,2026-06-03,leave,
    Ike,2026-06-10,returned,
    Jan,2025-01-01,hired,40
    Jan,2026-05-01,vacation,26
    Jan,2026-06-03,leave,
    Jan,2026-06-10,returned,
    Jan,2026-06-11,vacation,8
    """

  ran = report(rows, "--as-of 2026-06-30", policy_json.replace(`months": 3`, `months": 24`))
  expect printed(ran, "The cause:") == [
    "on 2026-06-03, the working week changed to 48:00.",
    "on 2026-06-10, work resumed after unpaid leave.",
    "on 2026-06-03, unpaid leave began.",
  ]
}

test "a cut in hours is named where earnings differ as well as what expired" with scenarios {
  rows = """
    employee,date,event,hours
    Dee,2025-01-01,hired,40
    Dee,2026-02-01,hours,20
    Dee,2026-02-01,vacation,120
    Dee,2026-03-16,hours,24
    """

  expect printed(report(rows, "--as-of 2026-03-31"), "The cause:")
    == ["on 2026-02-01, the working week changed to 20:00."]
}

test "a minute of rounding is given its cause, though the balances agree again" with scenarios {
  rows = """
    employee,date,event,hours
    Gia,2023-01-01,hired,37:30
    Gia,2024-07-10,leave,
    Gia,2024-07-12,returned,
    Gia,2024-10-01,vacation,75
    """

  rules = capped_at(30, carryover_months: 36, days_per_year: 25)
  ran = report(rows, "--as-of 2025-06-30 --explain", rules)
  expect printed(ran, "The cause:") == ["on 2024-07-10, unpaid leave began."]
  expect printed(ran, "Closing balance") == ["225:00 225:00", "165:38 165:37"]
  expect ran.stdout.contains("There is no difference to explain.")
}

// The explanation's lines.

test "one employee's difference is explained, from the hire if the balances never agreed"
    with scenarios {
  rows = """
    employee,date,event,hours
    Dee,2026-04-06,hired,40:00
    Dee,2026-04-21,leave,
    Dee,2026-06-11,returned,
    Dee,2026-06-25,hours,20:00
    Ed,2026-01-01,hired,40:00
    """

  expect explanations(rows, "--as-of 2026-06-15 --employee Dee") == """
    Since employment began:

    From        To          Reason                      Old   New  Change
    2026-04-21  2026-04-30  earned on unpaid leave     5:20  0:00   -5:20
    2026-06-11  2026-06-15  earned after unpaid leave  0:00  2:40   +2:40
                            in all                                  -2:40

    """
}

test "a fall is explained even if the balances first parted by a rise" with scenarios {
  rows = """
    employee,date,event,hours
    Ann Berg,2025-01-01,hired,40:00
    Ann Berg,2025-08-04,vacation,120:00
    Ann Berg,2026-05-11,leave,
    Ann Berg,2026-06-01,returned,
    Ann Berg,2026-08-03,vacation,80:00
    Bo Chen,2024-03-18,hired,37:30
    Bo Chen,2024-09-02,vacation,112:30
    Bo Chen,2025-02-17,vacation,22:30
    Bo Chen,2025-07-07,vacation,150:00
    Bo Chen,2026-04-15,hours,30:00
    Bo Chen,2026-07-06,vacation,120:00
    Cy Diaz,2026-02-09,hired,20:00
    Cy Diaz,2026-10-12,vacation,20:00
    """

  expect explanations(rows, "--as-of 2026-12-31") == """
    Since the balances last agreed, on 2026-04-30:

    From        To          Reason                    Old   New  Change
    2026-05-11  2026-05-31  earned on unpaid leave  10:50  0:00  -10:50
                            rounding                              -0:01
                            in all                               -10:51

    Since the balances last agreed, on 2025-02-28:

    From        To          Reason                       Old   New  Change
    2026-03-18  2026-03-31  earned with new seniority   6:46  8:28   +1:42
    2026-04-15  2026-04-30  earned with new hours      10:00  8:00   -2:00
                            in all                                   -0:18

    There is no difference to explain.

    == For review: 2 of 3 balances would fall ==

    Employee     Old     New   Fall  Parted   Mainly
    Ann Berg  112:00  101:09  10:51  2026-05  leave
    Bo Chen    63:45   63:27   0:18  2025-03  hours

    """
}

test "a month has a line for each change of terms" with scenarios {
  rows = """
    employee,date,event,hours
    Fay,2024-06-11,hired,40:00
    Fay,2024-12-02,vacation,106:40
    Fay,2025-12-01,vacation,192:00
    Fay,2026-06-21,hours,20:00
    """

  expect explanations(rows, "--as-of 2026-06-30") == """
    Since the balances last agreed, on 2026-05-31:

    From        To          Reason                                Old   New  Change
    2026-06-11  2026-06-20  earned with new seniority            5:20  6:40   +1:20
    2026-06-21  2026-06-30  earned with new hours and seniority  5:20  3:20   -2:00
                            in all                                            -0:40

    == For review: 1 of 1 balance would fall ==

    Employee    Old    New  Fall  Parted   Mainly
    Fay       96:00  95:20  0:40  2026-06  hours

    """
}

test "the cap's line comes before the expiry's" with scenarios {
  rows = """
    employee,date,event,hours
    Gus,2025-01-01,hired,40:00
    Gus,2026-03-17,vacation,8:00
    """

  expect explanations(rows, "--as-of 2026-03-31", capped_at(28)) == """
    Since the balances last agreed, on 2026-02-28:

    From        To          Reason                Old     New  Change
    2026-03-01  2026-03-31  lost to the cap      8:00    8:15   -0:15
    2026-03-31  2026-03-31  expired from 2025  192:00  184:00   +8:00
                            in all                              +7:45

    == For review: 0 of 1 balance would fall ==

    """
}

test "a difference that has gone isn't explained" with scenarios {
  rows = """
    employee,date,event,hours
    Hal,2025-01-01,hired,40:00
    Hal,2025-06-16,hours,20:00
    Ida,2025-01-01,hired,40:00
    Ida,2025-06-16,hours,20:00
    Ida,2026-09-11,leave,
    Ida,2026-09-21,returned,
    """

  expect explanations(rows, "--as-of 2026-09-30") == """
    There is no difference to explain.

    Since the balances last agreed, on 2026-08-31:

    From        To          Reason                   Old   New  Change
    2026-09-11  2026-09-20  earned on unpaid leave  2:40  0:00   -2:40
                            in all                               -2:40

    == For review: 1 of 2 balances would fall ==

    Employee    Old    New  Fall  Parted   Mainly
    Ida       48:00  45:20  2:40  2025-06  leave

    """
}

test "a fall can come from the cap alone" with scenarios {
  rows = """
    employee,date,event,hours
    Jo,2026-01-01,hired,40:00
    Jo,2026-09-21,vacation,40:00
    """

  expect explanations(rows, "--as-of 2026-09-30", capped_at(10)) == """
    Since the balances last agreed, on 2026-08-31:

    From        To          Reason            Old    New  Change
    2026-09-01  2026-09-30  lost to the cap  0:00  10:40  -10:40
                            in all                        -10:40

    == For review: 1 of 1 balance would fall ==

    Employee    Old    New   Fall  Parted   Mainly
    Jo        56:00  45:20  10:40  2026-09  cap

    """
}

test "a fall can come from expiry alone" with scenarios {
  rows = """
    employee,date,event,hours
    Kai,2023-01-01,hired,40
    Kai,2024-02-05,vacation,8
    Kai,2025-06-16,leave,
    Kai,2025-07-01,returned,
    Kai,2025-09-01,vacation,4
    """

  expect explanations(rows, "--as-of 2026-06-30", capped_at(120, carryover_months: 18)) == """
    Since the balances last agreed, on 2026-05-31:

    From        To          Reason                Old     New  Change
    2026-06-30  2026-06-30  expired from 2024  184:00  188:00   -4:00
                            in all                              -4:00

    == For review: 1 of 1 balance would fall ==

    Employee     Old     New  Fall  Parted   Mainly
    Kai       284:00  280:00  4:00  2026-06  expiry

    """
}

test "a fall can come from rounding alone" with scenarios {
  rows = """
    employee,date,event,hours
    Kim,2026-01-01,hired,40:00
    Kim,2026-04-30,hours,39:45
    """

  expect explanations(rows, "--as-of 2026-04-30") == """
    Since the balances last agreed, on 2026-03-31:

    From  To  Reason    Old  New  Change
              rounding             -0:01
              in all               -0:01

    == For review: 1 of 1 balance would fall ==

    Employee    Old    New  Fall  Parted   Mainly
    Kim       64:00  63:59  0:01  2026-04  rounding

    """
}

// Lines that cancel.

test "a leave and a return that cancel are left out" with scenarios {
  rows = """
    employee,date,event,hours
    Lea,2026-01-01,hired,40
    Lea,2026-02-15,hours,30
    Lea,2026-04-11,leave,
    Lea,2026-06-11,returned,
    """

  expect explanations(rows, "--as-of 2026-07-31") == """
    Since the balances last agreed, on 2026-01-31:

    From        To          Reason                  Old   New  Change
    2026-02-15  2026-02-28  earned with new hours  8:00  6:00   -2:00
                            in all                              -2:00

    == For review: 1 of 1 balance would fall ==

    Employee    Old    New  Fall  Parted   Mainly
    Lea       68:00  66:00  2:00  2026-02  hours

    """
}

test "lines under different names don't cancel" with scenarios {
  rows = """
    employee,date,event,hours
    Max,2024-04-16,hired,30
    Max,2024-10-07,vacation,90
    Max,2025-08-04,vacation,150
    Max,2026-02-22,hours,40
    Max,2026-06-16,hours,32
    """

  expect explanations(rows, "--as-of 2026-06-30") == """
    Since the balances last agreed, on 2026-01-31:

    From        To          Reason                       Old    New  Change
    2026-02-22  2026-02-28  earned with new hours       3:00   4:00   +1:00
    2026-04-16  2026-04-30  earned with new seniority   8:00  10:00   +2:00
    2026-06-16  2026-06-30  earned with new hours      10:00   8:00   -2:00
                            in all                                    +1:00

    == For review: 0 of 1 balance would fall ==

    """
}

test "lines that are a minute off don't cancel, nor do two smaller lines and a larger one"
    with scenarios {
  rows = """
    employee,date,event,hours
    Ned,2026-01-01,hired,40
    Ned,2026-04-16,hours,30
    Ned,2026-06-16,hours,39:55
    Ola,2026-01-01,hired,40
    Ola,2026-02-22,leave,
    Ola,2026-03-01,returned,
    Ola,2026-04-16,hours,20
    Ola,2026-06-16,hours,30
    Ola,2026-09-16,hours,40
    """

  expect explanations(rows, "--as-of 2026-09-30") == """
    Since the balances last agreed, on 2026-03-31:

    From        To          Reason                  Old   New  Change
    2026-04-16  2026-04-30  earned with new hours  8:00  6:00   -2:00
    2026-06-16  2026-06-30  earned with new hours  6:00  7:59   +1:59
                            in all                              -0:01

    Since the balances last agreed, on 2026-01-31:

    From        To          Reason                   Old   New  Change
    2026-02-22  2026-02-28  earned on unpaid leave  4:00  0:00   -4:00
    2026-04-16  2026-04-30  earned with new hours   8:00  4:00   -4:00
    2026-06-16  2026-06-30  earned with new hours   4:00  6:00   +2:00
    2026-09-16  2026-09-30  earned with new hours   6:00  8:00   +2:00
                            in all                               -4:00

    == For review: 2 of 2 balances would fall ==

    Employee     Old     New  Fall  Parted   Mainly
    Ola       116:00  112:00  4:00  2026-02  leave
    Ned       135:54  135:53  0:01  2026-04  hours

    """
}

test "lines cancel however far apart they are, and whichever comes first" with scenarios {
  rows = """
    employee,date,event,hours
    Pia,2025-01-01,hired,20
    Pia,2025-04-16,hours,30
    Pia,2025-06-21,leave,
    Pia,2025-09-21,returned,
    Pia,2025-11-03,vacation,100
    Pia,2026-02-22,leave,
    Pia,2026-03-01,returned,
    Pia,2026-04-21,hours,15
    """

  expect explanations(rows, "--as-of 2026-05-15 --employee Pia") == """
    Since the balances last agreed, on 2025-03-31:

    From        To          Reason                   Old   New  Change
    2026-02-22  2026-02-28  earned on unpaid leave  3:00  0:00   -3:00
                            in all                               -3:00

    """
}

test "a line isn't canceled by one from before the balances last agreed" with scenarios {
  rows = """
    employee,date,event,hours
    Rae,2026-01-01,hired,40
    Rae,2026-04-16,hours,30
    Rae,2026-06-16,hours,40
    Rae,2026-09-16,hours,30
    """

  expect explanations(rows, "--as-of 2026-09-30") == """
    Since the balances last agreed, on 2026-08-31:

    From        To          Reason                  Old   New  Change
    2026-09-16  2026-09-30  earned with new hours  8:00  6:00   -2:00
                            in all                              -2:00

    == For review: 1 of 1 balance would fall ==

    Employee     Old     New  Fall  Parted   Mainly
    Rae       136:00  134:00  2:00  2026-04  hours

    """
}

test "a table keeps its header, rounding and total if every dated line cancels" with scenarios {
  rows = """
    employee,date,event,hours
    Sam,2026-01-01,hired,40:00
    Sam,2026-04-30,hours,39:45
    Sam,2026-06-11,leave,
    Sam,2026-09-11,returned,
    """

  expect explanations(rows, "--as-of 2026-09-30") == """
    Since the balances last agreed, on 2026-03-31:

    From  To  Reason    Old  New  Change
              rounding             -0:01
              in all               -0:01

    == For review: 1 of 1 balance would fall ==

    Employee    Old    New  Fall  Parted   Mainly
    Sam       95:48  95:47  0:01  2026-04  rounding

    """
}
