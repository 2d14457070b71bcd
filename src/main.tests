// These tests run the real main, and the real Python, on a simulated machine.
import json
import server/scenarios { CommandResult, run_command }
import ./careers
import ./hours
import ./models
import ./old { Old }
import ./samples { date, policy_json }

const staff = """
  employee,date,event,hours
  cy,2023-01-01,hired,40
  bo,2023-01-01,hired,20
  ann,2023-01-01,hired,40
  ann,2023-06-16,hours,20
  bo,2023-06-16,hours,40
  dee,2024-01-01,hired,40
  """

const usual = "staff.csv --policy policy.json --as-of 2023-06-30"

fn with_tool(scene: fn()) {
  scenarios.run(
    main,
    autostart: false,
    files: [("staff.csv", staff), ("policy.json", policy_json)],
    scene,
  )
}

fn headings(arguments: Str) -> List<Text> {
  run_command(arguments).stdout.lines().filter(line => line.starts_with("==")).map(line => "{line}")
}

fn refused(message: Str) -> CommandResult {
  CommandResult { exit_code: 2, stderr: "vacation: {message}\n" }
}

test "everyone who was hired by the date gets a statement, before the review list" with scenarios {
  with_tool(() => {
    expect headings(usual) == [
      "== ann: vacation to the end of 2023-06-30 ==",
      "== bo: vacation to the end of 2023-06-30 ==",
      "== cy: vacation to the end of 2023-06-30 ==",
      "== For review: 1 of 3 balances would fall ==",
    ]
    expect run_command(usual).stdout.ends_with("Parted\nann       96:00  92:00  4:00  2023-06\n")
  })
}

fn both(by_old: Int, by_new: Int) -> Text { "{hours.show(by_old)} {hours.show(by_new)}" }

test "the printed totals and review list are those of the models" (seed: u64) with scenarios {
  career = careers.busy(seed)
  by_old = models.old_formula(career).reversed()[0]
  by_new = models.new_formula(career).reversed()[0]
  balances = both(by_old.remaining, by_new.remaining)
  with_tool(() => {
    rows = career.rows().map(row => "ann,{row}")
    scenarios.write_file("staff.csv", "employee,date,event,hours\n" + rows.join("\n"))
    scenarios.write_file("policy.json", json.encode(career.policy()))
    lines = run_command("staff.csv --policy policy.json --as-of {career.as_of()}").stdout
      .lines()
      .map(line => line.words().list().join(" "))

    top = lines.find("Since the hire Old New") else panic("a statement has its totals")
    expect lines[top + 1..top + 6] == [
      "Earned {both(by_old.earned, by_new.earned)}",
      "Taken {both(by_old.taken, by_new.taken)}",
      "Expired {both(by_old.expired, by_new.expired)}",
      "Lost to the cap {both(by_old.lost_to_cap, by_new.lost_to_cap)}",
      "Closing balance {balances}",
    ]

    fall = by_old.remaining - by_new.remaining
    if fall > 0 {
      expect lines[lines.size - 1].starts_with("ann {balances} {hours.show(fall)} ")
    } else {
      expect lines[lines.size - 1] == "== For review: 0 of 1 balance would fall =="
    }
  })
}

test "one employee's statement can be printed alone" with scenarios {
  with_tool(() => {
    expect headings("{usual} --employee bo") == ["== bo: vacation to the end of 2023-06-30 =="]
    expect run_command("{usual} --employee dee")
      == refused("nobody named dee was hired by 2023-06-30")
  })
}

test "someone who is hired on the given day gets a statement" with scenarios {
  with_tool(() => {
    expect headings(usual.replace("2023-06-30", "2024-01-01"))
      .has("== dee: vacation to the end of 2024-01-01 ==")
  })
}

test "a name can't add a line to a statement or to the review list" with scenarios {
  with_tool(() => {
    scenarios.write_file("staff.csv", staff.replace("ann", "\"ann\n== x\""))
    expect headings(usual).size == 4
  })
}

test "a report that couldn't be written isn't a success" with scenarios {
  with_tool(() => {
    tool = scenarios.start_command(usual)
    tool.close_output()
    expect tool.wait_for_exit(10s) == 3
  })
}

test "bad input is refused, and nothing is printed" with scenarios {
  with_tool(() => {
    expect run_command(usual.replace("staff", "x")) == refused(`"x.csv": no such file or folder`)
    expect run_command(usual.replace("06-30", "06-31")).exit_code == 2
    scenarios.write_file("staff.csv", staff + "\ncy,2023-03-01,returned,")
    expect run_command(usual)
      == refused("staff.csv: line 8: the employee wasn't on unpaid leave before this date")
    scenarios.write_file("policy.json", `{"carryover_months": 3, "tiers": []}`)
    expect run_command(usual)
      == refused(`policy.json: "tiers": must begin with a tier from 0 years`)
  })
}

test "a bad answer from the old module stops the run" with scenarios {
  Old.anniversaries.answer_next([date("2030-01-01")])
  with_tool(() => {
    expect run_command(usual) == CommandResult {
      exit_code: 1,
      stderr: "vacation: the old module failed for ann: its anniversaries are out of order, or outside the employment\n",
    }
  })
}

// Returns what `--explain` adds to the end of each statement, and then the review list.
fn explanations(rows: Str, options: Str, rules: Str = policy_json) -> Text {
  var added = ""
  with_tool(() => {
    scenarios.write_file("staff.csv", rows)
    scenarios.write_file("policy.json", rules)
    plain = run_command("staff.csv --policy policy.json {options}")
    explained = run_command("staff.csv --policy policy.json {options} --explain")
    expect explained.exit_code == 0 and explained.stderr == ""

    plain_sections = plain.stdout.split_text("\n== ").list()
    sections = explained.stdout.split_text("\n== ").list()
    expect sections.size == plain_sections.size
    for at, section in sections {
      if section.starts_with("For review") {
        added.add("== {section}")
      } else {
        expect section.starts_with(plain_sections[at] + "\n")
        added.add(section.trim_prefix(plain_sections[at] + "\n"))
      }
    }
  })

  added
}

test "one employee's difference is explained, from the hire if the balances never agreed"
    with scenarios {
  rows = """
    employee,date,event,hours
    Dee,2026-04-06,hired,40:00
    Dee,2026-04-21,leave,
    Dee,2026-06-11,returned,
    Dee,2026-06-25,hours,20:00
    Ed,2026-01-01,hired,40:00
    """

  expect explanations(rows, "--as-of 2026-06-15 --employee Dee") == """
    Since employment began:

    From        To          Reason                      Old   New  Change
    2026-04-21  2026-04-30  earned on unpaid leave     5:20  0:00   -5:20
    2026-06-11  2026-06-15  earned after unpaid leave  0:00  2:40   +2:40
                            in all                                  -2:40

    """
}
