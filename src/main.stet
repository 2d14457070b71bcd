// vacation HISTORY --policy FILE --as-of DATE [--employee NAME] [--explain]
//
// Prints each employee's vacation statement, with the balances by the old formula and the new one,
// and then the list of those whose balance would fall.
import cli
import io
import system
import time { Date }
import ./comparison { Comparison }
import ./history { History }
import ./history_file
import ./policy { Policy }
import ./review
import ./statement

// Compares each employee's vacation balance by the old formula and by the new one.
data Options {
  history: cli.File,  // a CSV file with the columns employee, date, event and hours
  policy: cli.File,   // a JSON file with the seniority tiers and how long carryover lasts
  as_of: Date,        // count to the end of this day, such as 2026-12-31
  employee: Text?,    // print only this employee's statement
  explain: Bool,      // end each statement with what makes up the difference between its balances
}

Options is cli.Cli {
  history as "HISTORY",
  policy as "--policy FILE",
  as_of as "--as-of DATE",
  employee as "--employee NAME"
}

type Failure { exit_code: u8, message: Text }

fn bad_input(message: Str) -> Failure { Failure { exit_code: 2, message } }

fn read_text(file: cli.File) -> Text {
  io.read_text(file.path()) catch e { fail bad_input("{e}") }
}

fn read_policy(file: cli.File) -> Policy {
  text = read_text(file)
  policy.parse(text) catch e { fail bad_input("{file}: {e}") }
}

// Returns the histories of those who get a statement.
fn read_histories(options: Options) -> List<History> {
  text = read_text(options.history)
  var histories = history_file.parse(text) catch e { fail bad_input("{options.history}: {e}") }
  histories.retain(each => each.events[0].date <= options.as_of)
  if options.employee is some(given) {
    name = history_file.trim_spaces(given)
    histories.retain(each => each.employee == name)
    if histories.is_empty() {
      fail bad_input("nobody named {name} was hired by {options.as_of}")
    }
  }

  histories
}

fn compare_all(
  histories: [History],
  rules: Policy,
  as_of: Date,
  explain: Bool,
) -> List<Comparison> {
  // Nobody is skipped, and so missed by the review.
  claim if succeeds {
    result.map(each => each.employee) == histories.map(each => each.employee)
  }

  // Each is compared under the given policy, up to the given day.
  claim before comparison.compare(_, given, day, is_asked) {
    given == rules and day == as_of and is_asked == explain
  }

  var comparisons = List<Comparison>()
  for each in histories {
    compared = comparison.compare(each, rules, as_of, explain) catch e {
      fail Failure { exit_code: 1, message: "the old module failed for {each.employee}: {e}" }
    }

    comparisons.push(compared)
  }

  comparisons
}

// Nothing is printed until every employee has been compared, so a failure leaves no partial report.
fn run(options: Options) {
  rules = read_policy(options.policy)
  comparisons = compare_all(read_histories(options), rules, options.as_of, options.explain)
  var sections = comparisons.map(compared => statement.write(compared, rules, options.as_of))
  if options.employee is none { sections.push(review.write(comparisons)) }
  io.write_stdout(sections.join("\n")) catch e {
    fail Failure { exit_code: 3, message: "the output is incomplete: {e}" }
  }
}

fn main() -> u8 {
  options = cli.read<Options>("vacation") catch e { return cli.report(e) }
  run(options) catch failure {
    return io.report(failure.exit_code, "vacation: {system.unquoted_line(failure.message)}")
  }

  0
}
