import ./samples { date, hire, history_of, sample_policy }

fn statement(rows: [Str], as_of: Str) -> Text {
  write(
    comparison.compare(history_of(rows), sample_policy(), date(as_of)),
    sample_policy(),
    date(as_of),
  )
}

test "a statement has the periods, both balances and the first difference" {
  rows = [hire, "2023-02-08,leave,", "2023-02-15,returned,", "2023-08-07,vacation,40"]
  expect statement(rows, "2024-01-31") == """
    == ann: vacation to the end of 2024-01-31 ==

    From        To           Week   Days a year     Cap
    2023-01-01  2023-02-07  40:00            24  240:00
    2023-02-08  2023-02-14  40:00  unpaid leave  240:00
    2023-02-15  2024-01-31  40:00            24  240:00

    Since the hire      Old     New
    Earned           208:00  204:00
    Taken             40:00   40:00
    Expired            0:00    0:00
    Lost to the cap    0:00    0:00
    Closing balance  168:00  164:00

    The new balance is 4:00 lower than the old one.
    It includes 148:00 carried over from 2023, to be taken by 2024-03-31.

    The balances first part in February 2023.
    The cause: on 2023-02-08, unpaid leave began.

    In February 2023    Old    New
    Earned            16:00  12:00
    Taken              0:00   0:00
    Expired            0:00   0:00
    Lost to the cap    0:00   0:00
    Closing balance   32:00  28:00

    """
}

test "balances that always agreed are told apart from those that agree again" {
  same = "The new balance is the same as the old one.\n\n"
  expect statement([hire], "2024-04-30").ends_with(same + "The balances have never parted.\n")
  expect statement([hire, "2023-06-16,hours,48"], "2024-04-30")
    .contains(same + "The balances first part in June 2023.")
}

test "carryover that has been used up isn't mentioned" {
  expect not statement([hire, "2024-01-08,vacation,192"], "2024-01-31").contains("carried over")
}

test "each kind of cause is put into words" {
  expect statement(["2023-01-16,hired,40"], "2025-04-30")
    .contains("on 2025-01-16, service reached 2 years.")
  expect statement([hire, "2023-06-16,hours,48"], "2023-06-30").contains(
    "1:36 higher than the old one.\n\nThe balances first part in June 2023.\nThe cause: on 2023-06-16, the working week changed to 48:00."
  )
  expect statement([hire, "2023-06-01,leave,", "2023-06-16,returned,"], "2023-06-30")
    .contains("on 2023-06-16, work resumed after unpaid leave.")
  expect statement([hire, "2024-02-05,vacation,7:30"], "2024-03-31")
    .contains("on 2024-02-05, 7:30 of vacation was taken.")
}

test "equal balances leave nothing to explain" {
  as_of = date("2023-06-15")
  compared = comparison.compare(history_of([hire]), sample_policy(), as_of, explain: true)
  expect write(compared, sample_policy(), as_of)
    == statement([hire], "2023-06-15") + "\nThere is no difference to explain.\n"
}
