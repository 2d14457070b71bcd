import ./samples { date, hire, history_of, sample_policy }

// Everyone is hired for 40 hours a week, and then has the given rows.
fn employee(name: Str, rows: [Str]) -> Comparison {
  history = history_of([hire][..] + rows)
  Comparison { ..comparison.compare(history, sample_policy(), date("2023-06-30")), employee: name }
}

test "every fall is listed, even of one minute or below zero, with the largest first" {
  staff = [
    employee("ann", ["2023-06-30,hours,39:59"]),
    employee("bo", ["2023-06-16,hours,48"]),
    employee("cy", []),
    employee("dee", ["2023-02-01,vacation,200", "2023-05-02,leave,"]),
  ]

  expect write(staff) == """
    == For review: 2 of 4 balances would fall ==

    Employee      Old      New   Fall  Parted
    dee       -120:00  -135:30  15:30  2023-05
    ann         96:00    95:59   0:01  2023-06

    """
}

test "an empty list says so" {
  expect write([employee("cy", [])]) == "== For review: 0 of 1 balance would fall ==\n"
}
