import ./samples { date }

test "a month has its own figures, and is cut short by the hire and the given day" {
  first = Totals { earned: 10, taken: 1, expired: 2, lost_to_cap: 3, remaining: 4 }
  second = Totals { earned: 30, taken: 3, expired: 6, lost_to_cap: 9, remaining: 12 }
  running = Both<List<Totals>> { by_old: [first, second], by_new: [first, first] }
  (hired, as_of) = (date("2023-12-11"), date("2024-01-20"))
  months = all(running, hired, as_of)

  expect months.map(month => "{month.first} {month.last} {month.gap()}")
    == ["2023-12-11 2023-12-31 0", "2024-01-01 2024-01-20 -8"]
  expect months[1].figures == Both {
    by_old: Figures { earned: 20, taken: 2, expired: 4, lost_to_cap: 6, remaining: 12 },
    by_new: Figures { earned: 0, taken: 0, expired: 0, lost_to_cap: 0, remaining: 4 },
  }

  expect last(running, hired, as_of) == months[1]
}
