# Notes

## Open questions for the owner

- **Is this the old formula?** SPEC.md has the builder write the old module, and doesn't say what it
  does. It credits a month at a time on the terms of the month's first day, cuts the balance down to
  the cap at each month's end, and spends the newest days first.
- **What happens when someone leaves?** SPEC.md has no leaving, payout or rehire, so a history can't
  record one. Give the command current staff only.
- **May vacation be taken before it's earned?** It's recorded, since it happened. The balance goes
  below zero, and later earnings repay it.
- **What if fewer hours put the cap below the balance?** The employee keeps the balance, and adds
  nothing to it until it's under the cap.
- **Does unpaid leave stop the carryover clock?** No. Carryover expires during leave too.
- **Should a parting of one minute count?** It does, even if it only comes from rounding. The
  statement then explains that minute, and not a larger difference in a later month. The alternative
  is to pass over such partings.
- **Should a difference that's gone by the month's end count?** It doesn't. So at the cap, a statement
  for the 10th can show a parting, and one for the 30th say that the balances have never parted.

## Rules that must always hold

1. Every minute that I earned was taken, expired, was lost to the cap, or is still mine.
2. Cutting one of my periods in two, without changing its terms, never changes my result.
3. If my balance would fall, I'm listed for review.
4. My vacation is paid from my oldest days, and no day expires before its date.
5. The cap only stops me from adding to my balance. It never takes what I already have.
6. Rounding never costs me a minute.
7. My statement names the first month in which the balances differ, and the event that did it.

## Other rules that a user would notice

- Balances are for the end of the `--as-of` day, after that night's expiry. Later rows are checked,
  but don't count, and someone who is hired later gets no statement.
- The balances are compared at the end of each month, and on the `--as-of` day. Both formulas prorate
  the month of the hire, and a month that `--as-of` cuts short. The old one applies its cap on that
  day, as if the month had ended.
- If it takes two events to part the balances, the earlier is named if they were still apart on the
  eve of the later, and otherwise the later. If each would part them alone, the earlier is named.
  Either way, the figure that it made differ has to differ at the end of that month.
- If the balances first part by one minute of earnings, the cause is the first change inside a month
  since the formulas last carried the same part of a minute. That can be years earlier. If a larger
  difference comes in the same month as such a minute, its cause is named instead.
- A statement gives the first parting even if the balances agree again by now.
- A day's events apply in this order: hire or anniversary, return, hours, leave, vacation. The day's
  earnings come after them.
- A vacation row is charged in full on its date. Record one that spans an expiry as two rows.
  Repeated vacation rows all count.
- A row that's malformed, or that contradicts another, stops the whole run, and its line is named.
  That includes vacation during unpaid leave, and two different working weeks from the same day.
- A leave that begins on the day of a return continues the earlier leave.
- A working week is at most 168 hours, a vacation row at most a year's hours, and a tier's
  `days_per_year` at most 366.
- Someone who was hired on 29 February has their anniversary on 1 March in other years.
- The cap is rounded down to a whole minute. A part of a minute is carried forward, and isn't shown.
- Employees are told apart by their exact name or id, apart from spaces around it. Statements are in
  the byte order of those names, and the review list has the largest fall first.
