# Notes

There are no open questions for the owner.

## Rules that must always hold

1. Every minute that I earned was taken, expired, was lost to the cap, or is still mine.
2. Cutting one of my periods in two, without changing its terms, never changes my result.
3. If my balance would fall, I'm listed for review.
4. My vacation is paid from my oldest days, and no day expires before its date.
5. The cap only stops me from adding to my balance. It never takes what I already have.
6. Rounding never costs me a minute.
7. My statement names the first month in which the balances differ, and the event that did it. What
   my leave cost is never blamed on new hours or an anniversary on its first day, and if only what
   expired differs in that month, the cause is a vacation.
8. The lines of my explanation add up, to the minute, to the difference between my two balances.
   Its `rounding` line is at most one minute for each of my periods, so it hides no real difference.
9. My explanation never shows two lines that cancel each other, and it always shows a line that
   nothing cancels, with its own dates and figures.
10. Asking for an explanation changes none of my figures, nor whether I'm listed for review.
11. Spaces around a name never change a report.

## Other rules that a user would notice

### The input

- A row that's malformed, or that contradicts another, stops the whole run, and its line is named.
  That includes vacation during unpaid leave, and two different working weeks from the same day.
  Of several, a decimal comma is named first, then any other malformed row, then a contradiction. Broken
  quotes can be named ahead of them all.
- Rows after `--as-of` are checked, but don't count, and someone who is hired later gets no statement.
- A day's events apply in this order: hire or anniversary, return, hours, leave, vacation. The day's
  earnings come after them. A leave that begins on the day of a return continues the earlier leave.
- Repeated vacation rows all count.
- A working week is at most 168 hours, a vacation row at most a year's hours, and a tier's
  `days_per_year` at most 366.
- Employees are told apart by their exact name or id. Statements are in the byte order of those
  names, and the review list has the largest fall first.

### The balances

- Balances are for the end of the `--as-of` day, after that night's expiry. Both formulas prorate the
  month of the hire, and a month that `--as-of` cuts short. The old one applies its cap on that day,
  as if the month had ended.
- Vacation may be taken in advance. The balance goes below zero, and later earnings repay it.
- Carryover expires during unpaid leave too.
- Someone who was hired on 29 February has their anniversary on 1 March in other years.
- The cap is rounded down to a whole minute. The part of a minute that's carried forward isn't shown.

### The parting and its cause

- A statement gives the first parting, even if it's of one minute, or the balances agree again by now.
  One that's gone by the month's end doesn't count, so a statement for the 10th can show a parting
  that one for the 30th doesn't.
- Where several events could be the cause, these rules choose one, in this order:
  1. A minute of earnings is traced to the first change inside a month since the formulas last
     carried the same part of a minute, which can be years earlier. If a larger difference comes in
     the same month as such a minute, its cause is named instead.
  2. If it takes two events to part the balances, the earlier is named if they were still apart on the
     eve of the later, and otherwise the later. If each would part them alone, the earlier is named.
     Either way, the figure that it made differ has to differ at the end of that month.
  3. If only what expired differs and that event isn't a vacation, the cause is the first one that
     the old formula could pay from newer days than those that expired.
  4. A leave that begins inside a month comes ahead of a change on its first day, even if the employee
     returns in that month. The change's cap counts only if it's a lower one that cuts the old balance
     in a later month, or a higher one that lets the new balance pass the old, where they'd otherwise
     have closed that month equal.

### The explanation

- Each of its months, cut short by the hire and `--as-of`, has a line for each period's part of it,
  then one for the cap, then one for expiry. If the balances are equal on the `--as-of` day, there's
  nothing to explain.
- A line of earnings rounds half a minute up. Leave, in the period or else on the month's first day,
  is named ahead of hours and seniority. A new tier with the same days a year isn't new seniority.
- If every dated line cancels, the table still has its header, `rounding` and `in all`.
- The `rounding` line can be below zero without breaking rule 6, since the lines are rounded, while
  the balances carry their part of a minute forward.
- For `Mainly`, hours with seniority count as `hours`, and a tie goes to the first of `leave`, `hours`,
  `seniority`, `cap`, `expiry` and `rounding`.
