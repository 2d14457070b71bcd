# Notes

## Open questions for the owner

- Should a vacation be named where earnings differ as well as what expired? Someone is hired on
  2025-01-01 at 40 hours, goes to 20 and takes 120 on 2026-02-01, and goes to 24 on 2026-03-16. With
  the sample policy, the cause is the cut to 20, though its cap took nothing. Rule 14 doesn't cover
  that, and all other causes were to stay as they are, so for now it's the cut.
- Should higher hours on a leave's first day be named for someone who is already at the cap? The leave
  costs nothing, and the balances part once they're back and earning under the higher cap. For now the
  cause is the return, for the same reason.

## Rules that must always hold

1. Every minute that I earned was taken, expired, was lost to the cap, or is still mine.
2. Cutting one of my periods in two, without changing its terms, never changes my result.
3. If my balance would fall, I'm listed for review.
4. My vacation is paid from my oldest days, and no day expires before its date.
5. The cap only stops me from adding to my balance. It never takes what I already have.
6. Rounding never costs me a minute.
7. My statement names the first month in which the balances differ, and the event that did it.
8. The lines of my explanation add up, to the minute, to the difference between my two balances.
9. Rounding never hides a real difference: that line is at most one minute for each of my periods.
10. Asking for an explanation changes none of my figures, nor whether I'm listed for review.
11. My explanation never shows two lines that cancel each other.
12. A line that nothing cancels is always shown, with its own dates and figures.
13. What my leave cost is never blamed on new hours or an anniversary on its first day.
14. If only what expired differs in the month when my balances part, the cause is a vacation.
15. Spaces around a name never change a report.

## Other rules that a user would notice

- Balances are for the end of the `--as-of` day, after that night's expiry. Later rows are checked,
  but don't count, and someone who is hired later gets no statement.
- The balances are compared at the end of each month, and on the `--as-of` day. Both formulas prorate
  the month of the hire, and a month that `--as-of` cuts short. The old one applies its cap on that
  day, as if the month had ended.
- A parting of one minute counts, even if a larger one follows. One that's gone by the month's end
  doesn't, so a statement for the 10th can show a parting that one for the 30th doesn't.
- If it takes two events to part the balances, the earlier is named if they were still apart on the
  eve of the later, and otherwise the later. If each would part them alone, the earlier is named.
  Either way, the figure that it made differ has to differ at the end of that month.
- A leave that begins inside a month is named ahead of new hours or an anniversary on its first day,
  even if the employee returns in that month. Such a change is named only for its cap: a lower one
  that cuts the old balance in a later month, or a higher one that lets the new balance pass the old,
  where they'd otherwise have closed that month equal.
- If only what expired differs and the replays name no vacation, the cause is the first one that the
  old formula could pay from newer days than those that expired. If there's none, the run stops as it
  does for any bad answer from the old module.
- If the balances first part by one minute of earnings, the cause is the first change inside a month
  since the formulas last carried the same part of a minute. That can be years earlier. If a larger
  difference comes in the same month as such a minute, its cause is named instead.
- A statement gives the first parting even if the balances agree again by now.
- A day's events apply in this order: hire or anniversary, return, hours, leave, vacation. The day's
  earnings come after them.
- Repeated vacation rows all count.
- Vacation may be taken in advance. The balance goes below zero, and later earnings repay it.
- If the cap falls below the balance, the new formula adds nothing until the balance is under it.
- Carryover expires during unpaid leave too.
- A row that's malformed, or that contradicts another, stops the whole run, and its line is named.
  That includes vacation during unpaid leave, and two different working weeks from the same day.
- A leave that begins on the day of a return continues the earlier leave.
- A working week is at most 168 hours, a vacation row at most a year's hours, and a tier's
  `days_per_year` at most 366.
- Someone who was hired on 29 February has their anniversary on 1 March in other years.
- The cap is rounded down to a whole minute. A part of a minute is carried forward, and isn't shown.
- Employees are told apart by their exact name or id, apart from spaces around it. Statements are in
  the byte order of those names, and the review list has the largest fall first.
- An explanation covers the months after the last month's end at which the balances were equal, or
  every month if there's none. If they're equal on the `--as-of` day, there's nothing to explain.
- Each of its months, cut short by the hire and `--as-of`, has a line for each period's part of it,
  then one for the cap, then one for expiry. A line whose Change is zero is left out.
- A line of earnings sets the period's terms against those of the month's first day, and rounds what
  each earns to the nearest minute, halves up. Leave, in the period or else on that first day, is
  named ahead of hours and seniority. A new tier with the same days a year isn't new seniority.
- Two dated lines cancel if they count under the same name for `Mainly` and their Changes are exact
  opposites. Going down the table, each cancels the nearest opposite above it that's still there. Both
  are left out, and the rest keep their order. If none stays, the table still has its header,
  `rounding` and `in all`.
- The `rounding` line is what the other lines leave over. It can be below zero without breaking rule
  6, since the lines are rounded, while the balances carry their part of a minute forward.
- If the old module's figures can't be explained within rule 9, or have days expire in the wrong
  month, an explained run stops as it does for any bad answer from that module.
- `Mainly` names the lowest sum of an employee's lines. Hours with seniority count as `hours`, and a
  tie goes to the first of `leave`, `hours`, `seniority`, `cap`, `expiry` and `rounding`.
