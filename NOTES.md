# Notes

## Open questions for the owner

- **Is this the old formula?** SPEC.md has the builder write the old module, and doesn't say what it
  does. It credits a month at a time on the terms of the month's first day, cuts the balance down to
  the cap at each month's end, and spends the newest days first.
- **What happens when someone leaves?** SPEC.md has no leaving, payout or rehire, so a history can't
  record one. Give the command current staff only.
- **May vacation be taken before it's earned?** It's recorded, since it happened. The balance goes
  below zero, and later earnings repay it.
- **What if fewer hours put the cap below the balance?** The employee keeps the balance, and adds
  nothing to it until it's under the cap.
- **Does unpaid leave stop the carryover clock?** No. Carryover expires during leave too.

## Rules that must always hold

1. Every minute that I earned was taken, expired, was lost to the cap, or is still mine.
2. Cutting one of my periods in two, without changing its terms, never changes my result.
3. If my balance would fall, I'm listed for review.
4. My vacation is paid from my oldest days, and no day expires before its date.
5. The cap only stops me from adding to my balance. It never takes what I already have.
6. Rounding never costs me a minute.
7. My statement names the first month in which the balances differ, and the event that did it.
