# Reviews

## 2027-01-07, of 7db4dd0

### What was tried

- 26,000 random careers in shuffled files, with `--explain`, against a separately written day-by-day
  model. Both formulas' totals, the month of parting, the explanation's dated lines, the lines that
  cancel, who is listed for review and `Mainly` all matched. Each cause that was a row was also taken
  out of its history, to see whether the difference changed. That showed the bug below.
- The cases of examples.jsonl, ticket.jsonl and turns.jsonl. All match, but for the one example that
  the ticket replaces.
- Odd files: a byte order mark, CR and CRLF, blank lines, stray quotes, short and long rows, a repeated
  column, a file joined to itself, odd names and rows of the same day that conflict. Also extreme
  policies, the years 26 and 9999, a pipe for input and a full disk for output. Each was read rightly,
  or refused with a message.
- Timing, with carryover of 3 to 60 months. An explained run takes about as long as a plain one.

### Bugs

**1. An anniversary or a change of hours on the first day of unpaid leave is blamed for what the leave
cost.** The balances are right. With sample/policy.json and `--as-of 2026-06-30`:

    employee,date,event,hours
    Al,2024-06-16,hired,40
    Al,2024-12-02,vacation,104
    Al,2025-12-01,vacation,192
    Al,2026-06-16,leave,
    Bea,2026-01-01,hired,40
    Bea,2026-06-16,hours,48
    Bea,2026-06-16,leave,

Both balances fall by 8:00, from 96:00 to 88:00.

- The right answer, for both: `The cause: on 2026-06-16, unpaid leave began.` SPEC.md asks for "the
  first event that made them differ", as does rule 7 of NOTES.md. Neither of them works a day on the
  new terms. Without Bea's `hours` row, or without the tier that Al reaches, the totals are the same
  and the program names the leave.
- What it printed: `The cause: on 2026-06-16, service reached 2 years.` for Al, and `The cause: on
  2026-06-16, the working week changed to 48:00.` for Bea. So a fall is put down to something that
  could only have raised the balance. With `--explain`, the same statement's only line is `earned on
  unpaid leave`, and `Mainly` is `leave`.

NOTES.md can be read as allowing this: it names the earlier of two events that would each part the
balances alone, and puts leave later in the day. But these begin at the same moment, and the named
one never changed either balance on any day.

### For the owner to decide

README.md or NOTES.md names each of these, so they aren't counted as bugs.

- **Long carryover costs more than the "several times" in README.md.** 1,000 employees who each take
  23 single days a year, for 10 years, took 6 seconds with `carryover_months` at 3, 73 seconds at 36,
  and 187 seconds at 60.
- **A vacation row that spans an expiry gives too high a new balance, with no warning.** With the
  sample policy, a hire on 2025-01-01 at 40 hours, and 40 hours taken from 2026-03-30, the new balance
  on 2026-04-30 is 64:00. Recorded as 16 hours in March and 24 in April, it's 40:00.
- **A vacation row that's given twice is charged twice, with no warning,** as when two exports overlap.
- **Someone hired after `--as-of` is left out, with no warning.** If that's their only row, a slip such
  as 2062 for 2026 drops them from the statements and the review.
- **Of `-2:00`, `-2:00` and `+2:00` under one name, the first stays,** though the ticket's words would
  leave out all three. That keeps the table adding up. It's the open question in NOTES.md.
