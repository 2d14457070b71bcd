# Reviews

## 2027-01-07, of 7db4dd0

### What was tried

- 26,000 random careers in shuffled files, with `--explain`, against a separately written day-by-day
  model. Both formulas' totals, the month of parting, the explanation's dated lines, the lines that
  cancel, who is listed for review and `Mainly` all matched. Each cause that was a row was also taken
  out of its history, to see whether the difference changed. That showed the bug below.
- The cases of examples.jsonl, ticket.jsonl and turns.jsonl. All match, but for the one example that
  the ticket replaces.
- Odd files: a byte order mark, CR and CRLF, blank lines, stray quotes, short and long rows, a repeated
  column, a file joined to itself, odd names and rows of the same day that conflict. Also extreme
  policies, the years 26 and 9999, a pipe for input and a full disk for output. Each was read rightly,
  or refused with a message.
- Timing, with carryover of 3 to 60 months. An explained run takes about as long as a plain one.

### Bugs

**1. An anniversary or a change of hours on the first day of unpaid leave is blamed for what the leave
cost.** The balances are right. With sample/policy.json and `--as-of 2026-06-30`:

    employee,date,event,hours
    Al,2024-06-16,hired,40
    Al,2024-12-02,vacation,104
    Al,2025-12-01,vacation,192
    Al,2026-06-16,leave,
    Bea,2026-01-01,hired,40
    Bea,2026-06-16,hours,48
    Bea,2026-06-16,leave,

Both balances fall by 8:00, from 96:00 to 88:00.

- The right answer, for both: `The cause: on 2026-06-16, unpaid leave began.` SPEC.md asks for "the
  first event that made them differ", as does rule 7 of NOTES.md. Neither of them works a day on the
  new terms. Without Bea's `hours` row, or without the tier that Al reaches, the totals are the same
  and the program names the leave.
- What it printed: `The cause: on 2026-06-16, service reached 2 years.` for Al, and `The cause: on
  2026-06-16, the working week changed to 48:00.` for Bea. So a fall is put down to something that
  could only have raised the balance. With `--explain`, the same statement's only line is `earned on
  unpaid leave`, and `Mainly` is `leave`.

NOTES.md can be read as allowing this: it names the earlier of two events that would each part the
balances alone, and puts leave later in the day. But these begin at the same moment, and the named
one never changed either balance on any day.

### For the owner to decide

README.md or NOTES.md names each of these, so they aren't counted as bugs.

- **Long carryover costs more than the "several times" in README.md.** 1,000 employees who each take
  23 single days a year, for 10 years, took 6 seconds with `carryover_months` at 3, 73 seconds at 36,
  and 187 seconds at 60.
- **A vacation row that spans an expiry gives too high a new balance, with no warning.** With the
  sample policy, a hire on 2025-01-01 at 40 hours, and 40 hours taken from 2026-03-30, the new balance
  on 2026-04-30 is 64:00. Recorded as 16 hours in March and 24 in April, it's 40:00.
- **A vacation row that's given twice is charged twice, with no warning,** as when two exports overlap.
- **Someone hired after `--as-of` is left out, with no warning.** If that's their only row, a slip such
  as 2062 for 2026 drops them from the statements and the review.
- **Of `-2:00`, `-2:00` and `+2:00` under one name, the first stays,** though the ticket's words would
  leave out all three. That keeps the table adding up. It's the open question in NOTES.md.

## 2027-01-07, of f02adcf

The code is as it was for the review above, so that review's bug is still there.

### What was tried

- The cause, on 20,000 random careers with many changes on the 1st, vacation on the day of a change,
  and balances at the cap. Each cause was set against the day from which a separate day-by-day model
  has the balances apart. Reading the shorter of those that disagreed showed the bug below.
- The printed parts that the last review didn't list, on 8,000 more careers, some with tiers that fall
  or carryover that never expires: the periods, the parting month's figures, and each carryover with
  its date. All matched the model. The report stayed the same, byte for byte, when periods were cut by
  a repeated `hours` row or by a return and a leave on one day. A parting in a finished month read the
  same 400 days later, and 40 runs with `--employee` matched the full report.
- The released program, moved, reached through a link, with an empty environment, and with decoy
  Python modules in its folder of work and in `PYTHONPATH`. Also Python paused for 70 seconds, and the
  history emptied during a run. The report didn't change. With Python killed, main.foreign missing or
  the output closed, it gave the exit code that README.md gives.
- Dates and times in other forms, ids such as `007` and `7`, control characters in names, a file that
  isn't UTF-8, and policies with a repeated, missing or fractional value. Each was read rightly, or
  refused with a message, but for the two cases below.
- Timing. 1,000 careers of 40 years took 24 seconds, and 32 with nothing ever expiring.

### Bugs

**1. A cut in hours on the 1st is blamed for what a vacation on that day did.** The balances are
right. With sample/policy.json and `--as-of 2026-03-31`:

    employee,date,event,hours
    Dee,2025-01-01,hired,40
    Dee,2026-02-01,hours,20
    Dee,2026-02-01,vacation,120

The balances part in March 2026, at 8:00 and 32:00. Both formulas earn 224:00 and lose nothing to the
cap. Only what expired differs: 96:00 against 72:00.

- The right answer: `The cause: on 2026-02-01, 120:00 of vacation was taken.` SPEC.md asks for "the
  first event that made them differ", as does rule 7 of NOTES.md. Both formulas apply a change on the
  1st from that same day, and the lower cap never takes a minute. All of the difference is that the old
  formula paid 24:00 of the vacation from 2026's days. With 32 in place of 20, or with no `hours` row,
  the same figure differs in the same month, and the program names the vacation.
- What it printed: `The cause: on 2026-02-01, the working week changed to 20:00.` The same statement
  shows equal earnings and no loss to the cap, so nothing in it bears that out.

Had Dee taken no vacation, the cut would have parted the balances, through the cap, in February. So
NOTES.md's "if each would part them alone, the earlier is named" comes close. But it goes on that "the
figure that it made differ has to differ", and here the cut made none differ. Unlike the last review's
bug, this needs no leave, and no change inside a month.

### For the owner to decide

- **`Mainly` can say `leave` when the leave cost nothing.** Take the sample policy with
  `carryover_months` at 12, and `--as-of 2026-06-30`. Gus is hired on 2025-01-01 at 40 hours, is on
  leave from 2026-06-03, and on 2026-06-25 returns and takes 32 hours. His balance falls from 224:00 to
  211:12, and `Mainly` is `leave`, with a line of `-11:44`. But he was at the cap, so without the leave
  both balances are exactly the same as with it, and `Mainly` is `cap`. This follows the rules for
  lines in NOTES.md. README.md's "never puts a fall down to something that cost nothing" is true only
  of the lines' sums.
- **Carryover expires during unpaid leave, when it can't be taken.** With the sample policy, someone
  hired on 2025-01-01 at 40 hours, who takes no vacation and is on leave from 2026-01-01 until
  2026-04-01, loses all 192:00. Both formulas do that, so they aren't listed for review. NOTES.md names
  the rule.
- **A decimal comma can lose part of a vacation, with no warning.** If the header has a further column,
  as in `employee,date,event,hours,`, the row `A,2026-02-02,vacation,7,5` is charged 7:00. It's valid
  CSV, and a spreadsheet would have quoted the cell, so it takes a row typed by hand.
- **A header with spaces after its commas is refused,** though spaces around other cells are allowed.
  The message says that it "must name the columns employee, date, event and hours", which it does.
- **The largest run can take twice README.md's "about 50 seconds".** 10,000 employees who each take 24
  single days a year, for 10 years, took 111 seconds with the sample policy.
