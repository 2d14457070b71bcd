# Vacation Earned to Date

This command is for an employer who is replacing an old vacation formula with a new one, and has to
show staff what that does to their balances. It reads everyone's employment history, and works out
each balance by both formulas. Each employee gets a statement with both balances, the month in which
they first part, and the event that did it. Anyone whose balance would fall is listed for review.

## Running it

To build it, you need Stet, Python 3.11 or later and a C compiler. Run these from the project's top
folder. The first builds the command in out/, and the second reports on three sample employees.

    stet release
    out/main sample/staff.csv --policy sample/policy.json --as-of 2026-12-31

The report has a statement for each of them, and it ends with the review list:

    == For review: 2 of 3 balances would fall ==

    Employee     Old     New   Fall  Parted
    Ann Berg  112:00  101:09  10:51  2026-05
    Bo Chen    63:45   63:27   0:18  2025-03

To print one statement and no review list, name the employee:

    out/main sample/staff.csv --policy sample/policy.json --as-of 2026-12-31 --employee "Bo Chen"

That statement ends with where and why the balances first parted:

    The balances first part in March 2025.
    The cause: on 2025-02-17, 22:30 of vacation was taken.

    In March 2025      Old    New
    Earned           15:00  15:00
    Taken             0:00   0:00
    Expired          29:16   6:46
    Lost to the cap   0:00   0:00
    Closing balance  22:30  45:00

To use the command on another machine, copy all of out/.

## Input

The command reads two files, a history and a policy, and counts to the end of the `--as-of` day.

The history is a CSV file with the columns `employee`, `date`, `event` and `hours`. Its rows may be
in any order. Times are written as `40` or `37:30`, both here and in the statements.
Spaces and tabs are ignored around a cell, a column's name and the value of `--employee`. A column
that's named only with spaces has no name, and two columns of the same name are refused.

| event | date | hours |
|-|-|-|
| `hired` | the first day of work | the working week |
| `hours` | the first day of a changed job | the new working week |
| `leave` | the first day of unpaid leave | empty |
| `returned` | the first day back | empty |
| `vacation` | the day on which it's charged | the time taken |

**Split a vacation that spans an expiry into two rows,** one for the days up to the expiry and one for
those after it. A row is charged in full on its date, so otherwise the later days are paid from
carryover that should have expired, and the new balance is too high, with no warning. With the sample
policy, someone who was hired on 2025-01-01 at 40 hours and takes 40 from 2026-03-30 has 64:00 on
2026-04-30. Recorded as 16 in March and 24 in April, it's 40:00, which is right.

Other columns are ignored, with one exception. A decimal comma, as in `7,5`, spills into the column
just after `hours`, so if that has no name, a row with anything but spaces in it is refused. **If it has
a name, the slip can't be told from a note,** and `7,5` is read as 7:00 with no warning.

Leaving can't be recorded, so give the command current staff only.

The policy is a JSON file like sample/policy.json. Each tier gives the `days_per_year` and the
`cap_days` that apply `from_years` of service on. A day is a fifth of the employee's working week. A
year's unused days expire when `carryover_months` of the next year have passed, so 3 means the end
of 31 March, and 0 means that nothing is carried over.

## The two formulas

Both take length of service from the old module, legacy/old_vacation.py, in which each day of unpaid
leave puts the later anniversaries back by a day. In both, a whole month earns a twelfth of the year.

| | Old | New |
|-|-|-|
| A change of hours, tier or unpaid leave | waits for the next 1st | counts from its own day |
| Earnings | are credited at the month's end | are spread evenly over the month's calendar days |
| The cap | cuts the balance at the month's end | only stops earnings, day by day |
| Vacation is paid from | the newest days | the oldest days |

## The named cause

The balances are compared at the end of each month, and on the `--as-of` day. For the first month in
which they differ, the statement names one event as the cause. The command finds it by these rules,
which src/cause.stet applies in this order:

1. A difference of one minute in earnings can come from rounding, so it's traced to the change that
   left the formulas a part of a minute apart.
2. For any other difference, the command replays both formulas without the latest events, leaving out
   one more each time, until that month's balances agree, or the figures that differ in it do. It names
   the last event to go. If that difference was already there on the day before the event, it searches
   again as of that day.
3. If only what expired differs, the cause is a vacation that the old formula paid from newer days.
4. Where a leave's days part the balances, the leave is named, and not new hours or an anniversary on
   its first day. Such a change is named only for the cap that it sets.

The named cause has two known limits. To see what makes up the difference, use `--explain`, which the
next section describes.

- **A cut in hours can be named for what a vacation did,** if earnings differ in that month as well as
  what expired. With the sample policy, someone is hired on 2025-01-01 at 40 hours, goes to 20 and
  takes 120 on 2026-02-01, and goes to 24 on 2026-03-16. The cause is the cut to 20, though its cap
  took nothing.
- **The return from a leave is named for someone who is already at the cap,** and not higher hours on
  the leave's first day. The leave costs them nothing, and the balances part once they're back and
  earning under the higher cap.

## Explaining today's difference

With `--explain`, each statement ends with all that has made the balances differ since a month last
closed with them equal, or since the hire if none has. It works with `--employee` or without it.

    out/main sample/staff.csv --policy sample/policy.json --as-of 2026-12-31 --employee "Ann Berg" --explain

That statement ends with this table:

    Since the balances last agreed, on 2026-04-30:

    From        To          Reason                    Old   New  Change
    2026-05-11  2026-05-31  earned on unpaid leave  10:50  0:00  -10:50
                            rounding                              -0:01
                            in all                               -10:51

| Reason | Old and New are |
|-|-|
| `earned` on or after unpaid leave, or with new hours, seniority or both | what those days earn on the terms of the month's first day, and on their own, to the nearest minute |
| `lost to the cap` | what each formula lost in that month |
| `expired from` a year | what expired by each formula that night |

Change is what a line adds to the new balance, as against the old, and `rounding` is what the lines
leave over. A line whose Change is zero is left out.

The review list gains the column `Mainly`. Each line counts under one of `leave`, `hours`,
`seniority`, `cap`, `expiry` and `rounding`, and `Mainly` is the name whose lines have the lowest sum.
That isn't always something that cost the employee anything in the end. It can say `leave` for someone
at the cap, who would have the same balances without that leave.

Two dated lines that count under the same name, and whose Changes are exact opposites, cancel, as when
the same time just expired a year later. Both are left out, and the rest keep their order. Each line
cancels only the nearest opposite above it that's still there, so of `-2:00`, `-2:00` and `+2:00`, the
first stays.

## Exit codes and speed

| Exit code | Meaning |
|-|-|
| 0 | The report was printed, even if people are listed for review. |
| 1 | The old module failed, or gave an answer that can't be right. |
| 2 | The input is bad, or a part of out/ is missing. |
| 3 | Some of the output was lost. |
| 101 | The command crashed, as it does when Python is killed. |

With 3 months of carryover, 10,000 employees with 2.4 million rows take a minute or two, mostly in
Python. `--explain` adds little to that.

**Carryover that lasts for years makes a run far slower,** because each row between a cause and its
parting costs a replay. For 200 employees who take 23 single days a year for 10 years, a run took about
1 second with 3 months of carryover, and 40 seconds or more with 60.

## What's proved

The compiler has proved the statements below for every input, apart from the parts that they call
tested or checked. The proofs start from the events that were read from the file and the old module's
answers, and stop at the figures, before they're printed. They hold for every run that gets that far,
and don't rule out a crash.

**Periods**
- An employee's timeline is in date order, begins with their only hire, and has each of their events
  up to `--as-of` once. Its anniversaries are exactly those that the old module gave.
- Their periods cover each day from the hire to `--as-of` exactly once, with that day's hours, tier
  and unpaid leave. A period ends only where one of those changes, or on `--as-of`.
- Cutting any period in two without changing its terms gives the same totals and carryover by the new
  formula. The old one doesn't use periods.

**The new formula, on every day of a career.** src/diary.stet states these rules, and the monthly
totals and the carryover are proved to be what those days add up to.
- Minutes earned equal minutes taken, expired, lost to the cap and remaining, in every month.
- Each vacation is charged once, on its date.
- A whole month earns exactly a twelfth of the year. The minutes earned to date are the exact amount,
  less only the part of a minute that's carried forward.
- The cap takes only from a day's own earnings, and only what wouldn't fit under it.
- Nothing expires except at the end of a year's last day for carryover. What expires then is exactly
  what's left of that year's days, when every vacation is paid from the oldest. No carryover is kept
  past that day.

**The comparison**
- Both formulas are run on the same timeline and policy, and the totals are their last month's.
- The balances are said to part exactly if they differ at the end of some month, or on `--as-of`. The
  first such month is named, with its own figures.
- The cause is one of the employee's events, from that month or earlier. If the balances part by one
  minute of earnings, it's never the hire, a vacation or an event on the 1st. That it made the
  balances differ, and was the first event to do so, is only tested.
- Take a leave that begins after the 1st. New hours or an anniversary on its first day are never named
  for a minute of earnings. Nor are they named if the balances part in that same month, unless the new
  one is higher and lost less to the cap. That the cap is what parted them whenever such a change is
  named is only tested.
- If only what expired differs in the month of the parting, the cause is a vacation. Finding one is
  checked on every run, and that it's the right one is only tested.
- Every history that's selected is compared. Those picked for review are exactly those whose new
  balance is lower than their old one.

**The explanation**
- All of the above holds with `--explain` and without it.
- Its lines and `rounding` add up to the new balance less the old, and no line has a Change of zero.
  `rounding` is whatever the lines leave over. That it's at most a minute for each period is checked
  on every explained run.
- No two of its lines cancel. A line that nothing cancels is kept as it was, and leaving out the
  others doesn't change the sum under any name, such as `leave` or `hours`.
- `Mainly` is the name with the lowest sum, or the first of any that tie. For a fall, the lines under
  that name add up to less than zero.

The rules about lines take them as they were found. Finding them, which name each counts under,
their order, and which of several equal ones stays are only tested.

## What's tested or checked

These are only tested, on examples and on generated careers:
- **The old module,** which is Python. Its anniversaries are compared with a count of the days
  served, and its balances with a model that tracks single minutes. The new formula has such a model
  too, in src/models.tests.
- **That the cause is the right event.** It has to have made a difference to the balances, or have
  cost minutes that the cap would otherwise have taken. Where nothing expires or is lost to the cap,
  the events before it mustn't have parted the balances in that month already. Where something does,
  that's tested only on histories that are built around a known cause. A statement for the day before
  it mustn't show that difference yet. A minute of earnings has to be traced to the change that left
  a part of a minute behind. A change on a leave's first day has to have set a cap that would matter.
- **An explanation's months, and each line's dates, reason and figures.** They're compared with a
  model that goes day by day. An explained run is also compared with a plain one.
- **Reading the history and printing.** The command's printed totals and review list are compared
  with the models. Spaces around a name mustn't change a report, and a decimal comma has to be refused
  wherever `hours` and the unnamed column after it stand.

Reading the policy, choosing who gets a statement, the rest of the wording and the exit codes are
tested on examples alone.

Every run checks that the old module's anniversaries are in order and within the employment, that it
gives totals that add up for each month, and that there's a vacation to name if only what expired
differs. An explained run also checks that rounding is at most a minute for each of the employee's
periods, and that the formulas differ in what expired only on a day of expiry. Otherwise it exits
with 1. That real histories always pass those checks is only tested.

To check all of this, run `stet prove --thorough` and then `stet test --thorough --scripts`. Those leave
out slow/larger.sh, which tries a larger staff and explains the longest career. Run `stet build` first.
