# Vacation Earned to Date

Works out each employee's vacation balance by the old formula and by a new one. Each employee gets a
statement with both balances, the month in which they first part, and the event that did it. Anyone
whose balance would fall is listed for review at the end.

    stet release    # needs Python 3.11 or later and a C compiler; ship all of out/
    out/main sample/staff.csv --policy sample/policy.json --as-of 2026-12-31
    out/main sample/staff.csv --policy sample/policy.json --as-of 2026-12-31 --employee "Bo Chen"

The last command prints one statement, and no review list. Part of it reads:

    The balances first part in March 2025.
    The cause: on 2025-02-17, 22:30 of vacation was taken.

    In March 2025      Old    New
    Earned           15:00  15:00
    Taken             0:00   0:00
    Expired          29:16   6:46
    Lost to the cap   0:00   0:00
    Closing balance  22:30  45:00

The exit code is 0 for a report, even if people are listed for review, 1 if the old module fails, 2
for bad input and 3 if output was lost. 10,000 employees with 2.4 million rows take about 50 seconds,
mostly in Python.

## Input

The history is a CSV file with the columns `employee`, `date`, `event` and `hours`. Its rows may be
in any order. Times are written as `40` or `37:30`, both here and in the statements.

| event | date | hours |
|-|-|-|
| `hired` | the first day of work | the working week |
| `hours` | the first day of a changed job | the new working week |
| `leave` | the first day of unpaid leave | empty |
| `returned` | the first day back | empty |
| `vacation` | the day on which it's charged | the time taken |

The policy is a JSON file like sample/policy.json. Each tier gives the `days_per_year` and the
`cap_days` that apply `from_years` of service on. A day is a fifth of the employee's working week. A
year's unused days expire when `carryover_months` of the next year have passed, so 3 means the end
of 31 March, and 0 means that nothing is carried over.

## The two formulas

Both take length of service from the old module, legacy/old_vacation.py, in which each day of unpaid
leave puts the later anniversaries back by a day. In both, a whole month earns a twelfth of the year.

| | Old | New |
|-|-|-|
| A change of hours, tier or unpaid leave | waits for the next 1st | counts from its own day |
| Earnings | are credited at the month's end | are spread evenly over the month's calendar days |
| The cap | cuts the balance at the month's end | only stops earnings, day by day |
| Vacation is paid from | the newest days | the oldest days |

To find the cause, the command replays both formulas without the latest events, leaving out one more
each time, until that month's balances agree, or the figures that differ in it do. It names the last
event to go.

## What's proved

These are about the new formula's figures, before they're printed.

- Minutes earned equal minutes taken, expired, lost to the cap and remaining, in every month.
- Cutting any period in two without changing its terms gives the same totals and carryover.
- Vacation is never paid from one year's days while an older year's are left.
- Crediting a day's earnings never lowers the balance or takes it over the cap, and loses nothing
  unless the balance reaches the cap.
- The daily rate makes a whole month exactly a twelfth of the year, and crediting it never rounds
  away a part of a minute.
- Of the employees who are compared, those picked for review are exactly those whose new balance is
  lower than their old one. If the two balances differ, a month and a cause are always given.

## What's tested or checked

Reading the files, cutting a history into periods, applying the right terms, vacations and expiry on
each day, naming the right month and cause, and printing are only tested. The new formula is compared
with a model that tracks single minutes, on generated careers. The Python is only tested. Every run
checks that its anniversaries are in order, and that it gives totals that add up for each month.
