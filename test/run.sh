#!/bin/sh
# Runs the built program, $PROGRAM, with the Python that it ships with. It runs in an empty folder.
set -eu

echo '{"carryover_months": 3, "tiers": [{"from_years": 0, "days_per_year": 24, "cap_days": 30}]}' > policy.json
printf 'employee,date,event,hours\nann,2023-01-01,hired,40\nann,2023-06-16,hours,20\n' > staff.csv

"$PROGRAM" staff.csv --policy policy.json --as-of 2023-06-30 > out
grep -qx 'Closing balance  96:00  92:00' out
grep -qx 'The cause: on 2023-06-16, the working week changed to 20:00.' out

code=0
"$PROGRAM" missing.csv --policy policy.json --as-of 2023-06-30 2> err || code=$?
test "$code" = 2
grep -q 'no such file or folder' err

"$PROGRAM" --help | grep -q usage
