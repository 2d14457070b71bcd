#!/usr/bin/env python3
"""Runs the built program, $PROGRAM, on a large staff and on the longest possible career.

It checks the printed text: every column adds up, and the review list has exactly those who fall.
It runs again with --explain, whose lines have to add up, not cancel, and leave the rest as it was.
An argument sets the size of the staff. The longest career is explained only by slow/larger.sh.
"""

import json
import os
import random
import re
import subprocess
import sys
from datetime import date, timedelta

STAFF_SIZE = int(sys.argv[1]) if len(sys.argv) > 1 else 300
EXPLAIN_LONGEST = "--explain-longest" in sys.argv[2:]
LABELS = ["Earned", "Taken", "Expired", "Lost to the cap", "Closing balance"]

# Each line of an explanation counts under the first category whose word is in its reason.
CATEGORIES = {
    "leave": "leave",
    "hours": "hours",
    "seniority": "seniority",
    "cap": "cap",
    "expiry": "expired",
    "rounding": "rounding",
}


def career(name, rng):
    day = date(1987, 1, 1) + timedelta(rng.randrange(14000))
    yield f"{name},{day},hired,40"
    while (day := day + timedelta(rng.randrange(1, 60))).year < 2027:
        roll = rng.random()
        if roll < 0.02:
            yield f"{name},{day},leave,"
            day += timedelta(rng.randrange(1, 200))
            yield f"{name},{day},returned,"
        elif roll < 0.05:
            yield f"{name},{day},hours,{rng.choice(['20', '32', '37:30', '40'])}"
        else:
            yield f"{name},{day},vacation,{rng.choice([4, 8, 8, 16, 40])}"


def minutes(text):
    hours, rest = text.lstrip("-").split(":")
    return (int(hours) * 60 + int(rest)) * (-1 if text.startswith("-") else 1)


def sections(command):
    output = subprocess.run(command, check=True, stdout=subprocess.PIPE, text=True).stdout
    return re.split(r"^== ", output, flags=re.M)[1:]


def check_explanation(plain, explained, difference):
    """Takes one statement without --explain and with it. Returns the category with the lowest sum."""
    assert explained.startswith(plain), explained
    added = explained[len(plain) :].rstrip().splitlines()
    if difference == 0:
        assert added == ["There is no difference to explain."], explained
        return None

    *lines, in_all = added[3:]
    sums = dict.fromkeys(CATEGORIES, 0)
    shown = set()
    for line in lines:
        category = next(name for name, word in CATEGORIES.items() if word in line)
        change = minutes(line.split()[-1])
        assert (category, -change) not in shown, explained
        shown.add((category, change))
        sums[category] += change
    assert sum(sums.values()) == minutes(in_all.split()[-1]) == difference, explained
    assert abs(sums["rounding"]) <= len(re.findall(r"^\d{4}-", plain, re.M)), explained
    return min(sums, key=sums.get)


def check_explained_run(command, statements, review, totals):
    *explained_statements, explained_review = sections([*command, "--explain"])
    mainly = {}
    for plain, explained, (name, (old, new)) in zip(statements, explained_statements, totals.items(), strict=True):
        mainly[name] = check_explanation(plain, explained, new[-1] - old[-1])
    for plain, explained in zip(review.splitlines()[3:], explained_review.splitlines()[3:], strict=True):
        assert explained.split() == [*plain.split(), mainly[plain.split()[0]]], explained


def run(rows, tiers, carryover_months, as_of, explain=True):
    """Returns each employee's totals since the hire, as a pair of lists: old and new."""
    keys = ["from_years", "days_per_year", "cap_days"]
    with open("policy.json", "w") as file:
        json.dump({"carryover_months": carryover_months, "tiers": [dict(zip(keys, tier)) for tier in tiers]}, file)
    with open("staff.csv", "w") as file:
        file.write("\n".join(["employee,date,event,hours", *rows]))
    command = [os.environ["PROGRAM"], "staff.csv", "--policy", "policy.json", "--as-of", as_of]
    *statements, review = sections(command)
    totals = {}
    for text in statements:
        cells = [re.search(rf"^{label} +(\S+) +(\S+)$", text, re.M).groups() for label in LABELS]
        old, new = ([minutes(cell) for cell in column] for column in zip(*cells))
        assert old[0] == sum(old[1:]) and new[0] == sum(new[1:]), text
        assert old[-1] == new[-1] or "The cause: " in text, text
        totals[text.split(":")[0]] = old, new

    listed = [line.split()[0] for line in review.splitlines()[3:]]
    assert sorted(listed) == sorted(name for name, (old, new) in totals.items() if new[-1] < old[-1])
    if explain:
        check_explained_run(command, statements, review, totals)
    return totals


rng = random.Random(1)
rows = [row for number in range(STAFF_SIZE) for row in career(f"e{number}", rng)]
rng.shuffle(rows)
assert len(run(rows, [(0, 20, 25), (5, 25, 35), (10, 30, 45)], 3, "2026-12-31")) == STAFF_SIZE

# Every number is as large as it may be, and the balances only part in the calendar's last month.
rows = ["max,0001-01-01,hired,168", "max,0001-01-01,vacation,8784", "max,9999-12-31,leave,"]
old, new = run(rows, [(0, 366, 65535)], 600, "9999-12-31", EXPLAIN_LONGEST)["max"]
assert old[0] == 9999 * 366 * 168 * 60 // 5 and old[-1] - new[-1] == 1984, (old, new)
run(rows, [(0, 366, 65535)], 65535, "0400-12-31")
