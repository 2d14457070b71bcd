#!/bin/sh
# Runs test/large.py on a larger staff, and explains the longest career too. That takes over a
# minute, so the gate leaves it out. Run `stet build` first.
set -eu

project=$(cd "$(dirname "$0")/.." && pwd)
folder=$(mktemp -d)
trap 'rm -r "$folder"' EXIT
cd "$folder"
PROGRAM="${PROGRAM:-$project/tmp/main}" python3 "$project/test/large.py" 3000 --explain-longest
