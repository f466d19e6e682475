#!/bin/sh
# Runs the built program, $PROGRAM, on the examples. It starts in an empty folder.
set -eu

. "$(dirname "$0")/readme"
room=$top/examples/living-room.json

# README.md's first example is the file that it names, and runs as shown.
{ echo '{'; readme_after '    {'; } | diff - "$top/examples/smallest.json"
"$PROGRAM" compare "$top/examples/smallest.json" > smallest
readme_after '    tmp/main compare examples/smallest.json' | diff - smallest

"$PROGRAM" compare "$room" > first
grep -q 'closest to the picture: firm$' first

# The gains run on several cores, which mustn't change the report.
"$PROGRAM" compare - < "$room" > second
diff first second

# The same file always gives the same report, which is the one in README.md.
"$PROGRAM" compare "$room" --runs 20 > pooled
readme_after '    tmp/main compare examples/living-room.json --runs 20' | diff - pooled

# With a stricter lock, "ringing" keeps a speaker silent for minutes, so it mustn't win anything.
sed 's/"lock": {[^}]*}/"lock": { "tolerance_ms": 0.05, "hold_s": 5, "resync_ms": 1 }/' "$room" > strict.json
"$PROGRAM" compare strict.json --seed 0 > strict
test "$(grep ':.*ringing' strict | cut -d: -f1)" = '  left out for muting'

# A pause begins before the rear has an estimate. With this seed, its first packet afterwards is late.
sed 's/"pauses": \[/&{ "at_s": 120.7, "for_s": 5 }, /' "$room" > early.json
"$PROGRAM" show early.json firm --seed 10 > early
test "$(tail -n 1 early | awk '{ print $1, $7 }')" = 'rear 0'

# README.md warns that a speaker that joins just before the end can get the best gains left out.
sed 's/"joins_at_s": 120/"joins_at_s": 590/' "$room" | "$PROGRAM" compare - --runs 5 > late
grep -qx '  left out for muting:    firm' late
