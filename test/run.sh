#!/bin/sh
# Runs the built program, $PROGRAM, on the example. It starts in an empty folder.
set -eu

room=$(dirname "$0")/../examples/living-room.json

"$PROGRAM" compare "$room" > first
grep -q 'closest to the picture: firm$' first

# The gains run on several cores, which mustn't change the report.
"$PROGRAM" compare - < "$room" > second
diff first second

# The same file always gives the same report, which is the one in README.md.
"$PROGRAM" compare "$room" --runs 20 > pooled
sed -n '/^    4 speakers for 600 s/,/closest to the picture/{s/^    //;p;}' "$(dirname "$0")/../README.md" | diff - pooled
