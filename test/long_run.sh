#!/bin/sh
# Runs the example for a three-hour film at 384 kHz, which is four billion samples for each speaker.
set -eu

sed 's/"duration_s": 600/"duration_s": 10800/; s/"sample_rate": 48000/"sample_rate": 384000/' \
  "$(dirname "$0")/../examples/living-room.json" > film.json

# The last four rows are the ledger, which has to add up as it's printed.
"$PROGRAM" show film.json firm > shown
tail -n 4 shown | awk '
  $2 < 4e9 || $2 != $3 + $4 + $5 || $4 != $6 + $7 + $8 { print "bad ledger: " $0; exit 1 }
  END { if (NR != 4) exit 1 }'

# At the end, all four speakers are still heard, and are within half a millisecond of the picture.
"$PROGRAM" trace film.json firm --every 60s > traced
tail -n 4 traced | awk -F, '
  $1 != 10740 || $4 != "on" || $5 < -0.5 || $5 > 0.5 { print "out of sync: " $0; exit 1 }
  END { if (NR != 4) exit 1 }'
