#!/bin/sh
# Checks README.md's table of waits for a copy, and repeats through a long run.
set -eu

. "$(dirname "$0")/readme"

# Prints the example with 1% audio loss at the rear, and the given wait.
lossy_room() {
  sed "s/\"audio_loss_percent\": 0.02/\"audio_loss_percent\": 1/
       s/\"lead_ms\": 150/&, \"repeat_after_ms\": $1/" "$top/examples/living-room.json"
}

for wait in null 10 50 110 120 130 140; do
  lossy_room $wait | "$PROGRAM" show - firm > shown
  awk -v wait=$wait '$1 == "rear" { print "| " wait " | " $10 " |"; exit }' shown
done | sed 's/null/left out/' > measured
readme_after '| `repeat_after_ms` | missing ms |' | grep -vx '|-|-|' | diff - measured

# Over three hours, each ledger adds up as it's printed, and nothing is dropped for lack of room.
for wait in 50 3600000; do
  lossy_room $wait | sed 's/"duration_s": 600/"duration_s": 10800/' | "$PROGRAM" show - firm > shown
  tail -n 4 shown | awk '
    $2 < 8e8 || $2 != $3 + $4 + $5 || $4 != $6 + $7 + $8 + $9 || $7 != 0 { print "bad ledger: " $0; exit 1 }
    END { if (NR != 4) exit 1 }'
done
