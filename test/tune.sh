#!/bin/sh
# Follows README.md's example of tuning, and tunes a large grid.
set -eu

. "$(dirname "$0")/readme"

status=0
"$PROGRAM" tune "$top/examples/tuning.json" --runs 20 > tuned || status=$?
test "$status" = 3
readme_after '    tmp/main tune examples/tuning.json --runs 20' | diff - tuned

"$PROGRAM" show "$top/examples/tuning.json" firm --seed 29 > shown
readme_after '    tmp/main show examples/tuning.json firm --seed 29' > expected
head -n 8 shown | diff expected -

# 2,500 sets get a row each, in order, though they run on several cores.
values=$(seq -s, 1 50)
cat > grid.json <<END
{
  "duration_s": 5,
  "stream": { "lead_ms": 100 },
  "limits": { "max_correction_ppm": 300, "max_slew_ppm_per_s": 100 },
  "lock": { "tolerance_ms": 0.25, "hold_s": 1, "resync_ms": 3 },
  "speakers": [{ "name": "left", "buffer_ms": 200 }],
  "grid": { "kp": [$values], "ki": [$values] },
  "targets": { "lock_s": 2 }
}
END

"$PROGRAM" tune grid.json > large
awk 'BEGIN { for (kp = 1; kp <= 50; kp++) for (ki = 1; ki <= 50; ki++) print kp "/" ki }' > expected
awk '$2 == 10 { print $1 }' large | diff expected -
grep -qx 'Chosen: 1/1' large
