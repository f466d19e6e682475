#!/bin/sh
# A three-hour film mustn't take much longer to simulate for having many outages or pauses.
set -eu

# Prints COUNT periods of 30 ms, spread over the film in no order.
periods() {
  awk -v count="$1" 'BEGIN {
    for (i = 0; i < count; i++)
      printf "%s{\"at_s\": %.2f, \"for_s\": 0.03}", (i ? "," : ""), 10 + (i * 7919 % count) * 10000 / count
  }'
}

# Prints a room with the given outages and pauses.
room() {
  cat <<END
{
  "duration_s": 10800,
  "stream": { "lead_ms": 150 },
  "limits": { "max_correction_ppm": 300, "max_slew_ppm_per_s": 100 },
  "lock": { "tolerance_ms": 0.25, "hold_s": 1, "resync_ms": 3 },
  "television": { "pauses": [$2] },
  "speakers": [{ "name": "rear", "buffer_ms": 200, "network": { "outages": [$1] } }],
  "gains": [{ "name": "firm", "kp": 0.5, "ki": 0.05 }]
}
END
}

# The limit follows this machine's speed.
room "" "" > plain.json
start=$(date +%s)
"$PROGRAM" compare plain.json > plain
limit=$((10 * ($(date +%s) - start + 1)))

room "$(periods 50000)" "" > outages.json
room "" "$(periods 50000)" > pauses.json

status=0
for list in outages pauses; do
  if ! timeout "$limit" "$PROGRAM" compare "$list.json" > "$list"; then
    echo "$list: failed, or took over $limit s"
    status=1
  fi
done

exit $status
