# Notes

## Open questions about the spec
- It doesn't say when a speaker that's been unmuted goes quiet again. Here it does when its
  estimate passes a second, wider limit, when its timestamps are too old to trust, when its buffer
  runs empty, and at a pause. Each time it has to earn its lock again, so every pause is followed by
  a short silence.
- It doesn't say what a limit on speed changes is measured against. Here it limits the correction
  that a speaker applies to its own clock, which is all that the speaker can know.

## Rules that must always hold
1. Every sample delivered to a speaker is counted exactly once, as consumed, dropped or buffered.
2. A controller sees only the timestamps that it receives, and never a true time, drift or delay.
3. A speaker stays muted until its own error estimate has stayed within tolerance for the required
   time.
4. Nobody hears the pitch change: a speaker's rate is never corrected further or faster than the
   limits allow.
5. Nobody hears a skip or a repeat: a speaker jumps only while it's muted, and never backward.
6. The comparison is fair: every set of gains meets the same clocks, delays and losses, and the
   same file always gives the same report.
