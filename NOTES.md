# Notes

## Open questions about the spec
- A speaker can get a lost lock back during a pause that it hasn't yet heard of, and is then muted by
  the news. For "missing", being unmuted ends the first mute, and the second is one that a pause began.
  "Longest mute" doesn't look inside pauses, so it joins the two. Should it end there too?
- Rules 10 and 16 clash if two steps round to too few samples, and rule 10 wins. At 100 samples a second
  and steps of 1 ms, a buffer of 102 ms holds just the 10 samples of a 100 ms lead, and with no delay it
  drops some. Should such a room be refused?

## Rules that must always hold
1. Every sample delivered to a speaker is counted exactly once, as consumed, dropped or buffered.
2. A controller sees only the timestamps that it receives, and never a true time, drift or delay.
3. A speaker stays muted until its own error estimate has stayed within tolerance for the required
   time.
4. Nobody hears the pitch change: a speaker's rate is never corrected further or faster than the
   limits allow, and it plays at just that rate.
5. Nobody hears a skip or a repeat: a speaker jumps only while it's muted, and never back to a
   sample that it has passed.
6. The comparison is fair: every set of gains meets the same clocks, delays and losses, and the
   same file always gives the same report. `show` with a run's seed reproduces that run.
7. A speaker gets a message only if it wasn't lost, and then just once, as soon as it has arrived.
   A packet's copy is a message of its own.
8. Each speaker's link has luck of its own, and so does each kind of traffic on it.
9. Gains aren't named best for having been muted while others lost a lock. No set is named best at
   anything if it kept a speaker unmuted for less than nine tenths as long as another set that locked
   every speaker.
10. What a speaker has buffered, together with what it consumed in that step, never comes to more
    than its buffer's size. A packet that fits by this rule is never dropped for lack of room.
11. `tune` confirms gains only if they locked every speaker and met every target in every run, both
    those that chose them and as many fresh ones.
12. `tune` never chooses gains that `compare` leaves out for muting.
13. If either copy of a packet arrives in time and finds room, it leaves no gap, and no sample is
    played twice.
14. On the same seed, repeating leaves the originals and the timing messages with just the delays and
    losses that they had.
15. All the time that a speaker stays muted after a counted lost lock, outside pauses, is missing
    audio, counted once.
16. A speaker that never plays more than half a step behind the picture drops nothing for lack of room
    if its buffer is two steps longer than the lead, whatever the pauses, outages, jitter and copies.

## Other rules that a user would notice
- Joins, pauses and resumptions take effect at the next step. A pause that falls between two steps
  does nothing.
- A speaker plays each step from what it had when the step began, so the lead and the lowest buffer
  level need a step to spare.
- The program is under way when the run starts, so a speaker's first audio is due one lead later.
- A speaker has no estimate until it has had four replies. Until then it keeps the newest audio, and
  what it lets go counts as dropped by a jump.
- A stopped speaker that knows the time, and has no room for a packet, first jumps over audio whose time
  had passed as the step began, but keeps all that fits beside the newest. If its buffer is less than a
  step longer than the lead, its estimate says what has passed. Otherwise all that doesn't fit has, so a
  speaker whose estimate is further behind than its buffer reaches doesn't start until that improves.
- A speaker is muted again when its estimate passes the resync limit, when its timestamps are too old
  to trust, when its buffer runs empty, and at a pause. Each time it has to earn its lock again, so
  every pause is followed by a short silence.
- The limits on speed cover the correction alone, and not the clock's own drift.
- News of a pause travels with the audio, so a speaker plays on until it hears. That only counts as
  an offset if the picture has resumed by then, though a trace always shows it.
- A muted speaker that's in place keeps playing silently, under the same limits, and those samples
  count as consumed. A stopped one keeps its correction.
- A speaker that's too far behind jumps forward. One that's too far ahead waits for the picture,
  and may then start less than a sample before where it stopped, while it's still muted.
- Changing one speaker, or adding one at the end of the list, leaves the others' luck as it was.
- Lost audio isn't counted as delivered, nor is audio still on its way at the end. Unless a copy comes
  in time, it leaves a gap, which doesn't mute the speaker unless the buffer is empty too.
- With `repeat_after_ms`, each packet of the run is sent once more, unchanged, in the first step that's
  at least that long after it by true time, even in a pause. It goes to every speaker that's on by then.
- A copy has its link's least delay and outages, and jitter and loss of its own. It's taken before an
  original that arrives at the same moment, and its old news of pauses never overrides newer.
- Muted or not, the samples that a speaker consumed in a step take up room until the next step, though
  reports and the trace count them as consumed. A jump frees its room at once, and a gap uses none.
- A packet's late samples are dropped, even if they've been played from its other copy. If the rest is
  already buffered, it's dropped as a duplicate, and never for lack of room, however full the buffer is.
  Otherwise, if the rest doesn't fit, all of it is dropped.
- Both copies of a packet count as delivered. `show` has a column for duplicates only in a room that
  repeats. A `repeat_after_ms` that's `null` counts as left out.
- A lock that's lost to an empty buffer or to old timestamps is the link's doing, so it doesn't count
  against any gains. Disagreement and offset are ranked by rms, to the microsecond.
- A lost lock is counted unless it's lost in a pause. The mute after it is measured in whole steps.
- A speaker can be unmuted and have only gaps to play. It then has no offset, which meets any target for
  it, though the gaps count against `missing_ms`. In `tune`, gains that were never heard rank last, and
  can still be chosen.
- Times are kept to the microsecond, and may be up to a year, though a target may be longer. Drifts
  and limits may be up to 100,000 ppm, gains up to a million, and the sample rate up to 10 MHz.
- A target's digits below a microsecond are dropped, so it's never loosened. One that's `null` counts
  as left out, and `lost_locks` is written with no point or exponent.
- Names have to be distinct, the grid's included, and every speaker has to join before the run ends.
- After the largest seed, 18446744073709551615, runs go on from seed 0.
