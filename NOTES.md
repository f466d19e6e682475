# Notes

## Rules that must always hold
1. Every sample delivered to a speaker is counted exactly once, as consumed, dropped or buffered.
2. A controller sees only the timestamps that it receives, and never a true time, drift or delay.
3. A speaker stays muted until its own error estimate has stayed within tolerance for the required
   time.
4. Nobody hears the pitch change: a speaker's rate is never corrected further or faster than the
   limits allow, and it plays at just that rate.
5. Nobody hears a skip or a repeat: a speaker jumps only while it's muted, never back to a sample that
   it has passed, and plays no sample twice.
6. The comparison is fair: every set of gains meets the same clocks, delays and losses, and the
   same file always gives the same report. `show` with a run's seed reproduces that run.
7. Each speaker's link has luck of its own, and so does each kind of traffic on it. So on the same
   seed, the originals and the timing messages have the same delays and losses with copies as without.
8. A speaker gets a message only if it wasn't lost, and then just once, as soon as it has arrived.
   A packet's copy is a message of its own. If either copy arrives in time and finds room, the packet
   leaves no gap.
9. What a speaker has buffered, together with what it consumed in that step, never comes to more than
   its buffer's size, and a packet that fits by this rule is never dropped for lack of room. A buffer
   two steps longer than the lead has room for every packet, whatever the pauses, outages, jitter and
   copies, if its speaker never plays more than half a step behind the picture, and a step is at least
   three samples and 10 microseconds long. A room with shorter steps isn't refused, and there the
   buffer's size wins.
10. All the time that a speaker stays muted after a counted lost lock, outside pauses, is missing
    audio, counted once.
11. Gains never win by keeping speakers muted, nor by having been muted while others lost a lock. A set
    is left out for muting if it kept a speaker unmuted for less than nine tenths as long as another
    set that locked every speaker. `compare` names no set that's left out as best at anything, and
    `tune` never chooses one.
12. `tune` confirms gains only if they locked every speaker and met every target in every run, both
    those that chose them and as many fresh ones.

## Other rules that a user would notice
The room:
- Times are kept to the microsecond, and may be up to a year. A target may be longer, and its digits
  below a microsecond are dropped, so it's never loosened.
- Drifts and limits may be up to 100,000 ppm, gains up to a million, and the sample rate up to 10 MHz.
- A target or a `repeat_after_ms` that's `null` counts as left out. `lost_locks` is written with no point
  or exponent.
- Speakers' names have to be distinct, and every speaker has to join before the run ends.

A run:
- The program is under way when the run starts, so a speaker's first audio is due one lead later.
- Joins, pauses and resumptions take effect at the next step. A pause that falls between two steps
  does nothing.
- News of a pause travels with the audio, so a speaker plays on until it hears. That only counts as
  an offset if the picture has resumed by then, though a trace always shows it.
- A copy's wait is in true time. It's taken before an original that arrives at the same moment.
- Changing one speaker, or adding one at the end of the list, leaves the others' luck as it was.
- After the largest seed, 18446744073709551615, runs go on from seed 0.

A speaker:
- It has no estimate until it has had four replies. Until then it keeps the newest audio, and what it
  lets go counts as dropped by a jump.
- While it plays silently, it's under the same limits, and the samples that it passes count as
  consumed. While it's stopped, it keeps its correction.
- If it's too far behind, it jumps forward. If it's too far ahead, it waits for the picture, and may then
  start less than a sample before where it stopped, while it's still muted.
- A gap doesn't mute it, unless its buffer is empty too.

Its buffer:
- Lost audio isn't counted as delivered, nor is audio that's still on its way at the end.
- A packet's late samples are dropped. The rest of it is kept or dropped whole.
- The samples that a speaker consumed in a step take up room even if it's muted, though reports and the
  trace count them as consumed. A jump frees its room at once, and a gap uses none.
- A stopped speaker that knows the time, and has no room for a packet, first jumps over audio whose time
  had passed as the step began, but keeps all that fits beside the newest. If its buffer is less than a
  step longer than the lead, its estimate says what has passed. Otherwise all that doesn't fit has, so a
  speaker whose estimate is further behind than its buffer reaches doesn't start until that improves.

The figures:
- A lost lock is counted unless it's lost in a pause. The mute after it is measured in whole steps.
- A speaker can regain its lock in a pause that it hasn't heard of yet, and then be muted by the news.
  That ends the first mute for "missing", but "longest mute" joins the two.
- A lock that's lost to an empty buffer or to old timestamps is the link's doing, so it never gets gains
  left out for muting.
- `compare` ranks disagreement and offset by rms, to the microsecond.
- A speaker can be unmuted and have only gaps to play. It then has no offset, which meets any target for
  it, though the gaps count against `missing_ms`. In `tune`, gains that were never heard rank last, and
  can still be chosen.
