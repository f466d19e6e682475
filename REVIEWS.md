# Reviews
Bugs 1 to 3 below have been fixed. A lost lock's mute now counts as missing audio, and README.md warns of
a speaker that joins near the end. The owner left the other questions as they are.

## 2027-01-09, at 7125b36

### Bugs
**1. After an early pause, a buffer that's large enough drops a packet "for lack of room".** It takes a
pause that begins before a speaker has an estimate, and a first packet after the pause that's lost or
a step late.

    {"duration_s": 5, "stream": {"lead_ms": 100},
     "limits": {"max_correction_ppm": 300, "max_slew_ppm_per_s": 100},
     "lock": {"tolerance_ms": 0.25, "hold_s": 0.05, "resync_ms": 3},
     "television": {"pauses": [{"at_s": 0.5, "for_s": 1}]},
     "speakers": [{"name": "a", "buffer_ms": 400,
                   "network": {"outages": [{"at_s": 1.5, "for_s": 0.005}]}}],
     "gains": [{"name": "g", "kp": 0.5, "ki": 0.05}], "targets": {"missing_ms": 0}}

- *The right answer:* nothing dropped for lack of room, and nothing missing. The outage loses one
  packet, which has no samples, and the speaker never needs more than the lead of 100 ms. README.md says
  that the size at which nothing is dropped for lack of room is at most a step more than a device needs.
  With the pause at 2 s and the outage at 3, a buffer of 100 ms drops nothing.
- *What it did:* `show` has 480 samples dropped for lack of room and 10 ms missing, and `tune` says "No
  gains passed every run" and exits with 3. Every size that I tried from 100 to 509 ms drops them, and
  510 doesn't. With `hold_s` at 1 they're still dropped, though the gap isn't heard.
- *Jitter is enough.* Add the pause `{"at_s": 120.7, "for_s": 5}` to examples/living-room.json, and run
  `show` with `firm --seed 10`. The rear drops 480 samples for lack of room with its 200 ms, and with
  720, but not with 750. Without that pause, 160 is enough. Six of the seeds from 1 to 100 drop some.

**2. README.md overstates the wait that an outage needs (minor, and it errs on the safe side).** It says
that to save all that an outage loses, the wait has to be at least its length plus the delay. With a lead
of 100 ms, a delay of 2 and an outage of 30 ms at 3 s, that's 32. But a wait of 21 or 30 leaves nothing
missing, which is right by the ticket's rules. So it's the sentence that's wrong, and not the program.

### For the owner to decide
These follow the rules as they're written, but could mislead.
- **A worse link can pass a target that a better one fails.** A muted speaker misses nothing. Take one
  speaker for 600 s, a lead of 100 ms, and targets of `lock_s` 5, `offset_ms` 1 and `missing_ms` 20. An
  outage of 80 ms at 2 s fails, with 80 ms missing. One that lasts the rest of the run is "Confirmed",
  with 10 ms missing and a mute of 597.9 s. Only a target for `mute_s` or `lost_locks` catches it.
- **For the same reason, copies can raise "missing".** They did in 21 of 2,500 drawn rooms, where a
  speaker with copies can be unmuted sooner. Read that column together with the mutes.
- **Sound in a pause is in no figure.** With a lead of 100 ms, a pause at 3 s and an outage from 2.999 to
  3.499 s, the speaker plays on for about 90 ms and runs empty. `show` has no offset, lost lock or empty
  buffer, and only `trace` reveals it.
- **A `timing.interval_ms` below `step_ms` acts as one step,** with no warning. With 10 ms steps, 1 gives
  the same report as 10. Neither README.md nor NOTES.md says so.

### What I tried, and found right
- 12,000 drawn rooms through `show` and `tune`, with values at the ends of their ranges. None panicked or
  hung, and every ledger added up.
- 1,500 rooms with outages and copies, against a model written from the ticket. The samples delivered
  agreed in all, and the missing audio in all 1,349 that kept their lock.
- 2,500 rooms with pauses, late joins, jitter and loss, each with and without copies. In the traces with
  copies, no speaker was unmuted early or passed a limit on its correction. These rooms turned up bug 1.
- Files that are empty, cut short, doubled, or have a repeated key or a byte order mark. A folder, and a
  full disk. Names with commas, quotes, newlines and escapes. The edges of `repeat_after_ms`, of targets
  and of seeds.
- Speed: `tune` on a grid of 10,000 sets and a 3 s room took 3 s. `show` on the living room with 1 ms
  steps, a lead of 5 s, 10% loss and copies took 8 s.

## 2027-01-09, at 66a08a6
A second look at the same code. The bugs above are still open.

### Bugs
**3. In a pause, copies of audio whose time has passed fill the buffer, and crowd out the ones that are
needed.** It takes copies, and a pause that begins in or just after an outage. It looks like bug 1, but
this speaker has had an estimate all along, so try both when either is fixed.

    {"duration_s": 6, "stream": {"lead_ms": 100, "repeat_after_ms": 500},
     "limits": {"max_correction_ppm": 300, "max_slew_ppm_per_s": 100},
     "lock": {"tolerance_ms": 0.25, "hold_s": 1, "resync_ms": 3},
     "television": {"pauses": [{"at_s": 3.4, "for_s": 1}]},
     "speakers": [{"name": "a", "buffer_ms": 200,
                   "network": {"outages": [{"at_s": 3, "for_s": 0.5}]}}],
     "gains": [{"name": "g", "kp": 0.5, "ki": 0.05}], "targets": {"mute_s": 1.35}}

- *The right answer:* nothing dropped for lack of room, a longest mute of 1.32 s, and "Confirmed". The
  speaker has heard where the picture stopped before any of those copies is kept, and only the next 100 ms
  can ever be played. README.md says that a copy that isn't needed "takes no room, and never counts as
  dropped for lack of it", and that the size with no such drops is at most a step more than a device needs.
  With no copies, or no pause, 100 ms is enough.
- *What it did:* `show` has 9,600 samples dropped for lack of room, among them all the audio that the
  pause held back. The mute is 1.41 s, so `tune` says "No gains passed every run" and exits with 3. It
  takes a buffer of 400 ms to get the right answer.
- *A wait shorter than the lead can do it too,* if the outage hides a resumption. Run that room for 7 s,
  with a wait of 80, and pauses of 1 s at 2 and at 3.49. A buffer of 120 ms drops 2,400 samples. It takes
  170 to drop none, against 100 with no copies.

### For the owner to decide
These follow the rules as they're written, but could mislead.
- **A speaker that joins near the end can decide the winner.** Let the living room's rear join at 590 s,
  and compare 5 runs. "firm" is left out for muting, for a few seconds of that one speaker, and "twitchy"
  wins every title with a worse rms over the ten minutes. At 580 s, "firm" keeps both of its titles.
- **A very short pause fails `offset_ms`, and a longer one passes.** With a lead of 100 ms and a delay of
  40, a pause of 30 ms at 3 s gives a worst offset of 30 ms, and one of 50 ms gives 0. The speaker plays
  on for just as long in both, and no gains could help.

### What I tried, and found right
- 1,200 drawn rooms, with four sets of gains each. From their traces, I worked out times to lock, mutes,
  offsets, disagreement, peaks, both rules on muting, the winners, and `tune`'s choice and exit code. All
  agreed with `show`, `compare` and `tune`, also where the seeds wrap around.
- 8,000 rooms with a clean link, steps of 1 to 50 ms, sample rates of 1 to 192 kHz, pauses and late joins.
  Each locked, and lost nothing. Only short pauses, as above, took an offset past 1 ms.
- 10,000 rooms with overlapping pauses and outages. Every speaker recovered. A buffer of the lead plus
  15 ms dropped audio in 167, all of them with copies, and 163 with a wait longer than the lead.
- In 3,000 rooms, splitting, reordering and doubling pauses changed nothing. Nor did changing another
  speaker, enlarging a buffer that was large enough, or ending the run sooner.
- The living room's times to lock and rms figures barely change with steps from 0.5 to 25 ms. `tune` prints
  the same on one core and on four.
- Numbers as strings, with exponents, out of range and with 20 decimals. Odd values of `--every`. A room
  through a link, through a slow pipe, and the command piped into itself.
- Speed: the living room for a day, a year in 1 s steps, 5,000 speakers and 100,000 runs each took under
  7 s and 80 MB.
