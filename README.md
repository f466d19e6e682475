# lipsync

A television and its wireless speakers each count time a little differently, and the error changes as
they warm up. So each speaker has to keep correcting its speed to stay with the picture, without any
change of pitch that you could hear. How hard it corrects is set by the gains of its controller.

lipsync helps a device team to choose those gains. You describe a room, with its clocks, delays, buffers
and limits, and lipsync simulates it through lost messages, pauses and speakers that join late. It then
compares your gains, or finds some that meet your targets.

## How a room works
Each speaker asks the television for the time over a lossy link, and feeds the timestamps to a Kalman
filter. From that it estimates how far it is from the picture, and a proportional and integral
controller corrects its playback rate, within your limits on audible changes. This page uses these words:

- A **step** is the simulation's unit of time, which is 10 ms unless you change it. In each step the
  television sends one packet of audio, and each speaker decides how fast to play.
- The **lead** is how far ahead of the picture the audio is sent. It waits in the speaker's buffer until
  it's due. A speaker plays each step from what it had when the step began, so the lead and the lowest
  level of the buffer need a step to spare. Audio that isn't there in time leaves a **gap**.
- A speaker's **offset** is how far it truly is from the picture, and is positive if the sound is early.
  The speaker itself only has an **estimate** of that.
- A speaker earns its **lock** once its estimate has stayed within a tolerance for long enough. It loses
  the lock if its estimate grows too large, its timestamps get too old to trust, or its buffer runs empty.
- A speaker is **muted** until it has a lock, though it may be playing silently to earn one. A pause
  mutes it too. That isn't counted as a lost lock, but the speaker has to earn the lock again, so a short
  silence follows every pause.
- A **stopped** speaker is muted and isn't playing at all, as when it has just been switched on or the
  picture is paused. It starts by jumping to where it believes that the picture is.

## A first run
A room is a JSON file. [examples/smallest.json](examples/smallest.json) is one to start from, with one
speaker and one set of gains:

    {
      "duration_s": 10,
      "stream": { "lead_ms": 100 },
      "limits": { "max_correction_ppm": 300, "max_slew_ppm_per_s": 100 },
      "lock": { "tolerance_ms": 0.25, "hold_s": 1, "resync_ms": 3 },
      "speakers": [{ "name": "speaker", "buffer_ms": 200 }],
      "gains": [{ "name": "firm", "kp": 0.5, "ki": 0.05 }]
    }

Build the program, and run the room, from the top of this project:

    stet build
    tmp/main compare examples/smallest.json

    1 speaker for 10 s, seed 1

           time to  longest  disagreement         offset         peak   lost    empty  missing
    gains   lock s   mute s        rms ms  worst  rms ms  worst   ppm  locks  buffers       ms
    firm      1.77     0.00             -      -   0.000  0.000     0      0        0    0.000

    Of the gains that locked every speaker:
      quickest to lock:       firm
      closest to the picture: firm

The speaker is unmuted after 1.77 s. Its clock and its link are perfect, so it has nothing to correct.
To give it some work, add a `clock` and a `network`, as the next section describes.

There are four commands, and each reads standard input if the room is named `-`:

| Command | What it does |
|-|-|
| `compare ROOM` | It runs the room with each set of gains, and names the best. |
| `show ROOM GAINS` | It shows how each speaker does in one run, and what becomes of its samples. |
| `trace ROOM GAINS` | It prints that run as CSV, for plotting. |
| `tune ROOM` | It chooses gains that meet the room's targets, and tries them on fresh runs. |

The exit code is 1 for a mistake in the room or an unknown name of gains, and 2 for a bad command line or
a file that can't be read or written. `tune` exits with 3 if it confirms no gains.

## Describing a room
[examples/living-room.json](examples/living-room.json) is a fuller room, with four speakers. A name ends
with its unit, and ppm is parts per million. A name that isn't listed here is refused, and those with no
default are required.

| Name | Default | Meaning |
|-|-|-|
| `duration_s` | | the length of the run |
| `step_ms` | 10 | the time between audio packets, and between the controller's decisions |
| `seed` | 1 | chooses the delays and losses |
| `stream.sample_rate` | 48000 | samples a second |
| `stream.lead_ms` | | how far ahead of the picture audio is sent |
| `stream.repeat_after_ms` | no copies | how long after each packet a copy is sent. It has to be above 0 |
| `limits.max_correction_ppm` | | how far a speaker may correct its rate, not counting its clock's drift |
| `limits.max_slew_ppm_per_s` | | how fast it may change that correction |
| `lock.tolerance_ms`, `lock.hold_s` | | a speaker is unmuted once its estimate has stayed this close for this long |
| `lock.resync_ms` | | with an estimate beyond this, it mutes itself and jumps |
| `timing.interval_ms` | 250 | the time between a speaker's requests for the time |
| `timing.holdover_s` | 10 | how long it trusts its filter with no reply |
| `timing.noise_ms` | 0.05 | the error that the filter assumes of its quickest exchange |
| `timing.wander_ppm` | 0.5 | how far the filter assumes that drift wanders in a second |
| `television.clock` | perfect | a clock |
| `television.pauses` | none | a list of `{"at_s": …, "for_s": …}` |
| `speakers`, `gains` | | lists, of at least one each. With a grid, `gains` may be empty or left out |
| `grid.kp`, `grid.ki` | no grid; `ki` is `[0]` | lists, of at least one number each |
| `targets` | none | one or more of the targets below |

A speaker asks for the time at most once in a step, so a `timing.interval_ms` below `step_ms` acts as one
step, with no warning.

A grid adds a set of gains for each pair, after those in `gains`, and every command treats them like
any other. `{"kp": [0.5, 2], "ki": [0, 0.3]}` adds `0.5/0`, `0.5/0.3`, `2/0` and `2/0.3`. No two sets
may have the same name.

Both `limits` cover the correction alone, and not the clock's own drift. So a speaker whose clock runs
40 ppm fast, with a limit of 50, can truly play 90 ppm fast.

| In a | Name | Default | Meaning |
|-|-|-|-|
| speaker | `name`, `buffer_ms` | | its name, and how much audio it can hold |
| | `joins_at_s` | 0 | when it's switched on |
| | `clock`, `network` | all defaults | as below |
| clock | `cold_ppm` | 0 | how fast it runs when it's switched on |
| | `warm_ppm` | the same | how fast it runs in the end |
| | `warm_up_s` | 300 | the time constant of that change |
| network | `delay_ms` | 2 | the least delay from the television |
| | `return_delay_ms` | the same | the least delay back to it |
| | `jitter_ms` | 0 | the mean of an exponential delay that's added to each message |
| | `timing_loss_percent` | 0 | the chance of losing each request, and each reply |
| | `audio_loss_percent` | 0 | the chance of losing each audio packet, and each copy |
| | `outages` | none | times when everything is lost, written like pauses |
| set of gains | `name`, `kp` | | an error of 1 ms asks for `kp` × 1000 ppm |
| | `ki` | 0 | and for `ki` × 1000 ppm more each second |
| targets | `lock_s`, `mute_s` | no limit | the most time to lock, and the longest mute, that any one run may have |
| | `disagreement_ms`, `offset_ms` | no limit | the same for the worst of each, and not the rms |
| | `lost_locks`, `missing_ms` | no limit | the same for the totals over the speakers |

## Comparing gains
`compare` gives every set of gains the same clocks, delays and losses. With `--runs` it pools several
runs, each with the next seed, and `--seed` takes the place of the room's.

    tmp/main compare examples/living-room.json --runs 20

    4 speakers for 600 s, 20 runs from seed 1

                 time to  longest  disagreement         offset         peak   lost    empty   missing
    gains         lock s   mute s        rms ms  worst  rms ms  worst   ppm  locks  buffers        ms
    sleepy        201.03     1.04         2.462  4.643   1.039  2.429    87      0        0  3590.000
    no-integral    14.28     1.04         0.404  1.034   0.165  0.671   288      0        0  3660.000
    gentle         27.28     1.04         0.228  1.013   0.101  0.743   144      0        0  3660.000
    firm            9.22     1.04         0.153  0.934   0.073  0.708   300      0        0  3660.000
    twitchy        14.03     1.04         0.160  1.234   0.077  1.000   300      0        0  3660.000
    ringing        14.79     1.04         0.232  1.424   0.110  1.317   300      0        0  3660.000

    Of the gains that locked every speaker:
      quickest to lock:       firm
      closest together:       firm
      closest to the picture: firm

| Column | What it measures, leaving out pauses |
|-|-|
| time to lock | from a speaker's joining until it's first unmuted, for the slowest speaker |
| longest mute | the longest that a speaker was muted after that |
| disagreement | the true gap between the earliest and the latest speaker that can be heard |
| offset | how far those speakers truly are from the picture |
| peak ppm | the largest correction of an unmuted speaker's rate |
| lost locks | how often a speaker muted itself, other than for a pause |
| empty buffers | how many of those were because it ran out of audio |
| missing | audio that an unmuted speaker didn't have in time, and the mute after each lost lock |

With `--runs`, each rms covers all the runs, the last three columns are totals, and the rest are the
worst of any run.

### Gains that are left out for muting
A muted speaker has no offset, so gains could look good just by keeping speakers quiet. A set is *left
out for muting* if either of these holds:
- It kept some speaker unmuted for less than nine tenths as long as another set did. Pauses don't
  count, and with `--runs` each speaker's time is its total over the runs.
- Its speakers strayed past `resync_ms` and muted themselves more often than with a remaining set,
  which kept them unmuted for at least as long.

Only sets that locked every speaker are compared. If they're all left out, `compare` lists them and
names no winner. A longer run may settle it, since the time to lock then counts for less.

Each speaker needs to be on for much longer than it takes to lock, or a few seconds of its wait can decide
the winner, with no warning. If the living room's rear joins at 590 s, 5 runs leave "firm" out for
muting, though its rms figures are the best.

## Looking into one run
`show` prints each speaker's figures, and what became of its samples. `trace` prints its offset, estimate,
correction and buffer as the run goes.

    tmp/main show examples/living-room.json firm --seed 7
    tmp/main trace examples/living-room.json firm --every 1s > firm.csv

### Choosing a buffer
If you're choosing a buffer, look in `show` for samples dropped for lack of room. The size at which
there are none errs on the safe side, and can be up to a step more than a device needs, because the
samples that a speaker consumed in a step still take up room for that step's packets. With a lead of
100 ms and a delay of 2, a device has to hold 98 ms, and here it takes 100. Audio whose time has passed
doesn't add to that, since a stopped speaker jumps over it to make room. So choose by a run in which the
speaker locks and stays close to the picture: one that can't tell where the picture is may just let audio
go, and drop none for lack of room.

A buffer two steps longer than the lead is always enough, whatever the pauses, outages, jitter and copies,
if its speaker never plays more than half a step behind the picture, even while it's muted. That goes for
steps of at least three samples and 10 microseconds, as rounding can use up a shorter one.

## Finding gains that meet your targets
[examples/tuning.json](examples/tuning.json) is the same living room, with a grid of gains to try, and
the most that the product allows in any one run:

    "gains": [{ "name": "firm", "kp": 0.5, "ki": 0.05 }],
    "grid": { "kp": [0.3, 1, 2], "ki": [0.02, 0.1] },
    "targets": { "lock_s": 10, "mute_s": 2, "disagreement_ms": 1.2, "offset_ms": 1, "lost_locks": 0 }

`tune` gives every set the runs that `compare` would, 10 unless you say otherwise, and takes `--seed`
likewise.

    tmp/main tune examples/tuning.json --runs 20

    4 speakers for 600 s, 20 runs from seed 1

                runs   first  time to  longest  disagreement    offset   lost  missing  offset
    gains     passed  failed   lock s   mute s      worst ms  worst ms  locks       ms  rms ms
    firm          20       -     9.22     1.04         0.934     0.708      0  240.000   0.073
    0.3/0.02      15       1   *14.54     1.04         0.876     0.650      0  240.000   0.077
    0.3/0.1       20       -     9.03     1.04         0.895     0.673      0  240.000   0.074
    1/0.02        20       -     8.14     1.04         1.022     0.775      0  240.000   0.076
    1/0.1         20       -     8.14     1.04         1.012     0.783      0  240.000   0.073
    2/0.02        18       9   *13.90     1.04        *1.216     0.968      0  240.000   0.078
    2/0.1         18       9   *13.90     1.04        *1.202     0.968      0  240.000   0.075

    Chosen: firm
    Not confirmed: passed 18 of 20 fresh runs from seed 21, and first failed at seed 29.

A run passes if every speaker locked and no figure is over its target. Times are compared to the
microsecond, and not as they're printed. Equal passes, and so does a figure that doesn't exist, such as
one speaker's disagreement. "First failed" is a seed. The last column covers all the runs, and the six
before it are each the worst of any one run, with a `*` if that misses its target, or is `never`.

`missing_ms` covers gaps, and the mute after each lost lock until the speaker is unmuted or the run ends,
leaving out pauses. No other mute is missing audio: neither the wait for a first lock, nor a mute that a
pause began, even if an outage prolongs it for the rest of the run. So set `lock_s` to catch the first
kind, and `mute_s` to catch the second.

Of the sets that passed every run, any that `compare` leaves out for muting are listed and set aside.
Of the rest, the one with the lowest rms offset is chosen, and a tie goes to the first listed. That set
alone gets as many fresh runs, on the next seeds, and is confirmed if it passes them all. If it isn't,
no other is tried, since that would be choosing by luck again. The exit code is 0 for `Confirmed`, and
3 for any other verdict.

Here "firm" was lucky for 20 runs. To see what went wrong, give `show` the seed that failed:

    tmp/main show examples/tuning.json firm --seed 29

    firm (kp 0.5, ki 0.05): 4 speakers for 600 s, seed 29

               time to  longest   offset                peak   lost    empty  missing     lowest
    speaker     lock s   mute s  mean ms    rms  worst   ppm  locks  buffers       ms  buffer ms
    left          1.77     1.03    0.006  0.021  0.123    78      0        0    0.000    139.875
    right         1.79     1.03   -0.011  0.025  0.108    75      0        0    0.000    139.958
    subwoofer     3.63     1.03    0.085  0.100  0.282   114      0        0    0.000    129.729
    rear         19.80     1.04    0.044  0.078  0.228   117      0        0  160.000     39.896

The rear speaker, which has the worst link, took 19.8 s to lock. `trace` with that seed shows why: its
estimate swings from side to side for a while after it joins. A confirmation only speaks for the seeds
that were tried, and with 10 runs "firm" is confirmed, so use as many as you have time for.

## Sending each packet twice
With `stream.repeat_after_ms`, the television sends each packet once more, unasked, in the first step
that's at least that long after the original. With 10 ms steps, 21 means three steps later. The copy is
exact, is sent even in a pause, and goes to every speaker that's on by then. It has the link's least
delay and outages, but its jitter and loss are drawn afresh. On the same seed the other messages keep
their delays and losses, so you can compare a room with and without it.

Here is the audio that `show` says the living room's rear speaker misses, with "firm" and an
`audio_loss_percent` of 1:

| `repeat_after_ms` | missing ms |
|-|-|
| left out | 4650.021 |
| 10 | 140.000 |
| 50 | 80.000 |
| 110 | 60.000 |
| 120 | 111.229 |
| 130 | 307.917 |
| 140 | 4649.146 |

**How late can a copy usefully be?** A packet's first sample is due one lead, less one step, after the
original is sent, and a speaker plays each step from what it had when the step began. So round the wait
up to whole steps, and do the same with the copy's delay, jitter included. The copy fills the whole gap
if those two come to no more than `lead_ms` less `step_ms`. If they come to `lead_ms` or more, it fills
none. Both are give or take the speaker's offset. A longer wait is allowed, but only saves audio that a
pause has held back.

With the example's lead of 150 ms and the rear's delay of 4, the latest useful wait is 130 ms. That
leaves only 6 ms for jitter, so one copy in twenty is late, and 110 or 120 does better. Short of that, a
longer wait helps with outages, since a copy is lost too if it's sent in the outage or would arrive in it.
A wait of the outage's length plus the delay gets every copy clear of it, jitter aside. Less may do,
because packets are only sent at steps, and the wait is rounded up to them. With a delay of 2 ms, a wait
of 21 saves all of a 30 ms outage at 3 s, though the same outage at 3.001 s takes a wait of over 30.

In `show`, both copies count as delivered, so about half of the samples are dropped. One that isn't
needed is dropped "as late" or "by a jump" if its time has passed, and otherwise "as a duplicate", in a
column that only these rooms have. A duplicate takes no room, and never counts as dropped for lack of it.
A stopped speaker may keep a copy whose time has passed, but only until it needs the room.

## What's proved
A proof holds for every input, unless the code panics. The proofs stop at the loop that runs a room.

These are proved of every step of a speaker:
- **Samples.** Every sample that's handed to a speaker is counted exactly once, as consumed, dropped
  or buffered. A buffer never holds a sample twice, or takes back one that it has passed.
- **Room in the buffer.** What a speaker has buffered, together with what it consumed in that step,
  never comes to more than its buffer's size. A packet that fits by this rule is never dropped for lack
  of room. Nor is any packet, if the buffer reaches from where the speaker was to the newest audio, or if
  the speaker was stopped and its buffer holds a lead and that step.
- **Copies.** If a packet is new to the buffer and fits, all of it that isn't late is kept until it's
  played or jumped over. A packet that repeats a buffered sample changes nothing that's buffered, and
  never counts as dropped for lack of room.
- **Muting.** A speaker is unmuted only after an unbroken run of its estimates has been within the
  room's tolerance for the required time, by its own clock. Its true offset can be far larger, as when
  the delays to it and back are unequal.
- **Pitch.** Its correction never passes the room's limit, or changes faster than allowed. While it's
  unmuted, it moves through the audio at just the corrected rate, and consumes just the samples that
  it passes. Those rates are by its own clock, give or take a rounding, so its drift comes on top.
- **Jumps.** It jumps only while it's muted, and never back to a sample that it has passed.

These are proved of the room around it:
- **Devices.** A speaker's buffer size, clock and link are the ones that its room describes. The
  television starts each original packet where the last one ended, and marks each pause and resumption
  as newer than the last.
- **Messages.** A speaker's step is given only its own clock's reading and the messages that its link
  let through. Each is handed over once, in the first step at or after its arrival, and a reply is
  stamped by the right clocks at the right moments. Nothing that's sent in an outage, or would arrive
  in one, gets through, and a link with no outages or loss loses nothing. The compiler also checks that
  only the simulation reads a true clock, sends on a link or steps a speaker.
- **Fairness.** From the same draws and the same packets, a speaker is given the same readings and
  messages at the same steps, whatever its gains. A link gives the originals and the timing messages the
  same delays and losses, whatever copies it carries.

These are proved of the choice of gains, going by the figures that were measured:
- **Winners.** `compare` chooses its winners only from sets that kept each speaker unmuted for at least
  nine tenths as long as every set that locked them all.
- **Choosing.** `tune` chooses by runs of all the room's gains on the same seeds. Its choice is never a
  set that's left out for muting, by the rule that it shares with `compare`, and there is a choice
  whenever a set that the rule keeps passed every run.
- **Confirming.** `tune` confirms gains only if they locked every speaker and met every target on each of
  the seeds that chose them, and on as many after those. A fresh seed that it names as failed is one on
  which they do fail. That doesn't mean that the speakers stayed unmuted, unless you set a target for
  `mute_s`.

## What's only tested
Tests cover the loop that runs a room from outside, on generated rooms. They check the rules above,
compare each speaker's true offset with its drift and correction, and replay it outside its room, to show
that it acted only on what it was given. These are tested too, and aren't proved:
- **Steering.** The clocks drift as described, the filter agrees with a textbook's, and the controller
  steers as control theory says. How good a speaker's estimates are, and that it's ever unmuted, rest on
  those tests.
- **Room in the buffer.** A buffer two steps longer than the lead is enough, within the limits given
  above, and a stopped speaker makes room only from audio whose time has passed.
- **The television.** It sends audio one lead ahead, and each copy is exact and is sent on time. A speaker
  never lets old news of a pause override newer.
- **Messages.** Their delays and their chance of loss are the room's, and each link and each kind of
  traffic has luck of its own. Tests also cover their order within a step, and how often a speaker asks
  the time.
- **Fairness.** A whole run, and `compare`, give all gains the same draws and packets. A run sends the
  originals and the timing messages at the same times with and without copies. The same file gives the
  same report.
- **The figures.** Each is measured, and pooled over the runs, as this page says. That includes the time
  that each speaker was unmuted, and which mutes are missing audio.
- **The choice of gains.** Sets that stray are left out, no set is left out for any other reason than the
  two above, and the best of the rest is named. `tune` chooses the one with the lowest rms offset.
- **The command.** It reads a room as described, prints the right tables and words, and ends with the
  exit code of `tune`'s verdict. test/run.sh, test/tune.sh and test/repeat.sh check the reports and the
  table of waits on this page.

Overflow, and that no clock runs backward, are checked at run time.

To check all of this yourself, run `stet prove --thorough` and `stet test --thorough --scripts`.
[NOTES.md](NOTES.md) has the rules that must always hold, and the finer points that this page leaves out.
