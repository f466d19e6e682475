// These tests run the real main on a simulated machine, and are grouped by subject. Each room is a
// value that starts from `rooms.with_speakers`, and reaches the command as JSON.
import json
import server/scenarios { CommandResult, run_command }
import ./clock { Drift }
import ./controller { Gains }
import ./filter { Timing }
import ./gate { LockRule }
import ./network { Conditions }
import ./room { Grid, SpeakerPlan, TelevisionPlan }
import ./rooms { perfect, period, repeating }
import ./schedule { Period }
import ./targets { Targets }

// Runs one command, which can read the file both as room.json and from standard input.
fn run_on_file(command: Str, file: [u8]) -> CommandResult {
  var ended = CommandResult {}
  scenarios.run(main, autostart: false, files: [("room.json", file)], () => {
    ended = run_command(command, input: file)
  })

  ended
}

fn lipsync(command: Str, room: Room) -> CommandResult { run_on_file(command, json.encode(room)) }

fn drifting(name: Str, cold_ppm: F64) -> SpeakerPlan {
  SpeakerPlan { ..perfect(), name, clock: Drift { cold_ppm } }
}

fn cut_off(name: Str, take outages: List<Period>, delay: Duration = 2ms) -> SpeakerPlan {
  SpeakerPlan { ..perfect(), name, network: Conditions { delay, outages } }
}

fn with_copies(wait: Duration, take speakers: List<SpeakerPlan>) -> Room {
  repeating(Room { ..rooms.with_speakers(speakers), duration: 5s }, wait)
}

const g = Gains { name: "g", kp: 0.5, ki: 0.05 }

// ---- The commands, their options and their exit codes ----

// With no integral, each speaker settles at its drift divided by kp: 0.1 ms early and 0.05 ms late.
fn pair() -> Room {
  late = SpeakerPlan { ..drifting("slow", -50.0), joins_at: 20s }
  Room {
    ..rooms.with_speakers([drifting("fast", 100.0), late]),
    duration: 60s,
    lock: LockRule { tolerance: 150us, hold: 10s, resync: 3ms },
    gains: [Gains { name: "plain", kp: 1.0 }, Gains { name: "idle", kp: 0.0 }],
  }
}

const comparison = """
  2 speakers for 60 s, seed 1

         time to  longest  disagreement         offset         peak   lost    empty  missing
  gains   lock s   mute s        rms ms  worst  rms ms  worst   ppm  locks  buffers       ms
  plain    10.79     0.00         0.150  0.151   0.085  0.101   101      0        0    0.000
  idle     never     0.00             -      -       -      -     0      0        0    0.000

  Of the gains that locked every speaker:
    quickest to lock:       plain
    closest together:       plain
    closest to the picture: plain

  """

test "compare prints a row for each set of gains" with scenarios {
  expect lipsync("compare room.json", pair()) == CommandResult { stdout: comparison }
  expect lipsync("compare -", pair()) == CommandResult { stdout: comparison }
  expect lipsync("compare - --seed 9", pair()).stdout.starts_with("2 speakers for 60 s, seed 9")
  expect lipsync("compare - --runs 3", pair()).stdout.cut('\n')
    == ("2 speakers for 60 s, 3 runs from seed 1", comparison.cut('\n').1)
  expect lipsync("compare - --runs 0", pair()).exit_code == 2
}

fn noisy_pair() -> Room {
  network = Conditions { jitter: 100us, audio_loss_percent: 1.0 }
  Room { ..pair(), speakers: pair().speakers.map(plan => SpeakerPlan { ..plan, network }) }
}

test "the same gains get the same row, whatever their name or place in the list" with scenarios {
  var noisy = noisy_pair()
  noisy.gains.push(Gains { name: "again", kp: 1.0 })
  rows = lipsync("compare - --runs 2", noisy).stdout.lines()
  expect rows[4].starts_with("plain") and rows[6] == "again" + rows[4].trim_prefix("plain")
  expect lipsync("compare - --runs 2 --seed 7", noisy).stdout.lines()[4] != rows[4]
}

const details = """
  plain (kp 1, ki 0): 2 speakers for 60 s, seed 1

           time to  longest   offset                peak   lost    empty  missing     lowest
  speaker   lock s   mute s  mean ms    rms  worst   ppm  locks  buffers       ms  buffer ms
  fast       10.77     0.00    0.100  0.100  0.101   101      0        0    0.000     89.917
  slow       10.79     0.00   -0.050  0.050  0.051    51      0        0    0.000     90.063

             samples                               dropped  for lack   by a
  speaker  delivered  consumed  dropped  buffered  as late   of room   jump
  fast       2879040   2843044    31680      4316        0         0  31680
  slow       1919520   1882558    32639      4323        0         0  32639

  """

test "show prints each speaker, and what became of its samples" with scenarios {
  expect lipsync("show room.json plain", pair()) == CommandResult { stdout: details }
  stderr = "lipsync: there are no gains called \"x\", only \"plain\", \"idle\"\n"
  expect lipsync("show room.json x", pair()) == CommandResult { exit_code: 1, stderr }
}

test "trace prints each speaker that has joined, at each interval" with scenarios {
  expect lipsync("trace room.json plain --every 20s", pair()).stdout.lines() == [
    "time_s,picture,speaker,sound,offset_ms,estimate_ms,correction_ppm,buffered_ms",
    "0,playing,fast,muted,,,0.00,0.000",
    "20,playing,fast,on,0.100,0.100,-100.00,89.917",
    "20,playing,slow,muted,,,0.00,0.000",
    "40,playing,fast,on,0.100,0.100,-100.00,89.917",
    "40,playing,slow,on,-0.050,-0.050,50.00,90.063",
  ]

  expect lipsync("trace - plain --every 1us", pair()).stdout.lines().size == 1 + 6000 + 4000
  expect lipsync("trace - plain --every 0s", pair()).exit_code == 2
}

test "trace shows a gap, a pause, and an offset that the speaker can't see" with scenarios {
  network = Conditions { return_delay: 4ms, outages: [period(19_850ms, 70ms)] }
  var room = Room { ..pair(), television: TelevisionPlan { pauses: [period(39s, 2s)] } }
  room.speakers[0] = SpeakerPlan { ..perfect(), name: "fast", network }
  rows = lipsync("trace - plain --every 20s", room).stdout.lines()
  expect rows[2].starts_with("20,playing,fast,gap,1.000,0.000,")
  expect rows[4].starts_with("40,paused,fast,muted,,,")
}

test "trace takes the first step at or after each interval, and quotes a name" with scenarios {
  plan = SpeakerPlan { ..perfect(), name: `rear, "left"` }
  room = Room { ..rooms.with_speakers([plan]), duration: 70ms, gains: [g] }
  expect lipsync("trace - g --every 25ms", room).stdout.lines() == [
    "time_s,picture,speaker,sound,offset_ms,estimate_ms,correction_ppm,buffered_ms",
    `0,playing,"rear, ""left""",muted,,,0.00,0.000`,
    `0.03,playing,"rear, ""left""",muted,,,0.00,20.000`,
    `0.05,playing,"rear, ""left""",muted,,,0.00,40.000`,
  ]
}

test "every command takes --seed in place of the room's" with scenarios {
  command = each("compare -", "show - plain", "trace - plain")
  chosen = lipsync("{command} --seed 7", noisy_pair())
  expect chosen == lipsync(command, Room { ..noisy_pair(), seed: 7 })
  expect chosen != lipsync(command, noisy_pair())
}

test "a bad room exits with 1, and a missing file or a bad command line with 2" with scenarios {
  twins = rooms.with_speakers([drifting("fast", 100.0), drifting("fast", -50.0)])
  expect lipsync("compare -", twins)
    == CommandResult { exit_code: 1, stderr: "lipsync: \"speakers\" has \"fast\" twice\n" }
  expect lipsync("compare x", pair())
    == CommandResult { exit_code: 2, stderr: "lipsync: \"x\": no such file or folder\n" }
  expect lipsync("compare", pair()).exit_code == 2
}

test "a speaker that joins just as the run ends is a mistake in the room" with scenarios {
  rear = SpeakerPlan { ..perfect(), name: "rear", joins_at: 5s }
  room = Room { ..rooms.with_speakers([perfect(), rear]), duration: 5s }
  stderr = "lipsync: the run ends before \"rear\" joins\n"
  expect lipsync("compare -", room) == CommandResult { exit_code: 1, stderr }
}

// ---- Asking for the time ----

const asking_every_step = """
  g (kp 0.5, ki 0.05): 1 speaker for 4 s, seed 1

           time to  longest   offset                peak   lost    empty  missing     lowest
  speaker   lock s   mute s  mean ms    rms  worst   ppm  locks  buffers       ms  buffer ms
  a           1.11     0.00    0.000  0.000  0.000     0      0        0    0.000     90.000

             samples                               dropped  for lack  by a
  speaker  delivered  consumed  dropped  buffered  as late   of room  jump
  a           191040    186720        0      4320        0         0     0

  """

test "an interval that's shorter than a step acts as one step" with scenarios {
  room = Room {
    ..rooms.with_speakers([SpeakerPlan { ..perfect(), name: "a" }]),
    duration: 4s,
    timing: Timing { interval: each(1ms, 10ms) },
    gains: [g],
  }

  expect lipsync("show - g", room) == CommandResult { stdout: asking_every_step }
}

const unequal_delays = """
  2 speakers for 5 s, seed 1

         time to  longest  disagreement         offset         peak   lost    empty  missing
  gains   lock s   mute s        rms ms  worst  rms ms  worst   ppm  locks  buffers       ms
  g         1.77     0.00         3.000  3.000   2.121  3.000     0      0        0    0.000

  Of the gains that locked every speaker:
    quickest to lock:       g
    closest together:       g
    closest to the picture: g

  """

test "a speaker with unequal delays locks, and is out by half their difference" with scenarios {
  network = Conditions { delay: 1ms, return_delay: 7ms }
  uneven = SpeakerPlan { ..perfect(), name: "uneven", network }
  room = Room { ..rooms.with_speakers([perfect(), uneven]), duration: 5s, gains: [g] }
  expect lipsync("compare -", room) == CommandResult { stdout: unequal_delays }
}

const one_never_locks = """
  2 speakers for 3 s, seed 1

         time to  longest  disagreement         offset         peak   lost    empty  missing
  gains   lock s   mute s        rms ms  worst  rms ms  worst   ppm  locks  buffers       ms
  g        never     0.00             -      -   0.000  0.000     0      0        0    0.000

  No gains locked every speaker.

  """

test "no gains win if one speaker never gets a reply" with scenarios {
  network = Conditions { timing_loss_percent: 100.0 }
  deaf = SpeakerPlan { ..perfect(), name: "deaf", network }
  room = Room { ..rooms.with_speakers([perfect(), deaf]), duration: 3s, gains: [g] }
  expect lipsync("compare -", room) == CommandResult { stdout: one_never_locks }
}

// ---- Gains that are left out for muting ----

const quick = Gains { name: "quick", kp: 1.0, ki: 0.3 }
const slow = Gains { name: "slow", kp: 0.3, ki: 0.1 }

// The lock is strict enough that the gains decide how soon it comes.
fn two_speeds(take gains: List<Gains>) -> Room {
  Room {
    ..rooms.with_speakers([drifting("left", 100.0), drifting("right", -80.0)]),
    duration: 30s,
    lock: LockRule { tolerance: 100us, hold: 2s, resync: 3ms },
    gains,
  }
}

const well_under = """
  2 speakers for 30 s, seed 1

         time to  longest  disagreement         offset         peak   lost    empty  missing
  gains   lock s   mute s        rms ms  worst  rms ms  worst   ppm  locks  buffers       ms
  quick     2.79     0.00         0.062  0.222   0.031  0.124   129      0        0    0.000
  slow     10.64     0.00         0.038  0.071   0.019  0.044   130      0        0    0.000

  Of the gains that locked every speaker:
    quickest to lock:       quick
    closest together:       quick
    closest to the picture: quick
    left out for muting:    slow

  """

const just_under = """
  2 speakers for 81.46 s, seed 1

         time to  longest  disagreement         offset         peak   lost    empty  missing
  gains   lock s   mute s        rms ms  worst  rms ms  worst   ppm  locks  buffers       ms
  quick     2.79     0.00         0.036  0.222   0.018  0.124   129      0        0    0.000
  slow     10.64     0.00         0.020  0.071   0.010  0.044   130      0        0    0.000

  Of the gains that locked every speaker:
    quickest to lock:       quick
    closest together:       quick
    closest to the picture: quick
    left out for muting:    slow

  """

const nine_tenths = """
  2 speakers for 81.47 s, seed 1

         time to  longest  disagreement         offset         peak   lost    empty  missing
  gains   lock s   mute s        rms ms  worst  rms ms  worst   ppm  locks  buffers       ms
  quick     2.79     0.00         0.036  0.222   0.018  0.124   129      0        0    0.000
  slow     10.64     0.00         0.020  0.071   0.010  0.044   130      0        0    0.000

  Of the gains that locked every speaker:
    quickest to lock:       quick
    closest together:       slow
    closest to the picture: slow

  """

test "gains that lock late are left out, until they're heard for nine tenths as long"
    with scenarios {
  (duration, stdout) = each((30s, well_under), (81_460ms, just_under), (81_470ms, nine_tenths))
  room = Room { ..two_speeds([quick, slow]), duration }
  expect lipsync("compare -", room) == CommandResult { stdout }
}

const no_winner = """
  2 speakers for 30 s, seed 1

           time to  longest  disagreement         offset         peak   lost    empty  missing
  gains     lock s   mute s        rms ms  worst  rms ms  worst   ppm  locks  buffers       ms
  slow       11.17     0.00         0.046  0.087   0.023  0.048   153      0        0    0.000
  ringing    13.34     0.00         0.137  0.242   0.075  0.145   183      0        0    0.000

  Of the gains that locked every speaker:
    left out for muting:    slow, ringing

  """

test "nobody wins if each set of gains keeps a different speaker quiet" with scenarios {
  room = Room {
    ..two_speeds([slow, Gains { name: "ringing", kp: 0.1, ki: 0.3 }]),
    speakers: [drifting("left", 100.0), drifting("right", -120.0)],
  }

  expect lipsync("compare -", room) == CommandResult { stdout: no_winner }
}

const one_left = """
  2 speakers for 30 s, 2 runs from seed 1

           runs   first  time to  longest  disagreement    offset   lost  missing  offset
  gains  passed  failed   lock s   mute s      worst ms  worst ms  locks       ms  rms ms
  slow        2       -    10.64     0.00         0.071     0.044      0    0.000   0.019
  quick       2       -     2.79     0.00         0.222     0.124      0    0.000   0.031

  Left out for muting: slow
  Chosen: quick
  Confirmed: passed 2 of 2 fresh runs from seed 3.

  """

const none_left = """
  2 speakers for 30 s, 2 runs from seed 1

           runs   first  time to  longest  disagreement    offset   lost  missing  offset
  gains  passed  failed   lock s   mute s      worst ms  worst ms  locks       ms  rms ms
  slow        2       -    10.64     0.00         0.071     0.044      0    0.000   0.019
  quick       0       1     2.79     0.00         0.222    *0.124      0    0.000   0.031

  Left out for muting: slow
  No gains are left to choose from.

  """

test "tune never chooses gains that are left out for muting" with scenarios {
  (targets, expected) = each(
    (Targets { lock: 15s }, CommandResult { stdout: one_left }),
    (Targets { offset: 100us }, CommandResult { exit_code: 3, stdout: none_left }),
  )

  expect lipsync("tune - --runs 2", Room { ..two_speeds([slow, quick]), targets }) == expected
}

// ---- Grids, targets and tune ----

fn grid_of_two() -> Room {
  Room { ..two_speeds([]), grid: Grid { kp: [0.5, 2.0], ki: [0.3] } }
}

test "every command treats a grid's sets like those that are listed" with scenarios {
  command = each("compare - --runs 2", "show - 2/0.3", "trace - 0.5/0.3")
  sets = [("0.5/0.3", 0.5), ("2/0.3", 2.0)].map(((name, kp)) => Gains { name, kp, ki: 0.3 })
  listed = lipsync(command, two_speeds(sets))
  expect listed.exit_code == 0 and lipsync(command, grid_of_two()) == listed
}

const grid_details = """
  2/0.3 (kp 2, ki 0.3): 2 speakers for 30 s, seed 1

           time to  longest   offset                peak   lost    empty  missing     lowest
  speaker   lock s   mute s  mean ms    rms  worst   ppm  locks  buffers       ms  buffer ms
  left        2.77     0.00    0.015  0.025  0.093   128      0        0    0.000     89.917
  right       2.79     0.00   -0.014  0.021  0.073   103      0        0    0.000     90.021

             samples                               dropped  for lack   by a
  speaker  delivered  consumed  dropped  buffered  as late   of room   jump
  left       1439040   1403040    31680      4320        0         0  31680
  right      1439040   1402560    32159      4321        0         0  32159

  """

test "targets don't affect compare, show or trace, even if they're missed" with scenarios {
  room = Room { ..grid_of_two(), targets: Targets { lock: 1s } }
  expect lipsync("show - 2/0.3", room) == CommandResult { stdout: grid_details }
  for command in ["compare -", "trace - 2/0.3"] {
    expect lipsync(command, room) == lipsync(command, grid_of_two())
  }
}

const confirmed = """
  2 speakers for 30 s, 10 runs from seed 1

             runs   first  time to  longest  disagreement    offset   lost  missing  offset
  gains    passed  failed   lock s   mute s      worst ms  worst ms  locks       ms  rms ms
  quick        10       -     2.79     0.00         0.222     0.124      0    0.000   0.031
  0/0           0       1   *never     0.00             -         -      0    0.000       -
  0/0.3         0       1   *never     0.00             -     0.172      0    0.000   0.122
  0.5/0         0       1   *never     0.00             -         -      0    0.000       -
  0.5/0.3       0       1    *6.95     0.00         0.053     0.122      0    0.000   0.027
  2/0          10       -     2.79     0.00         0.169     0.094      0    0.000   0.048
  2/0.3        10       -     2.79     0.00         0.166     0.093      0    0.000   0.023

  Chosen: 2/0.3
  Confirmed: passed 10 of 10 fresh runs from seed 11.

  """

test "tune chooses the closest of the gains that pass ten runs, and confirms it" with scenarios {
  room = Room {
    ..two_speeds([quick]),
    grid: Grid { kp: [0.0, 0.5, 2.0], ki: [0.0, 0.3] },
    targets: Targets { lock: 5s, disagreement: 250us },
  }

  expect lipsync("tune -", room) == CommandResult { stdout: confirmed }
}

const tied = """
  2 speakers for 30 s, seed 1

           runs   first  time to  longest  disagreement    offset   lost  missing  offset
  gains  passed  failed   lock s   mute s      worst ms  worst ms  locks       ms  rms ms
  quick       1       -     2.79     0.00         0.222     0.124      0    0.000   0.031
  1/0.3       1       -     2.79     0.00         0.222     0.124      0    0.000   0.031

  Chosen: quick
  Confirmed: passed 1 of 1 fresh runs from seed 2.

  """

test "figures that equal their targets pass, and the first of two equal sets wins" with scenarios {
  targets = Targets {
    lock: 2790ms,
    mute: 0s,
    disagreement: 222us,
    offset: 124us,
    lost_locks: 0,
    missing: 0s,
  }

  room = Room { ..two_speeds([quick]), grid: Grid { kp: [1.0], ki: [0.3] }, targets }
  expect lipsync("tune - --runs 1", room) == CommandResult { stdout: tied }
}

const none_passed = """
  2 speakers for 30 s, 3 runs from seed 1

           runs   first  time to  longest  disagreement    offset   lost    missing  offset
  gains  passed  failed   lock s   mute s      worst ms  worst ms  locks         ms  rms ms
  quick       0       1     2.79    *2.50         0.222    *0.124      1  *2540.000   0.032
  0/0         0       1   *never     0.00             -         -      0      0.000       -

  No gains passed every run.

  """

test "tune stars what's over its target, and counts losses run by run" with scenarios {
  targets = Targets { mute: 2s, offset: 123us, lost_locks: 1, missing: 20ms }
  var room = Room { ..two_speeds([quick]), grid: Grid { kp: [0.0] }, targets }
  room.speakers[0].network.outages = [period(15s, 500ms)]
  room.speakers[1].network.outages = [period(20s, 30ms)]
  expect lipsync("tune - --runs 3", room) == CommandResult { exit_code: 3, stdout: none_passed }
}

fn jittery_rear() -> Room {
  network = Conditions { delay: 4ms, jitter: 2ms, timing_loss_percent: 10.0 }
  Room {
    ..rooms.with_speakers([SpeakerPlan { ..drifting("rear", -70.0), network }]),
    duration: 60s,
    gains: [],
    grid: Grid { kp: [0.2, 0.5, 1.0], ki: [0.05] },
    targets: Targets { lock: 5s, disagreement: 0s },
  }
}

const not_confirmed = """
  1 speaker for 60 s, 4 runs from seed 43

              runs   first  time to  longest  disagreement    offset   lost  missing  offset
  gains     passed  failed   lock s   mute s      worst ms  worst ms  locks       ms  rms ms
  0.2/0.05       3      45    *9.28     0.00             -     0.611      0    0.000   0.169
  0.5/0.05       4       -     4.54     0.00             -     0.549      0    0.000   0.141
  1/0.05         4       -     4.51     0.00             -     0.613      0    0.000   0.146

  Chosen: 0.5/0.05
  Not confirmed: passed 2 of 4 fresh runs from seed 47, and first failed at seed 49.

  """

test "a choice that fails a fresh run isn't confirmed, and no other is tried" with scenarios {
  expect lipsync("tune - --runs 4 --seed 43", jittery_rear())
    == CommandResult { exit_code: 3, stdout: not_confirmed }

  shown = lipsync("show - 0.2/0.05 --seed 45", jittery_rear()).stdout
  expect shown.lines()[4].starts_with("rear        9.28")
}

const past_the_largest_seed = """
  1 speaker for 6 s, 2 runs from seed 18446744073709551614

           runs   first  time to  longest  disagreement    offset   lost  missing  offset
  gains  passed  failed   lock s   mute s      worst ms  worst ms  locks       ms  rms ms
  g           2       -     1.77     1.02             -     0.000      0    0.000   0.000

  Chosen: g
  Confirmed: passed 2 of 2 fresh runs from seed 0.

  """

test "the fresh runs go on from seed 0 after the largest seed" with scenarios {
  room = Room {
    ..rooms.with_speakers([perfect()]),
    duration: 6s,
    television: TelevisionPlan { pauses: [period(3s, 1s)] },
    gains: [g],
    targets: Targets { mute: 1020ms, missing: 0s },
  }

  expect lipsync("tune - --runs 2 --seed 18446744073709551614", room)
    == CommandResult { stdout: past_the_largest_seed }
}

test "tune exits with 1 for a room with no targets, and with 2 for no runs" with scenarios {
  expect lipsync("tune -", two_speeds([quick, slow]))
    == CommandResult { exit_code: 1, stderr: "lipsync: tune needs a room with \"targets\"\n" }
  expect lipsync("tune - --runs 0", jittery_rear()).exit_code == 2
}

// ---- Which mutes are missing audio ----

const outages_of_each_length = """
  g (kp 0.5, ki 0.05): 3 speakers for 8 s, seed 1

           time to  longest   offset                peak   lost    empty   missing     lowest
  speaker   lock s   mute s  mean ms    rms  worst   ppm  locks  buffers        ms  buffer ms
  short       1.77     0.00    0.000  0.000  0.000     0      0        0    80.000     10.000
  long        1.77     1.20    0.000  0.000  0.000     0      1        1  1210.000      0.000
  twice       1.77     1.90    0.000  0.000  0.000     0      2        2  3120.000      0.000

             samples                               dropped  for lack   by a
  speaker  delivered  consumed  dropped  buffered  as late   of room   jump
  short       379200    343200    31680      4320        0         0  31680
  long        373440    337440    31680      4320        0         0  31680
  twice       277920    246240    31680         0        0         0  31680

  """

test "the mute after an outage is missing audio, so a longer outage misses more" with scenarios {
  speakers: List<SpeakerPlan> = [
    cut_off("short", [period(2s, 80ms)]),
    cut_off("long", [period(2s, 200ms)]),
    cut_off("twice", [period(2s, 200ms), period(6s, 2s)]),
  ]

  room = Room { ..rooms.with_speakers(speakers), duration: 8s, gains: [g] }
  expect lipsync("show - g", room) == CommandResult { stdout: outages_of_each_length }
}

const silent_to_the_end = """
  1 speaker for 60 s, 10 runs from seed 1

           runs   first  time to  longest  disagreement    offset   lost     missing  offset
  gains  passed  failed   lock s   mute s      worst ms  worst ms  locks          ms  rms ms
  g           0       1     1.77    57.90             -     0.000      1  *57910.000   0.000

  No gains passed every run.

  """

test "a speaker that never comes back fails a target for missing audio" with scenarios {
  room = Room {
    ..rooms.with_speakers([cut_off("a", [period(2s, 58s)])]),
    duration: 60s,
    gains: [g],
    targets: Targets { lock: 5s, offset: 1ms, missing: 20ms },
  }

  expect lipsync("tune -", room) == CommandResult { exit_code: 3, stdout: silent_to_the_end }
}

const old_timestamps = """
  1 speaker for 8 s, seed 1

         time to  longest  disagreement         offset         peak   lost    empty   missing
  gains   lock s   mute s        rms ms  worst  rms ms  worst   ppm  locks  buffers        ms
  g         1.77     1.11             -      -   0.000  0.000     0      1        0  1120.000

  Of the gains that locked every speaker:
    quickest to lock:       g
    closest to the picture: g

  """

test "the mute after old timestamps is missing audio, and that after a pause isn't" with scenarios {
  room = Room {
    ..rooms.with_speakers([cut_off("a", [period(3s, 5ms)])]),
    duration: 8s,
    timing: Timing { holdover: 400ms },
    television: TelevisionPlan { pauses: [period(6s, 500ms)] },
    gains: [g],
  }

  expect lipsync("compare -", room) == CommandResult { stdout: old_timestamps }
}

const two_strays = """
  1 speaker for 20 s, seed 1

         time to  longest  disagreement         offset         peak   lost    empty   missing
  gains   lock s   mute s        rms ms  worst  rms ms  worst   ppm  locks  buffers        ms
  none      1.27     0.52             -      -   0.586  1.001     0      2        0  1040.000
  g         1.27     0.00             -      -   0.130  0.202   127      0        0     0.000

  Of the gains that locked every speaker:
    quickest to lock:       g
    closest to the picture: g
    left out for muting:    none

  """

test "the mute after each stray is missing audio" with scenarios {
  room = Room {
    ..rooms.with_speakers([drifting("a", 110.0)]),
    duration: 20s,
    lock: LockRule { tolerance: 250us, hold: 500ms, resync: 1ms },
    gains: [Gains { name: "none", kp: 0.0 }, g],
  }

  expect lipsync("compare -", room) == CommandResult { stdout: two_strays }
}

const muted_since_a_pause = """
  1 speaker for 8 s, seed 1

         time to  longest  disagreement         offset         peak   lost    empty  missing
  gains   lock s   mute s        rms ms  worst  rms ms  worst   ppm  locks  buffers       ms
  g         1.77     4.00             -      -   0.000  0.000     0      0        0    0.000

  Of the gains that locked every speaker:
    quickest to lock:       g
    closest to the picture: g

  """

test "a mute that a pause began isn't missing audio, even if an outage prolongs it" with scenarios {
  room = Room {
    ..rooms.with_speakers([cut_off("a", [period(3500ms, 5s)])]),
    duration: 8s,
    television: TelevisionPlan { pauses: [period(3s, 1s)] },
    gains: [g],
  }

  expect lipsync("compare -", room) == CommandResult { stdout: muted_since_a_pause }
}

const regained_in_a_pause = """
  1 speaker for 6 s, seed 1

         time to  longest  disagreement         offset         peak   lost    empty   missing
  gains   lock s   mute s        rms ms  worst  rms ms  worst   ppm  locks  buffers        ms
  g         1.84     2.17             -      -   0.000  0.000     0      1        1  1130.000

  Of the gains that locked every speaker:
    quickest to lock:       g
    closest to the picture: g

  """

test "a lock that's regained in a pause ends the missing audio, but not the longest mute"
    with scenarios {
  room = Room {
    ..rooms.with_speakers([cut_off("a", [period(2s, 110ms)], delay: 40ms)]),
    duration: 6s,
    television: TelevisionPlan { pauses: [period(3180ms, 500ms)] },
    gains: [g],
  }

  expect lipsync("compare -", room) == CommandResult { stdout: regained_in_a_pause }
}

// ---- Copies of packets ----

fn firm_alone(seconds: Int, row: Str) -> Text {
  """
    1 speaker for {seconds} s, seed 1

           time to  longest  disagreement         offset         peak   lost    empty  missing
    gains   lock s   mute s        rms ms  worst  rms ms  worst   ppm  locks  buffers       ms
    {row}

    Of the gains that locked every speaker:
      quickest to lock:       firm
      closest to the picture: firm

    """
}

test "copies fill as much of an outage as they outlast" with scenarios {
  (wait, outage, row) = each(
    (
      40ms,
      30ms,
      "firm      1.77     0.00             -      -   0.000  0.000     0      0        0    0.000",
    ),
    (
      21ms,
      50ms,
      "firm      1.77     0.00             -      -   0.000  0.000     0      0        0   20.000",
    ),
  )

  room = with_copies(wait, [cut_off("rear", [period(3s, outage)])])
  expect lipsync("compare -", room) == CommandResult { stdout: firm_alone(5, row) }
}

test "the wait that saves an outage depends on where that falls among the steps" with scenarios {
  (start, wait, missing) = each(
    (3s, 20ms, "10.000"),
    (3s, 21ms, "0.000"),
    (3001ms, 30ms, "10.000"),
    (3001ms, 31ms, "0.000"),
  )

  room = with_copies(wait, [cut_off("rear", [period(start, 30ms)])])
  expect lipsync("compare -", room).stdout.lines()[4].words().last() == missing
}

const beyond_copies = """
  1 speaker for 5 s, seed 1

         time to  longest  disagreement         offset         peak   lost    empty   missing
  gains   lock s   mute s        rms ms  worst  rms ms  worst   ppm  locks  buffers        ms
  firm      1.77     1.06             -      -   0.000  0.000     0      1        1  1070.000

  Of the gains that locked every speaker:
    quickest to lock:       firm
    closest to the picture: firm

  """

test "an outage that outlasts the lead empties the buffer, even with copies" with scenarios {
  room = with_copies(60ms, [cut_off("rear", [period(3s, 120ms)])])
  expect lipsync("compare -", room) == CommandResult { stdout: beyond_copies }
}

const too_late_for_far = """
  2 speakers for 5 s, seed 1

         time to  longest  disagreement         offset         peak   lost    empty  missing
  gains   lock s   mute s        rms ms  worst  rms ms  worst   ppm  locks  buffers       ms
  firm      1.79     0.00         0.000  0.000   0.000  0.000     0      0        0   30.000

  Of the gains that locked every speaker:
    quickest to lock:       firm
    closest together:       firm
    closest to the picture: firm

  """

test "a copy that's in time for a near speaker can be too late for a far one" with scenarios {
  near = cut_off("near", [period(3s, 30ms)])
  room = with_copies(80ms, [near, cut_off("far", [period(4s, 20ms)], delay: 12ms)])
  expect lipsync("compare -", room) == CommandResult { stdout: too_late_for_far }
}

test "copies go on through a pause, and their old news doesn't undo it" with scenarios {
  room = Room {
    ..with_copies(40ms, [cut_off("rear", [period(2970ms, 30ms)])]),
    duration: 6s,
    lock: LockRule { tolerance: 250us, hold: 0s, resync: 3ms },
    television: TelevisionPlan { pauses: [period(3s, 500ms)] },
  }

  row = "firm      0.77     0.02             -      -   0.000  0.000     0      0        0    0.000"
  expect lipsync("compare -", room) == CommandResult { stdout: firm_alone(6, row) }
}

const joining_among_copies = """
  time_s,picture,speaker,sound,offset_ms,estimate_ms,correction_ppm,buffered_ms
  0,playing,left,muted,,,0.00,0.000
  0.01,playing,left,muted,,,0.00,0.000
  0.02,playing,left,muted,,,0.00,10.000
  0.03,playing,left,muted,,,0.00,20.000
  0.04,playing,left,muted,,,0.00,30.000
  0.05,playing,left,muted,,,0.00,40.000
  0.05,playing,rear,muted,,,0.00,0.000
  0.06,playing,left,muted,,,0.00,50.000
  0.06,playing,rear,muted,,,0.00,20.000
  0.07,playing,left,muted,,,0.00,60.000
  0.07,playing,rear,muted,,,0.00,40.000
  0.08,playing,left,muted,,,0.00,70.000
  0.08,playing,rear,muted,,,0.00,60.000
  0.09,playing,left,muted,,,0.00,80.000
  0.09,playing,rear,muted,,,0.00,70.000
  0.1,playing,left,muted,,,0.00,90.000
  0.1,playing,rear,muted,,,0.00,80.000

  """

test "a speaker gets the copies of packets from before it joined" with scenarios {
  left = SpeakerPlan { ..perfect(), name: "left" }
  rear = SpeakerPlan { ..perfect(), name: "rear", joins_at: 50ms }
  room = Room { ..with_copies(30ms, [left, rear]), duration: 110ms }
  expect lipsync("trace - firm --every 10ms", room)
    == CommandResult { stdout: joining_among_copies }
}

const confirmed_with_copies = """
  2 speakers for 5 s, 2 runs from seed 1

           runs   first  time to  longest  disagreement    offset   lost  missing  offset
  gains  passed  failed   lock s   mute s      worst ms  worst ms  locks       ms  rms ms
  firm        2       -     1.77     0.00         0.000     0.000      0    0.000   0.000

  Chosen: firm
  Confirmed: passed 2 of 2 fresh runs from seed 3.

  """

test "tune's runs have copies too" with scenarios {
  rear = cut_off("rear", [period(2500ms, 10ms), period(3500ms, 30ms)])
  targets = Targets { missing: 0s, lost_locks: 0 }
  room = Room { ..with_copies(30ms, [perfect(), rear]), targets }
  expect lipsync("tune - --runs 2", room) == CommandResult { stdout: confirmed_with_copies }
}

test "show counts a copy that isn't needed as a duplicate or as late, even in a full buffer"
    with scenarios {
  (wait, row) = each(
    (40ms, "left        476160    203040   268800      4320        0         0  31680     237120"),
    (2s, "left        382080    203040   174720      4320   143040         0  31680          0"),
  )

  room = with_copies(wait, [SpeakerPlan { name: "left", buffer: each(100ms, 200ms) }])
  expect lipsync("show - firm", room).stdout.lines()[6..] == [
    "           samples                               dropped  for lack   by a       as a",
    "speaker  delivered  consumed  dropped  buffered  as late   of room   jump  duplicate",
    row,
  ]
}

test "a copy with no wait is a mistake in the room" with scenarios {
  valid = json.encode(with_copies(7ms, [perfect()]))
  file = rooms.edited(valid, `"repeat_after_ms":7`, `"repeat_after_ms":0`)
  stderr = "lipsync: \"stream.repeat_after_ms\": must be above 0, and at most a year\n"
  expect run_on_file("compare -", file) == CommandResult { exit_code: 1, stderr }
}

// ---- The size of a buffer ----

const one_in_ten_dropped = """
  firm (kp 0.5, ki 0): 1 speaker for 20 s, seed 1

           time to  longest   offset                peak   lost    empty   missing     lowest
  speaker   lock s   mute s  mean ms    rms  worst   ppm  locks  buffers        ms  buffer ms
  left        1.77     0.00    0.000  0.000  0.000     0      0        0  1820.000     80.000

             samples                               dropped  for lack   by a
  speaker  delivered  consumed  dropped  buffered  as late   of room   jump
  left        959040    830880   124320      3840        0     92640  31680

  """

const exact_fit = """
  firm (kp 0.5, ki 0): 1 speaker for 20 s, seed 1

           time to  longest   offset                peak   lost    empty  missing     lowest
  speaker   lock s   mute s  mean ms    rms  worst   ppm  locks  buffers       ms  buffer ms
  left        1.77     0.00    0.000  0.000  0.000     0      0        0    0.000     90.000

             samples                               dropped  for lack   by a
  speaker  delivered  consumed  dropped  buffered  as late   of room   jump
  left        959040    923040    31680      4320        0         0  31680

  """

test "a lead of 100 ms needs a buffer of 100 ms, and 99 isn't enough" with scenarios {
  (buffer, stdout) =
    each((91ms, one_in_ten_dropped), (99ms, one_in_ten_dropped), (100ms, exact_fit))
  room = Room {
    ..rooms.with_speakers([SpeakerPlan { name: "left", buffer }]),
    duration: 20s,
    gains: [Gains { name: "firm", kp: 0.5 }],
  }

  expect lipsync("show - firm", room) == CommandResult { stdout }
}

const small_and_enough = """
  firm (kp 0.5, ki 0): 2 speakers for 20 s, seed 1

           time to  longest   offset                peak   lost    empty   missing     lowest
  speaker   lock s   mute s  mean ms    rms  worst   ppm  locks  buffers        ms  buffer ms
  small       1.80     1.04    0.000  0.000  0.000     0      0        0  3040.000     60.000
  enough      1.80     1.04    0.000  0.000  0.000     0      0        0     0.000     80.000

             samples                               dropped  for lack   by a
  speaker  delivered  consumed  dropped  buffered  as late   of room   jump
  small       862080    660480   197760      3840        0    165120  32640
  enough      862080    825600    32640      3840        0         0  32640

  """

test "a buffer that's too small drops audio with a longer step and a pause too" with scenarios {
  small = SpeakerPlan { name: "small", buffer: 90ms }
  room = Room {
    ..rooms.with_speakers([small, SpeakerPlan { name: "enough", buffer: 110ms }]),
    duration: 20s,
    step: 20ms,
    television: TelevisionPlan { pauses: [period(8s, 2s)] },
    gains: [Gains { name: "firm", kp: 0.5 }],
  }

  expect lipsync("show - firm", room) == CommandResult { stdout: small_and_enough }
}

const early_pause = """
  g (kp 0.5, ki 0.05): 1 speaker for 5 s, seed 1

           time to  longest   offset                peak   lost    empty  missing     lowest
  speaker   lock s   mute s  mean ms    rms  worst   ppm  locks  buffers       ms  buffer ms
  a           0.58     0.00    0.000  0.000  0.000     0      0        0    0.000     90.000

             samples                               dropped  for lack   by a
  speaker  delivered  consumed  dropped  buffered  as late   of room   jump
  a           191040    166560    20160      4320        0         0  20160

  """

test "after an early pause, a buffer as long as the lead has room for every packet" with scenarios {
  plan = SpeakerPlan { ..cut_off("a", [period(1500ms, 5ms)]), buffer: each(100ms, 400ms) }
  room = Room {
    ..rooms.with_speakers([plan]),
    duration: 5s,
    lock: LockRule { tolerance: 250us, hold: 50ms, resync: 3ms },
    television: TelevisionPlan { pauses: [period(500ms, 1s)] },
    gains: [g],
  }

  expect lipsync("show - g", room) == CommandResult { stdout: early_pause }
}

const small_after_a_pause = """
  g (kp 0.5, ki 0.05): 2 speakers for 5 s, seed 1

           time to  longest   offset                peak   lost    empty  missing     lowest
  speaker   lock s   mute s  mean ms    rms  worst   ppm  locks  buffers       ms  buffer ms
  small       1.55     0.00    0.000  0.000  0.000     0      0        0  960.000     50.000
  enough      1.53     0.00    0.000  0.000  0.000     0      0        0    0.000     90.000

             samples                               dropped  for lack   by a
  speaker  delivered  consumed  dropped  buffered  as late   of room   jump
  small       191040    100320    88320      2400        0     67200  21120
  enough      191040    166560    20160      4320        0         0  20160

  """

test "after an early pause, a buffer that's too small still drops audio" with scenarios {
  speakers = [("small", 60ms), ("enough", 120ms)].map(((name, buffer)) => {
    SpeakerPlan { ..cut_off(name, [period(1500ms, 5ms)]), buffer }
  })

  room = Room {
    ..rooms.with_speakers(speakers),
    duration: 5s,
    television: TelevisionPlan { pauses: [period(500ms, 1s)] },
    gains: [g],
  }

  expect lipsync("show - g", room) == CommandResult { stdout: small_after_a_pause }
}

// The samples that the only speaker of a room drops for lack of room.
fn dropped_for_room(room: Room) -> Text {
  row = lipsync("show - g", room).stdout.lines()[8]
  row.words().list()[6]
}

const pause_in_an_outage = """
  1 speaker for 6 s, 10 runs from seed 1

           runs   first  time to  longest  disagreement    offset   lost   missing  offset
  gains  passed  failed   lock s   mute s      worst ms  worst ms  locks        ms  rms ms
  g          10       -     1.77     1.32             -     0.000      1  1330.000   0.000

  Chosen: g
  Confirmed: passed 10 of 10 fresh runs from seed 11.

  """

test "in a pause, copies whose time has passed don't crowd out those that are needed"
    with scenarios {
  plan = SpeakerPlan { ..cut_off("a", [period(3s, 500ms)]), buffer: each(100ms, 200ms) }
  room = Room {
    ..with_copies(500ms, [plan]),
    duration: 6s,
    television: TelevisionPlan { pauses: [period(3400ms, 1s)] },
    gains: [g],
    targets: Targets { mute: 1350ms },
  }

  expect dropped_for_room(room) == "0"
  expect lipsync("tune -", room) == CommandResult { stdout: pause_in_an_outage }
}

const hidden_resumption = """
  1 speaker for 7 s, seed 1

         time to  longest  disagreement         offset         peak   lost    empty  missing
  gains   lock s   mute s        rms ms  worst  rms ms  worst   ppm  locks  buffers       ms
  g         0.77     0.52             -      -   0.000  0.000     0      0        0    0.000

  Of the gains that locked every speaker:
    quickest to lock:       g
    closest to the picture: g

  """

test "what was buffered before a resumption that an outage hid makes way for copies"
    with scenarios {
  plan = SpeakerPlan { ..cut_off("a", [period(3s, 500ms)]), buffer: each(100ms, 120ms) }
  room = Room {
    ..with_copies(80ms, [plan]),
    duration: 7s,
    lock: LockRule { tolerance: 250us, hold: 0s, resync: 3ms },
    television: TelevisionPlan { pauses: [period(2s, 1s), period(3490ms, 1s)] },
    gains: [g],
  }

  expect dropped_for_room(room) == "0"
  expect lipsync("compare -", room) == CommandResult { stdout: hidden_resumption }
}
