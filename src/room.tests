import ./rooms { edited, period }

const example: [u8] = embed "../examples/living-room.json"

// Why the example is refused, once it's been edited.
fn refusal(before: Str, after: Str) -> Text {
  _ = parse(edited(example, before, after)) catch e { return e.message }
  "accepted"
}

test "the example is read in its units, with defaults for what it leaves out" {
  room = parse(example)
  expect (room.duration, room.step, room.lock.tolerance) == (10m, 10ms, 250us)
  expect room.speakers.map(speaker => speaker.joins_at) == [0s, 0s, 0s, 2m]
  expect room.speakers[3].network.outages == [Period { start: 330s, length: 100ms }]
  expect room.gains[1] == Gains { name: "no-integral", kp: 0.4, ki: 0.0 }
}

// A Room that's written as JSON reads back whatever its fields are called. So this file is spelled
// out, to hold the reader to README.md's names and units.
const every_name = """
  \{
    "duration_s": 81.46, "step_ms": 2, "seed": 3,
    "stream": \{ "sample_rate": 4, "lead_ms": 5, "repeat_after_ms": 6 },
    "limits": \{ "max_correction_ppm": 7, "max_slew_ppm_per_s": 8 },
    "lock": \{ "tolerance_ms": 0.15, "hold_s": 0.05, "resync_ms": 9 },
    "timing": \{ "interval_ms": 10, "holdover_s": 0.4, "noise_ms": 11, "wander_ppm": 12 },
    "television": \{ "clock": \{ "cold_ppm": 13 }, "pauses": [\{ "at_s": 3.001, "for_s": 14 }] },
    "speakers": [\{
      "name": "a", "buffer_ms": 15, "joins_at_s": 16,
      "clock": \{ "cold_ppm": -17, "warm_ppm": 18, "warm_up_s": 19 },
      "network": \{
        "delay_ms": 20, "return_delay_ms": 21, "jitter_ms": 0.1,
        "timing_loss_percent": 22, "audio_loss_percent": 23,
        "outages": [\{ "at_s": 24, "for_s": 0.005 }]
      }
    }],
    "gains": [\{ "name": "g", "kp": 25, "ki": 26 }]
  }
  """

test "each name in the file is read into its own field, in its own unit" {
  speaker = SpeakerPlan {
    name: "a",
    buffer: 15ms,
    joins_at: 16s,
    clock: Drift { cold_ppm: -17.0, warm_ppm: 18.0, warm_up: 19s },
    network: Conditions {
      delay: 20ms,
      return_delay: 21ms,
      jitter: 100us,
      timing_loss_percent: 22.0,
      audio_loss_percent: 23.0,
      outages: [period(24s, 5ms)],
    },
  }

  expect parse(every_name) == Room {
    duration: 81_460ms,
    step: 2ms,
    seed: 3,
    stream: Stream { sample_rate: 4, lead: 5ms, repeat_after: 6ms },
    limits: Limits { max_correction_ppm: 7.0, max_slew_ppm_per_s: 8.0 },
    lock: LockRule { tolerance: 150us, hold: 50ms, resync: 9ms },
    timing: Timing { interval: 10ms, holdover: 400ms, noise: 11ms, wander_ppm: 12.0 },
    television: TelevisionPlan { clock: Drift { cold_ppm: 13.0 }, pauses: [period(3001ms, 14s)] },
    speakers: [speaker],
    gains: [Gains { name: "g", kp: 25.0, ki: 26.0 }],
  }
}

const smallest: [u8] = embed "../examples/smallest.json"

test "all that the smallest room leaves out takes its default" {
  expect parse(smallest) == Room { ..rooms.with_speakers([rooms.perfect()]), duration: 10s }
}

test "a mistake is refused, with where it is" {
  expect refusal(`"jitter_ms": 2`, `"jiter_ms": 2`)
    == `"speakers[3].network": line 36: jiter_ms isn't allowed here. Did you mean jitter_ms?`
  expect refusal(`"cold_ppm": 45`, `"cold_ppm": -1e6`)
    == `"speakers[0].clock.cold_ppm": must be from -100000 to 100000`
  expect refusal(`"kp": 5`, `"kp": -5`) == `"gains[4].kp": must be from 0 to 1000000`
  expect refusal(`"kp": 5`, `"kp": "NaN"`) == `"gains[4].kp": must be from 0 to 1000000`
  expect refusal(`"lead_ms": 150`, `"lead_ms": 0`)
    == `"stream.lead_ms": must be above 0, and at most a year`
  expect refusal(`"resync_ms": 3`, `"resync_ms": 0.1`)
    == `"lock": tolerance_ms can't be above resync_ms`
  expect refusal(`"right"`, `"left"`) == `"speakers" has "left" twice`
  expect refusal(`"right"`, `" "`) == `"speakers[1].name": can't be blank`
  expect refusal(`"firm"`, `"gentle"`) == `"gains" has "gentle" twice`
  expect refusal(`"joins_at_s": 120`, `"joins_at_s": 600`) == `the run ends before "rear" joins`
}

test "there has to be a speaker, and gains to try" {
  expect parse(json.encode(Room { ..parse(example), speakers: [] })) fails Invalid {
    message: `"speakers" can't be empty`,
  }

  expect parse(json.encode(Room { ..parse(example), gains: [] })) fails Invalid {
    message: `"gains" can't be empty`,
  }
}

// The example, with `parts` in place of its gains.
fn ending_with(parts: Str) -> List<u8> { concat([example.cut_bytes(`"gains"`).0, parts, "}"]) }

fn names_with(parts: Str) -> List<Text> { parse(ending_with(parts)).gains.map(gains => gains.name) }

test "a grid adds a set for each pair, after those that are listed" {
  parts = `"grid": { "kp": [2.0, 0.50], "ki": [0, 0.3] }, "gains": [{ "name": "firm", "kp": 1 }]`
  expect parse(ending_with(parts)).gains == [
    Gains { name: "firm", kp: 1.0, ki: 0.0 },
    Gains { name: "2/0", kp: 2.0, ki: 0.0 },
    Gains { name: "2/0.3", kp: 2.0, ki: 0.3 },
    Gains { name: "0.5/0", kp: 0.5, ki: 0.0 },
    Gains { name: "0.5/0.3", kp: 0.5, ki: 0.3 },
  ]
}

test "a grid needs no ki, and only with a grid may the gains be empty or left out" {
  expect names_with(`"grid": { "kp": [1, 1e6] }`) == ["1/0", "1000000/0"]
  expect names_with(`"grid": { "kp": [1] }, "gains": []`) == ["1/0"]
  expect names_with(`"seed": 1`) fails Invalid { message: `"gains": is needed` }
}

fn refusal_of(part: Str) -> Text { refusal(`"gains"`, part + `, "gains"`) }

test refusal_of {
  `"grid": {}`                         => `"grid.kp": is needed`
  `"grid": { "kp": [] }`               => `"grid.kp": can't be empty`
  `"grid": { "kp": [1], "ki": [] }`    => `"grid.ki": can't be empty`
  `"grid": { "kp": [1, -1] }`          => `"grid.kp[1]": must be from 0 to 1000000`
  `"grid": { "kp": [1], "ki": [1e7] }` => `"grid.ki[0]": must be from 0 to 1000000`
  `"grid": { "kp": [2, 2.0] }`         => `"gains" has "2/0" twice`
  `"grid": { "kp": [0, -0.0] }`        => `"gains" has "0/0" twice`
}

test "a listed set can't have the name of one in the grid" {
  expect names_with(`"grid": { "kp": [2] }, "gains": [{ "name": "2/0", "kp": 1 }]`) fails Invalid {
    message: `"gains" has "2/0" twice`,
  }
}

test "targets are read in their units, and may be zero or longer than any run" {
  times = `"lock_s": 2.79, "mute_s": 1e9, "disagreement_ms": 0.222, "offset_ms": 0.1239`
  parts = `"grid": { "kp": [1] }, "targets": { ` + times + `, "lost_locks": 3, "missing_ms": 0 }`
  expect parse(ending_with(parts)).targets == Targets {
    lock: 2790ms,
    mute: 1_000_000_000s,
    disagreement: 222us,
    offset: 123us,
    lost_locks: 3,
    missing: 0s,
  }
}

test "a target can be alone or zero, but not negative, however slightly" {
  name = each("lock_s", "mute_s", "disagreement_ms", "offset_ms", "lost_locks", "missing_ms")
  expect refusal_of("\"targets\": \{ \"{name}\": 0 }") == "accepted"

  for below in ["-1", if name == "lost_locks" { "-9" } else { "-0.0000001" }] {
    expect refusal_of("\"targets\": \{ \"{name}\": {below} }")
      == "\"targets.{name}\": can't be negative"
  }
}

test "targets that are empty, unknown or not whole are refused" {
  expect refusal_of(`"targets": {}`) == `"targets" can't be empty`
  expect refusal_of(`"targets": { "lock_s": null }`) == `"targets" can't be empty`
  expect refusal_of(`"targets": { "lock_s": 1, "peak_ppm": 1 }`)
    == `"targets": line 43: the name at column 29 isn't allowed here`
  expect refusal_of(`"targets": { "lost_locks": 0.5 }`)
    == `"targets.lost_locks": must be a whole number`
}

test "a damaged file is read or refused, and never crashes" (position: u16, new_byte: u8?) {
  var source = copy example
  at = Int(position) % source.size
  if new_byte is some(byte) { source[at] = byte } else { source.truncate(at) }
  _ = parse(source) catch e { expect not e.message.is_empty() }
}

fn repeating_after(value: Str) -> Text { `"lead_ms": 150, "repeat_after_ms": ` + value }

test "the wait for a copy is optional, and may be longer than the lead" {
  (value, wait) = each(("0.001", some(1us)), ("151", some(151ms)), ("null", none))
  expect parse(example).stream.repeat_after is none
  expect parse(edited(example, `"lead_ms": 150`, repeating_after(value))).stream.repeat_after
    == wait
}

test "the wait for a copy is refused just as the lead is" {
  value = each("0", "-1", "0.0001", "31536000000", "31536000001", "1e300", `"40"`, "true")
  expect refusal(`"lead_ms": 150`, repeating_after(value))
    == refusal(`"lead_ms": 150`, `"lead_ms": ` + value).replace("lead_ms", "repeat_after_ms")
}
