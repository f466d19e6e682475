const example: [u8] = embed "../examples/living-room.json"

// Why the example is refused, once it's been edited.
fn refusal(before: Str, after: Str) -> Text {
  _ = parse(example.replace(before, after)) catch e { return e.message }
  "accepted"
}

test "the example is read in its units, with defaults for what it leaves out" {
  room = parse(example)
  expect (room.duration, room.step, room.lock.tolerance) == (10m, 10ms, 250us)
  expect room.speakers.map(speaker => speaker.joins_at) == [0s, 0s, 0s, 2m]
  expect room.speakers[3].network.outages == [Period { start: 330s, length: 100ms }]
  expect room.gains[1] == Gains { name: "no-integral", kp: 0.4, ki: 0.0 }
}

test "a mistake is refused, with where it is" {
  expect refusal(`"jitter_ms": 2`, `"jiter_ms": 2`)
    == `"speakers[3].network": line 36: jiter_ms isn't allowed here. Did you mean jitter_ms?`
  expect refusal(`"cold_ppm": 45`, `"cold_ppm": -1e6`)
    == `"speakers[0].clock.cold_ppm": must be from -100000 to 100000`
  expect refusal(`"kp": 5`, `"kp": -5`) == `"gains[4].kp": must be from 0 to 1000000`
  expect refusal(`"kp": 5`, `"kp": "NaN"`) == `"gains[4].kp": must be from 0 to 1000000`
  expect refusal(`"lead_ms": 150`, `"lead_ms": 0`)
    == `"stream.lead_ms": must be above 0, and at most a year`
  expect refusal(`"resync_ms": 3`, `"resync_ms": 0.1`)
    == `"lock": tolerance_ms can't be above resync_ms`
  expect refusal(`"right"`, `"left"`) == `"speakers" has "left" twice`
  expect refusal(`"right"`, `" "`) == `"speakers[1].name": can't be blank`
  expect refusal(`"firm"`, `"gentle"`) == `"gains" has "gentle" twice`
  expect refusal(`"joins_at_s": 120`, `"joins_at_s": 600`) == `the run ends before "rear" joins`
}

test "there has to be a speaker, and gains to try" {
  expect parse(json.encode(Room { ..parse(example), speakers: [] })) fails Invalid {
    message: `"speakers" can't be empty`,
  }

  expect parse(json.encode(Room { ..parse(example), gains: [] })) fails Invalid {
    message: `"gains" can't be empty`,
  }
}

// The example, with `parts` in place of its gains.
fn ending_with(parts: Str) -> List<u8> { concat([example.cut_bytes(`"gains"`).0, parts, "}"]) }

fn names_with(parts: Str) -> List<Text> { parse(ending_with(parts)).gains.map(gains => gains.name) }

test "a grid adds a set for each pair, after those that are listed" {
  parts = `"grid": { "kp": [2.0, 0.50], "ki": [0, 0.3] }, "gains": [{ "name": "firm", "kp": 1 }]`
  expect parse(ending_with(parts)).gains == [
    Gains { name: "firm", kp: 1.0, ki: 0.0 },
    Gains { name: "2/0", kp: 2.0, ki: 0.0 },
    Gains { name: "2/0.3", kp: 2.0, ki: 0.3 },
    Gains { name: "0.5/0", kp: 0.5, ki: 0.0 },
    Gains { name: "0.5/0.3", kp: 0.5, ki: 0.3 },
  ]
}

test "a grid needs no ki, and only with a grid may the gains be empty or left out" {
  expect names_with(`"grid": { "kp": [1, 1e6] }`) == ["1/0", "1000000/0"]
  expect names_with(`"grid": { "kp": [1] }, "gains": []`) == ["1/0"]
  expect names_with(`"seed": 1`) fails Invalid { message: `"gains": is needed` }
}

fn refusal_of(part: Str) -> Text { refusal(`"gains"`, part + `, "gains"`) }

test refusal_of {
  `"grid": {}`                         => `"grid.kp": is needed`
  `"grid": { "kp": [] }`               => `"grid.kp": can't be empty`
  `"grid": { "kp": [1], "ki": [] }`    => `"grid.ki": can't be empty`
  `"grid": { "kp": [1, -1] }`          => `"grid.kp[1]": must be from 0 to 1000000`
  `"grid": { "kp": [1], "ki": [1e7] }` => `"grid.ki[0]": must be from 0 to 1000000`
  `"grid": { "kp": [2, 2.0] }`         => `"gains" has "2/0" twice`
  `"grid": { "kp": [0, -0.0] }`        => `"gains" has "0/0" twice`
}

test "a listed set can't have the name of one in the grid" {
  expect names_with(`"grid": { "kp": [2] }, "gains": [{ "name": "2/0", "kp": 1 }]`) fails Invalid {
    message: `"gains" has "2/0" twice`,
  }
}

test "targets are read in their units, and may be zero or longer than any run" {
  times = `"lock_s": 2.79, "mute_s": 1e9, "disagreement_ms": 0.222, "offset_ms": 0.1239`
  parts = `"grid": { "kp": [1] }, "targets": { ` + times + `, "lost_locks": 3, "missing_ms": 0 }`
  expect parse(ending_with(parts)).targets == Targets {
    lock: 2790ms,
    mute: 1_000_000_000s,
    disagreement: 222us,
    offset: 123us,
    lost_locks: 3,
    missing: 0s,
  }
}

test "a target can be alone or zero, but not negative, however slightly" {
  name = each("lock_s", "mute_s", "disagreement_ms", "offset_ms", "lost_locks", "missing_ms")
  expect refusal_of("\"targets\": \{ \"{name}\": 0 }") == "accepted"

  for below in ["-1", if name == "lost_locks" { "-9" } else { "-0.0000001" }] {
    expect refusal_of("\"targets\": \{ \"{name}\": {below} }")
      == "\"targets.{name}\": can't be negative"
  }
}

test "targets that are empty, unknown or not whole are refused" {
  expect refusal_of(`"targets": {}`) == `"targets" can't be empty`
  expect refusal_of(`"targets": { "lock_s": null }`) == `"targets" can't be empty`
  expect refusal_of(`"targets": { "lock_s": 1, "peak_ppm": 1 }`)
    == `"targets": line 43: the name at column 29 isn't allowed here`
  expect refusal_of(`"targets": { "lost_locks": 0.5 }`)
    == `"targets.lost_locks": must be a whole number`
}

test "a damaged file is read or refused, and never crashes" (position: u16, new_byte: u8?) {
  var source = copy example
  at = Int(position) % source.size
  if new_byte is some(byte) { source[at] = byte } else { source.truncate(at) }
  _ = parse(source) catch e { expect not e.message.is_empty() }
}

fn repeating_after(value: Str) -> Text { `"lead_ms": 150, "repeat_after_ms": ` + value }

test "the wait for a copy is optional, and may be longer than the lead" {
  (value, wait) = each(("0.001", some(1us)), ("151", some(151ms)), ("null", none))
  expect parse(example).stream.repeat_after is none
  expect parse(example.replace(`"lead_ms": 150`, repeating_after(value))).stream.repeat_after
    == wait
}

test "the wait for a copy is refused just as the lead is" {
  value = each("0", "-1", "0.0001", "31536000000", "31536000001", "1e300", `"40"`, "true")
  expect refusal(`"lead_ms": 150`, repeating_after(value))
    == refusal(`"lead_ms": 150`, `"lead_ms": ` + value).replace("lead_ms", "repeat_after_ms")
}
