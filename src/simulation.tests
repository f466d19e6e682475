import ./controller { Limits }
import ./filter { Timing }
import ./gate { LockRule }
import ./network { Conditions }
import ./room { TelevisionPlan }
import ./rooms { Trouble, firm, perfect, periods, readings_in, repeating }
import ./schedule { Period }
import ./stream { Stream }
import ./units { PositiveMilliseconds }

// The readings of a room's first speaker, from when it joins.
fn readings(room: Room, gains: Gains) -> List<Reading> { readings_in(rooms.frames(room, gains)) }

fn last_reading(room: Room, gains: Gains) -> Reading {
  readings(room, gains).last() else panic("it never joined")
}

fn is_near(actual: Duration?, expected: Duration) -> Bool {
  actual is some(time) and (time - expected).abs() <= 3us
}

fn drifting(ppm: F64) -> Room {
  rooms.with_speakers([SpeakerPlan { ..perfect(), clock: Drift { cold_ppm: ppm } }])
}

test "the integral cancels the difference between two clocks" {
  room = Room { ..drifting(80.0), television: TelevisionPlan { clock: Drift { cold_ppm: -20.0 } } }
  last = last_reading(room, firm())
  expect last.is_sounding and is_near(last.offset, 0s)
  expect (last.correction_ppm + 100.0).abs() < 1.0
}

test "with no integral, the offset settles at the drift divided by kp" {
  expect is_near(last_reading(drifting(80.0), Gains { name: "p", kp: 0.4 }).offset, 200us)
}

test "a drift beyond the limit on corrections costs the lock" {
  all = readings(drifting(400.0), firm())
  expect all.any(reading => reading.glitches.lost_lock) or all.all(reading => reading.is_muted)
  expect all.any(reading => reading.correction_ppm == -300.0)
}

test "a controller can't see unequal delays, since its timestamps don't show them" {
  room = rooms.with_speakers([
    SpeakerPlan { ..perfect(), network: Conditions { delay: 1ms, return_delay: 7ms } },
  ])

  last = last_reading(room, firm())
  expect last.is_sounding and is_near(last.estimate, 0s) and is_near(last.offset, 3ms)
}

test "a speaker that gets no timestamps never corrects or plays, whatever its drift" {
  plan = SpeakerPlan {
    ..perfect(),
    clock: Drift { cold_ppm: each(0.0, 90.0) },
    network: Conditions { timing_loss_percent: 100.0 },
  }

  expect readings(rooms.with_speakers([plan]), firm())
    .all(reading => reading.is_muted and reading.offset is none and reading.correction_ppm == 0.0)
}

test "a speaker gets the audio that's sent after it joins, less pauses and outages" {
  network = Conditions { delay: 0s, outages: [Period { start: 70s, length: 2s }] }
  room = Room {
    ..rooms.with_speakers([SpeakerPlan { ..perfect(), joins_at: 40s, network }]),
    television: TelevisionPlan { pauses: [Period { start: 50s, length: 10s }] },
  }

  expect run(room, firm(), _ => {})[0].delivered == (100 - 40 - 10 - 2) * 48_000
  expect is_near(last_reading(room, firm()).offset, 0s)
}

test "a speaker that misses a whole pause finds its place again" {
  network = Conditions { outages: [Period { start: 19s, length: 5s }] }
  room = Room {
    ..rooms.with_speakers([SpeakerPlan { ..perfect(), network }]),
    television: TelevisionPlan { pauses: [Period { start: 20s, length: 3s }] },
  }

  all = readings(room, firm())
  expect all.all(reading => not reading.is_sounding or is_near(reading.offset, 0s))
  expect all[2530].is_sounding
}

test "a speaker hears of a resumption, even if the television's clock hasn't moved since the pause" {
  // At one of these times, a clock that's a tenth slow shows the same microsecond twice.
  pause = Period { start: 5ms + each(0..10) * 1us, length: 1us }
  clock = Drift { cold_ppm: -100_000.0 }
  room = Room {
    ..rooms.with_speakers([SpeakerPlan { ..perfect(), clock, network: Conditions { delay: 0s } }]),
    duration: 6ms,
    step: 1us,
    stream: Stream { lead: 1ms },
    lock: LockRule { tolerance: 250us, hold: 0s, resync: 3ms },
    timing: Timing { interval: 100us },
    television: TelevisionPlan { clock, pauses: [pause] },
  }

  expect last_reading(room, firm()).is_sounding
}

// The true times at which a room's first speaker is handed audio, and replies.
fn deliveries(room: Room) -> (List<Duration>, List<Duration>) {
  var audio = List<Duration>(), replies = List<Duration>()
  for frame in rooms.frames(room, firm()) {
    reading = frame.speakers[0] else continue
    for message in reading.input.inbox {
      match message {
        :audio(_) => audio.push(frame.time)
        :timing(_) => replies.push(frame.time)
      }
    }
  }

  (audio, replies)
}

fn linked_by(take network: Conditions, duration: Duration) -> Room {
  Room { ..rooms.with_speakers([SpeakerPlan { ..perfect(), network }]), duration }
}

test "a message is handed over in the first step after it arrives, and no sooner" {
  (delay, first) = each((20ms, 20ms), (20_001us, 30ms), (29_999us, 30ms))
  (audio, replies) = deliveries(linked_by(Conditions { delay, return_delay: 40ms }, 1s))
  expect audio == List.filled_by((1s - first) / 10ms, step => first + step * 10ms)
  expect replies == [0ms, 250ms, 500ms, 750ms].map(asked => asked + 40ms + first)
}

test "a message that's lost is never handed over" {
  // The second request is sent at 250 ms, and answered at 270 ms. Its reply is due at 290 ms.
  start = each(250ms, 270ms, 290ms)
  network = Conditions { delay: 20ms, outages: [Period { start, length: 1us }] }
  (audio, replies) = deliveries(linked_by(network, 1s))
  expect replies == [40ms, 540ms, 790ms]
  expect audio == List
    .filled_by(98, step => 20ms + step * 10ms)
    .filter(at => at != start and at != start + 20ms)
}

test "an exchange needs both its request and its reply to get through" {
  network = Conditions { timing_loss_percent: 50.0, audio_loss_percent: 100.0 }
  room = Room { ..linked_by(network, 100s), timing: Timing { interval: 10ms } }
  (audio, replies) = deliveries(room)
  expect audio == [] and 2350 <= replies.size <= 2650
}

test "all gains meet the same luck, and another seed doesn't" {
  network = Conditions { jitter: 3ms, timing_loss_percent: 20.0, audio_loss_percent: 20.0 }
  room = rooms.with_speakers([SpeakerPlan { ..perfect(), network }])
  delivered = run(room, firm(), _ => {})[0].delivered
  expect run(room, Gains { name: "wild", kp: 50.0, ki: 50.0 }, _ => {})[0].delivered == delivered
  expect run(Room { ..room, seed: 2 }, firm(), _ => {})[0].delivered != delivered
  expect readings(room, firm()) == readings(room, firm())
}

// What each speaker is told at each step, from when it joins.
fn inputs(room: Room, gains: Gains) -> List<List<Input>> {
  frames = rooms.frames(room, gains)
  List.filled_by(room.speakers.size, at => readings_in(frames, at).map(reading => reading.input))
}

// Speakers that are all alike, on links with jitter and loss.
fn noisy_room(speaker_count: Size, seed: u64) -> Room {
  network = Conditions { jitter: 3ms, timing_loss_percent: 20.0, audio_loss_percent: 20.0 }
  plan = SpeakerPlan { ..perfect(), clock: Drift { cold_ppm: 60.0 }, network }
  Room { ..rooms.with_speakers(List.filled(speaker_count, plan)), duration: 10s, seed }
}

test "whatever the gains, every speaker is told the same things at the same times" (
  gains: Gains,
  seed: u64,
) {
  television = TelevisionPlan { pauses: [Period { start: 4s, length: 1s }] }
  var room = Room { ..noisy_room(2, seed), television }
  room.speakers[1].joins_at = 2s
  expect inputs(room, gains) == inputs(room, firm())
}

// For each of three speakers that are all alike, whether anything arrived at each of 2000 steps.
fn arrival_patterns(network: Conditions, seed: u64) -> List<List<Bool>> {
  speakers = List.filled(3, SpeakerPlan { ..perfect(), network })
  room = Room {
    ..rooms.with_speakers(speakers),
    duration: 20s,
    seed,
    timing: Timing { interval: 10ms },
  }

  inputs(room, firm()).map(told => told.map(input => not input.inbox.is_empty()))
}

test "each speaker's link has luck of its own, in each run that's pooled" {
  // Under each of these, something arrives in about half of the steps.
  network = each(
    Conditions { audio_loss_percent: 50.0, timing_loss_percent: 100.0 },
    Conditions { audio_loss_percent: 100.0, timing_loss_percent: 29.0 },
    Conditions { timing_loss_percent: 100.0, jitter: 100ms },
  )

  // So two links that are independent agree at about half, and two that share their luck at all.
  patterns = arrival_patterns(network, 1) + arrival_patterns(network, 2)
  for at, ours in patterns {
    for theirs in patterns[..at] {
      agreed = List.filled_by(2000, step => ours[step] == theirs[step]).count(is_same => is_same)
      expect 900 <= agreed <= 1150
    }
  }
}

test "each speaker's clock starts at a reading of its own" {
  starts = inputs(noisy_room(4, 1), firm()).map(told => told[0].now)
  expect Set.of(starts).size == 4
}

test "changing one speaker, or adding one at the end, leaves the luck of the others alone" {
  before = inputs(noisy_room(3, 1), firm())
  var room = noisy_room(4, 1)
  room.speakers[1] = SpeakerPlan { ..perfect(), joins_at: 3s }
  after = inputs(room, firm())
  expect after[0] == before[0] and after[1] != before[1] and after[2] == before[2]
}

// Checks the rules in NOTES.md from outside, on the readings of a room's only speaker. The speaker
// times things by its own clock, so each rule allows for that clock's drift and rounding.
fn check_rules(room: Room, gains: Gains) {
  drift = room.speakers[0].clock
  fastest = 1.0 + max(drift.cold_ppm, drift.warm_ppm else drift.cold_ppm) / 1e6
  step = room.step.float_seconds() * fastest + 2e-6
  all = readings(room, gains)

  var good_steps = 0
  for at, now in all {
    is_good = now.estimate is some(error) and error.abs() <= room.lock.tolerance
    good_steps = if is_good { good_steps + 1 } else { 0 }
    expect now.correction_ppm.abs() <= room.limits.max_correction_ppm
    expect now.is_muted or (at > 0 and now.offset is not none)

    before = all.get(at - 1) else continue
    change = (now.correction_ppm - before.correction_ppm).abs()
    expect change <= room.limits.max_slew_ppm_per_s * step + 1e-9
    if before.is_muted and not now.is_muted {
      held = F64(good_steps - 1) * room.step.float_seconds() * fastest + 2e-6
      expect good_steps > 0 and held >= room.lock.hold.float_seconds()
    }
  }

  buffer = run(room, gains, _ => {})[0]
  expect buffer.delivered == buffer.consumed + buffer.dropped() + buffer.buffered
  check_replay(room, gains)
  check_playback(room, gains)
}

// A speaker that's outside any room, and is told the same things, does just the same. So nothing
// else about the room reached the one inside it.
fn check_replay(room: Room, gains: Gains) {
  var twins: List<Speaker?> = List.filled(room.speakers.size, none)
  var handed = List.filled(room.speakers.size, 0)
  buffers = run(room, gains, frame => {
    for at, joined in frame.speakers {
      reading = joined else continue
      input = reading.input
      if twins[at] is none { twins[at] = Speaker(settings_of(room, at, gains), input.now) }
      edit twin = twins[at] else panic("it was just made")

      expect twin.step(input.now, input.inbox) == reading.glitches
      expect (twin.estimate.error, twin.gate.is_muted) == (reading.estimate, reading.is_muted)
      expect twin.controller.correction_ppm == reading.correction_ppm
      for message in input.inbox {
        match message {
          :audio(packet) => handed[at] += packet.samples.size()
          :timing(exchange) => expect exchange.received <= input.now
        }
      }
    }
  })

  expect buffers.map(buffer => Int(buffer.delivered)) == handed
}

fn settings_of(room: Room, at: Size, gains: Gains) -> Settings {
  Settings {
    stream: room.stream,
    buffer: room.speakers[at].buffer,
    timing: room.timing,
    lock: room.lock,
    limits: room.limits,
    gains,
  }
}

// What a clock counts from one true time to another.
fn counted(drift: Drift, switched_on: Duration, from: Duration, to: Duration) -> Duration {
  crystal = Crystal { drift, switched_on, first_reading: 0s }
  crystal.reading(to) - crystal.reading(from)
}

// A speaker that's heard truly gains on the picture by just its clock's drift and its correction.
fn check_playback(room: Room, gains: Gains) {
  frames = rooms.frames(room, gains)
  for step, frame in frames {
    previous = frames.get(step - 1) else continue
    shown = if previous.is_paused {
      0s
    } else {
      counted(room.television.clock, 0s, previous.time, frame.time)
    }

    for at, plan in room.speakers {
      now = frame.speakers[at] else continue
      if now.is_muted { continue }

      before = previous.speakers[at] else panic("it's heard as it joins")
      (some(from), some(to)) =
        (before.offset, now.offset) else panic("it's heard while it's stopped")
      own = counted(plan.clock, plan.joins_at, previous.time, frame.time)
      played = own + units.duration(own.float_seconds() * before.correction_ppm / 1e6)
      expect (to - from - (played - shown)).abs() <= 2us
    }
  }
}

test "each of several speakers acts on what it's told alone, and plays at its corrected rate" {
  television = TelevisionPlan {
    clock: Drift { cold_ppm: -30.0 },
    pauses: [Period { start: 20s, length: 1s }],
  }

  var room = Room {
    ..noisy_room(3, 1),
    duration: 40s,
    television,
    lock: LockRule { tolerance: 2ms, hold: 1s, resync: 9ms },
  }

  room.speakers[1].joins_at = 5s
  room.speakers[2].clock = Drift { cold_ppm: -500.0, warm_ppm: 100.0, warm_up: 20s }
  room.speakers[2].buffer = 120ms
  check_replay(room, firm())
  check_playback(room, firm())

  // They were all heard, so there was something to check.
  frames = rooms.frames(room, firm())
  for at in 0..3 {
    expect readings_in(frames, at).any(reading => reading.is_sounding)
  }
}

test "the rules hold in a troubled room" (
  seed: u64,
  cold: i8,
  warm: i8,
  kp: u8,
  ki: u8,
  jitter: u8,
  loss: u8,
  joins: u8,
  pauses: List<Trouble>,
  outages: List<Trouble>,
  repeat_ms: u8,
) {
  plan = SpeakerPlan {
    ..perfect(),
    joins_at: Int(joins) * 10ms,
    clock: Drift { cold_ppm: F64(cold) * 3.0, warm_ppm: F64(warm) * 3.0, warm_up: 5s },
    network: Conditions {
      jitter: Int(jitter) * 20us,
      timing_loss_percent: F64(loss) / 4.0,
      audio_loss_percent: F64(loss) / 20.0,
      outages: periods(outages, 40ms, 10ms),
    },
  }

  television = TelevisionPlan { pauses: periods(pauses, 40ms, 10ms) }
  room = Room { ..rooms.with_speakers([plan]), duration: 15s, seed, television }
  gains = Gains { name: "any", kp: F64(kp) / 20.0, ki: F64(ki) / 50.0 }
  check_rules(room, gains)
  check_rules(repeating(room, Int(repeat_ms) * 1ms + 1ms), gains)
}

test "the rules hold for any numbers that a file may give" (
  step: PositiveMilliseconds,
  stream: Stream,
  limits: Limits,
  lock: LockRule,
  timing: Timing,
  television: TelevisionPlan,
  plan: SpeakerPlan,
  gains: Gains,
  seed: u64,
) {
  duration = min(step * 200, 8760h)
  speakers: List<SpeakerPlan> = [plan]
  check_rules(
    Room { duration, step, seed, stream, limits, lock, timing, television, speakers, gains: [] },
    gains,
  )
}

fn packets_in(input: Input) -> List<Packet> {
  input.inbox.filter_map(message => if message is :audio(packet) { packet } else { none })
}

type StepMs = Int where 5 <= it <= 40

test "each packet is sent once more, unchanged, in the first step that's late enough" (
  step_ms: StepMs,
  repeat_ms: u8,
  joins: u8,
  drift: Drift,
  pauses: List<Trouble>,
) {
  plan = SpeakerPlan { ..perfect(), network: Conditions { delay: 0s } }
  room = Room {
    ..rooms.with_speakers([plan, SpeakerPlan { ..plan, joins_at: Int(joins) * 10ms }]),
    duration: 4s,
    step: step_ms * 1ms,
    television: TelevisionPlan { clock: drift, pauses: periods(pauses, 40ms, 10ms) },
  }

  // This model keeps each packet until its copy is due. The copy is taken first.
  wait = max(Int(repeat_ms) * 1ms, 1us)
  var waiting = List<(Duration, Packet)>(), expected = List<List<Packet>>()
  for step, input in inputs(room, firm())[0] {
    time = step * room.step
    copies = waiting.filter(((sent, _)) => time - sent >= wait).map(((_, packet)) => packet)
    waiting.retain(((sent, _)) => time - sent < wait)
    for packet in packets_in(input) { waiting.push((time, packet)) }
    expected.push(copies + packets_in(input))
  }

  // The speaker that joins late gets the same, from then on.
  told = inputs(repeating(room, wait), firm())
  expect told[0].map(packets_in) == expected
  expect told[1].map(packets_in) == expected[(Int(joins) * 10).ceil_div(step_ms)..]
}

test "repeating only adds packets to what each speaker is told" (seed: u64, repeat_ms: u8) {
  var room = noisy_room(2, seed)
  room.speakers[1].joins_at = 2s
  with_copies = inputs(repeating(room, Int(repeat_ms) * 1ms + 1ms), firm())
  for at, told in inputs(room, firm()) {
    for step, before in told {
      var after = copy with_copies[at][step]
      for message in before.inbox {
        _ = after.inbox.remove(after.inbox.find(message) else panic("a message moved or was lost"))
      }

      expect after.now == before.now and after.inbox.all(message => message is :audio(_))
    }
  }
}

test "a copy's loss is drawn afresh" {
  room = repeating(linked_by(Conditions { audio_loss_percent: 50.0 }, 100s), 30ms)
  var arrivals = Map<Int, Int>()
  for input in inputs(room, firm())[0] {
    for packet in packets_in(input) { arrivals.increment(packet.samples.end) }
  }

  // Of 10,000 packets, half arrive once, and a quarter twice.
  expect 4800 <= arrivals.count((_, times) => times == 1) <= 5200
  expect 2350 <= arrivals.count((_, times) => times == 2) <= 2650
}

test "a speaker plays each sample once if either copy came in time, and only misses the others" (
  seed: u64,
  repeat_ms: u8,
  jitter: u8,
  loss: u8,
  pauses: List<Trouble>,
  outages: List<Trouble>,
) {
  network = Conditions {
    jitter: Int(jitter) * 100us,
    audio_loss_percent: F64(loss) / 5.0,
    outages: periods(outages.first_items(2), 40ms, 10ms),
  }

  room = Room {
    ..rooms.with_speakers([SpeakerPlan { ..perfect(), buffer: 1h, network }]),
    duration: 10s,
    seed,
    stream: Stream { sample_rate: 1000, lead: 100ms, repeat_after: Int(repeat_ms) * 1ms + 1ms },
    lock: LockRule { tolerance: 30ms, hold: 0s, resync: 30ms },
    television: TelevisionPlan { pauses: periods(pauses, 40ms, 10ms) },
  }

  told = inputs(room, firm())[0]
  var twin = Speaker(settings_of(room, 0, firm()), told[0].now), arrived = Set<Int>()
  for input in told {
    before = copy twin
    glitches = twin.step(input.now, input.inbox)
    if not before.gate.is_muted and not twin.gate.is_muted {
      due = List.filled_by(
        twin.buffer.cursor - before.buffer.cursor,
        at => before.buffer.cursor + at,
      )
      expect glitches.gap_samples == due.count(sample => not arrived.has(sample))
      expect twin.buffer.consumed - before.buffer.consumed == due.size - glitches.gap_samples
    }

    for packet in packets_in(input) {
      for sample in packet.samples.first..packet.samples.end { arrived.add(sample) }
    }
  }

  expect twin.buffer.no_room == 0 and twin.buffer.consumed <= arrived.size
}

test "on a sound link, copies change nothing that's heard, even with a buffer that just fits" {
  room = Room {
    ..rooms.with_speakers([SpeakerPlan { ..perfect(), buffer: 100ms }]),
    duration: 10s,
    television: TelevisionPlan { pauses: [Period { start: 4s, length: 50ms }] },
  }

  // With the longer waits, news from before the pause comes during it, and after it.
  repeated = repeating(room, each(1us, 40ms, 95ms, 3s, 8760h))
  untold = Input { now: 0s, inbox: [] }
  expect readings(repeated, firm()).map(reading => Reading { ..reading, input: untold })
    == readings(room, firm()).map(reading => Reading { ..reading, input: untold })
  expect run(repeated, firm(), _ => {})[0].no_room == run(room, firm(), _ => {})[0].no_room
}

test "a buffer two steps longer than the lead only runs out of room if its speaker plays behind" (
  seed: u64,
  step_ms: StepMs,
  lead_ms: u8,
  repeat_ms: u8,
  drift: i8,
  television_drift: i8,
  delay: u8,
  return_delay: u8,
  jitter: u8,
  loss: u8,
  pauses: List<Trouble>,
  outages: List<Trouble>,
) {
  // The pauses and outages are close enough together to overlap, from the start of the run.
  step = step_ms * 1ms
  lead = Int(lead_ms) * 1ms + 1ms
  plan = SpeakerPlan {
    ..perfect(),
    buffer: lead + step * 2,
    clock: Drift { cold_ppm: F64(drift) * 3.0 },
    network: Conditions {
      delay: Int(delay) * 200us,
      return_delay: Int(return_delay) * 200us,
      jitter: Int(jitter) * 200us,
      audio_loss_percent: F64(loss) / 5.0,
      outages: periods(outages.first_items(4), 10ms, 3ms),
    },
  }

  clock = Drift { cold_ppm: F64(television_drift) * 3.0 }
  room = Room {
    ..rooms.with_speakers([plan]),
    duration: 4s,
    step,
    seed,
    stream: Stream { lead },
    television: TelevisionPlan { clock, pauses: periods(pauses.first_items(4), 10ms, 3ms) },
  }

  for each_room in [room, repeating(room, Int(repeat_ms) * 3ms + 1ms)] {
    all = readings(each_room, firm())
    var twin = Speaker(settings_of(each_room, 0, firm()), all[0].input.now), was_behind = false
    for reading in all {
      no_room = twin.buffer.no_room
      _ = twin.step(reading.input.now, reading.input.inbox)
      expect twin.buffer.no_room == no_room or was_behind
      was_behind = reading.offset is some(offset) and offset < -step / 2
    }
  }
}

test "a speaker whose buffer is too small still starts, and drops audio, even if it's behind" {
  (buffer, clock, network) = each(
    (70ms, Drift {}, Conditions { delay: 40ms, return_delay: 0s }),
    (100ms, Drift { cold_ppm: -50.0, warm_ppm: -200.0 }, Conditions { delay: 0s }),
    (50ms, Drift { cold_ppm: -50.0, warm_ppm: -200.0 }, Conditions { delay: 0s }),
  )

  plan = SpeakerPlan { ..perfect(), buffer, clock, network }
  room = Room { ..rooms.with_speakers([plan]), duration: 3s }
  all = readings(room, firm())
  expect all[100].offset is some(offset) and offset < 0s
  expect not all[200].is_muted and run(room, firm(), _ => {})[0].no_room > 0
}
