import ./buffer { Span }
import ./filter { Exchange }
import ./television { Television }

// A speaker that's wired straight to a television, and whose clock is exactly an hour behind.
type Bench {
  television: Television,
  speaker: Speaker,
  now: Duration = 0s,
  clock_jump: Duration = 0s,
}

fn Bench.new(buffer: Duration = 200ms) -> Bench {
  settings = Settings {
    stream: Stream { sample_rate: 1000, lead: 100ms },
    buffer,
    timing: Timing { interval: 100ms, holdover: 2s },
    lock: LockRule { tolerance: 1ms, hold: 1s, resync: 5ms },
    limits: Limits { max_correction_ppm: 300.0, max_slew_ppm_per_s: 100.0 },
    gains: Gains { name: "test", kp: 0.5 },
  }

  Bench { television: Television(settings.stream, 1h), speaker: Speaker(settings, 0s) }
}

// Returns the glitches of the steps that had any.
fn Bench.run(
  edit self,
  length: Duration,
  is_playing: Bool = true,
  has_audio: Bool = true,
  has_timing: Bool = true,
) -> List<Glitches> {
  var noticed = List<Glitches>()
  for _ in 0..length / 10ms {
    @now += 10ms
    var inbox = List<Message>()
    packet = @television.step(1h + @now, is_playing)
    if has_audio { inbox.push(:audio(packet)) }
    if @speaker.asks_for_time(@now) and has_timing {
      answered = 1h + @now + @clock_jump
      inbox.push(:timing(Exchange { asked: @now, answered, received: @now }))
    }

    glitches = @speaker.step(@now, inbox)
    if glitches != Glitches {} { noticed.push(glitches) }
  }

  noticed
}

fn locked_bench() -> Bench {
  var bench = Bench()
  expect bench.run(2s) == [] and bench.speaker.is_sounding()
  bench
}

test "it starts after four exchanges, and is heard once it has held its place for a second" {
  var bench = Bench()
  expect bench.run(300ms) == [] and bench.speaker.buffer.consumed == 0
  expect bench.run(1s) == [] and bench.speaker.gate.is_muted
  expect bench.run(10ms) == [] and bench.speaker.is_sounding()
  expect bench.speaker.position() == 1310ms
}

test "with no timestamps it stays muted, and keeps the newest audio" {
  var bench = Bench()
  expect bench.run(10s, has_timing: false) == [] and bench.speaker.gate.is_muted
  buffer = bench.speaker.buffer
  expect (buffer.delivered, buffer.skipped, buffer.buffered) == (10_000, 9800, 200)
}

test "no packet is refused in the step that it learns the time" {
  var bench = Bench()
  _ = bench.run(1s, has_timing: false) + bench.run(390ms)
  exchange = Exchange { asked: bench.now, answered: 1h + bench.now, received: bench.now }
  packet = bench.television.step(1h + bench.now + 10ms, true)
  _ = bench.speaker.step(bench.now + 10ms, [:timing(exchange), :audio(packet)])
  expect bench.speaker.is_playing and bench.speaker.buffer.no_room == 0
}

test "it asks for the time once in each interval, and doesn't make up for those that it missed" {
  var speaker = Bench().speaker
  asked = [0ms, 99ms, 100ms, 550ms, 560ms, 599ms, 600ms].filter(now => speaker.asks_for_time(now))
  expect asked == [0ms, 100ms, 550ms, 600ms]
}

test "it starts just where the picture is, even between two samples" {
  var bench = Bench()
  bench.clock_jump = 400us
  _ = bench.run(310ms)
  expect bench.speaker.is_playing and bench.speaker.position() == 310_400us
}

test "a packet that was overtaken doesn't hold back its start" {
  var bench = Bench()
  _ = bench.run(1s, has_timing: false) + bench.run(390ms)
  exchange = Exchange { asked: bench.now, answered: 1h + bench.now, received: bench.now }
  stale = Packet { timeline: bench.television.timeline, samples: Span { first: 90, end: 100 } }
  _ = bench.speaker.step(bench.now, [:timing(exchange), :audio(stale)])
  expect bench.speaker.is_playing and bench.speaker.position() == bench.now
}

test "a pause keeps the buffer, and the lock has to be earned again" {
  var bench = locked_bench()
  expect bench.run(5s, is_playing: false) == [] and bench.speaker.gate.is_muted
  expect bench.speaker.buffer.buffered == 100
  expect bench.run(1010ms) == [] and bench.speaker.gate.is_muted
  expect bench.run(10ms) == [] and bench.speaker.position() == 3020ms
  expect bench.speaker.is_sounding()
}

test "a packet from before a pause doesn't undo it" {
  var bench = locked_bench()
  stale = Packet { timeline: bench.television.timeline, samples: Span { first: 0, end: 0 } }
  _ = bench.run(1s, is_playing: false)
  _ = bench.speaker.step(bench.now, [:audio(stale)])
  expect bench.speaker.timeline == bench.television.timeline
}

test "a lost packet is a gap, and a longer loss empties the buffer" {
  var bench = locked_bench()
  expect bench.run(10ms, has_audio: false) + bench.run(1s) == [Glitches { gap_samples: 10 }]
  expect bench.run(110ms, has_audio: false)
    == [Glitches { gap_samples: 10, lost_lock: true, ran_empty: true }]
  expect bench.run(1s) == [] and bench.speaker.gate.is_muted
  expect bench.run(200ms) == []
  expect bench.speaker.is_sounding() and bench.speaker.position() == bench.now
}

test "in a gap it makes no sound, though it isn't muted" {
  var bench = locked_bench()
  _ = bench.run(10ms, has_audio: false) + bench.run(80ms)
  for is_sounding in [true, false, true] {
    expect bench.speaker.is_sounding() == is_sounding and not bench.speaker.gate.is_muted
    _ = bench.run(10ms)
  }
}

test "it mutes itself when the holdover runs out" {
  var bench = locked_bench()
  expect bench.run(2s, has_timing: false) == []
  expect bench.run(10ms, has_timing: false) == [Glitches { lost_lock: true }]
  expect bench.run(2s) == [] and bench.speaker.is_sounding()
}

test "it follows its timestamps even when they're wrong, muting itself for a large change" {
  var bench = locked_bench()
  bench.clock_jump = each(30ms, -30ms)
  expect bench.run(60s) == [Glitches { lost_lock: true }] and bench.speaker.is_sounding()
  expect (bench.speaker.position() - bench.now - bench.clock_jump).abs() <= 1ms
}

test "while it's heard it plays at the corrected rate, however far out it thinks it is" {
  var bench = locked_bench(), ahead_us = 0.0, worst = 0s
  bench.clock_jump = each(3ms, -3ms)
  for _ in 0..2000 {
    ahead_us += bench.speaker.controller.correction_ppm * 0.01
    expect bench.run(10ms) == [] and bench.speaker.is_sounding()
    expect (F64((bench.speaker.position() - bench.now).micros()) - ahead_us).abs() <= 1.0
    worst = max(worst, (bench.speaker.estimate.error else 0s).abs())
  }

  expect worst > 2ms
}

test "a wild timestamp doesn't strand it in the future" {
  var bench = locked_bench()
  bench.clock_jump = 1h
  _ = bench.run(100ms)
  bench.clock_jump = 0s
  _ = bench.run(120s)
  expect bench.speaker.is_sounding() and (bench.speaker.position() - bench.now).abs() <= 1ms
}

test "a buffer that's shorter than the lead drops what it has no room for" {
  var bench = Bench(buffer: 50ms)
  expect bench.run(10s).sum(glitches => glitches.gap_samples) > 0
  expect bench.speaker.buffer.no_room > 0
}

type BufferMs = Int where 80 <= it <= 130
type StepMs = Int where 1 <= it <= 25
type Delivery = prompt | delayed | lost

// A delayed packet arrives just after the next prompt one.
data Turn { length_ms: StepMs, is_paused: Bool, delivery: Delivery }

// How many samples of these packets there's no room for, in a step of this length. `picture` is
// the sample that the picture was at as the step began, or where it has paused.
fn Speaker.overflow(self, length: Duration, picture: Int, packets: [Packet]) -> Int {
  due = @stream.progress(@phase, length, @controller.correction_ppm).samples
  cursor = if @is_playing { @buffer.cursor + due } else { max(@buffer.cursor, picture) }

  // All that's buffered as the step begins takes up room, whether or not it's then consumed, unless
  // the speaker is stopped and its time has passed.
  var room = @buffer.capacity - @buffer.buffered, dropped = 0
  if not @is_playing {
    for sample in @buffer.cursor..cursor { room += Int(@buffer.holds(sample)) }
  }

  for packet in packets {
    timely = max(packet.samples.end - max(packet.samples.first, cursor), 0)
    if timely <= room { room -= timely } else { dropped += timely }
  }

  dropped
}

test "a packet is dropped just when it doesn't fit beside what's needed and what was just consumed" (
  buffer_ms: BufferMs,
  turns: List<Turn>,
) {
  var bench = Bench(buffer: buffer_ms * 1ms), delayed = List<Packet>()
  _ = bench.run(each(500ms, 2s))  // After the shorter of these, it's still muted.
  for turn in turns {
    length = turn.length_ms * 1ms
    var picture = bench.television.timeline.position_at(1h + bench.now).ms()
    bench.now += length
    packet = bench.television.step(1h + bench.now, not turn.is_paused)
    if turn.is_paused { picture = packet.timeline.position.ms() }
    var packets = List<Packet>()
    match turn.delivery {
      :prompt => packets = [packet] + replace(edit delayed, [])
      :delayed => delayed.push(packet)
      :lost => {}
    }

    no_room = bench.speaker.buffer.no_room + bench.speaker.overflow(length, picture, packets)
    exchange = Exchange { asked: bench.now, answered: 1h + bench.now, received: bench.now }
    inbox = packets.map(arrived => Message.audio(arrived)) + [:timing(exchange)]
    _ = bench.speaker.step(bench.now, inbox)
    expect bench.speaker.buffer.no_room == no_room
  }
}
