// A speaker's firmware. All that it's ever told is what its own clock shows and which messages have
// arrived.
import ./buffer { Buffer, Span }
import ./controller { Controller, Gains, Limits }
import ./filter { Filter, Timing }
import ./gate { Estimate, Gate, LockRule }
import ./stream { Message, Packet, Phase, Progress, Stream, Timeline }

pub data Settings {
  stream: Stream,
  buffer: Duration,
  timing: Timing,
  lock: LockRule,
  limits: Limits,
  gains: Gains,
}

// What a listener would have noticed in one step.
pub data Glitches {
  gap_samples: Size = 0,    // samples that were due while it was unmuted, and weren't there
  lost_lock: Bool = false,  // it muted itself, and not for a pause
  ran_empty: Bool = false,  // it did that because its buffer had nothing left
}

pub type Speaker {
  pub readonly buffer: Buffer,
  pub readonly controller: Controller,
  pub readonly gate: Gate,
  pub readonly estimate: Estimate,  // as of the last step
  pub readonly stream: Stream,
  filter: Filter,
  timeline: Timeline? = none,
  pub readonly is_playing: Bool = false,
  phase: Phase = 0.0,  // beyond the buffer's cursor
  pub readonly request_interval: Duration,
  pub readonly next_request: Duration,
}
  // Only a step changes what's played, so its claims cover a speaker's whole life.
  claim every pub method except [step] {
    identical(self, Speaker { ..old self, next_request: @next_request })
  }

pub fn Speaker.new(settings: Settings, now: Duration) -> Speaker {
  claim result.gate.is_muted and result.gate.history.size == 0 and result.buffer.delivered == 0
  claim result.gate.rule == settings.lock and result.controller.limits == settings.limits
  claim result.stream == settings.stream and result.controller.correction_ppm == 0.0
  claim result.buffer.capacity == settings.stream.whole_samples(settings.buffer)

  Speaker {
    buffer: Buffer(settings.stream.whole_samples(settings.buffer)),
    controller: Controller(settings.gains, settings.limits),
    gate: Gate(settings.lock),
    estimate: Estimate { at: now, error: none },
    stream: settings.stream,
    filter: Filter(settings.timing),
    request_interval: settings.timing.interval,
    next_request: now,
  }
}

// Where it is in the program.
pub fn Speaker.position(self) -> Duration { @stream.length(F64(@buffer.cursor) + @phase) }

pub fn Speaker.is_sounding(self) -> Bool { not @gate.is_muted and @buffer.holds(@buffer.cursor) }

// Returns true if it's time to ask the television what its clock shows.
pub fn Speaker.asks_for_time(edit self, now: Duration) -> Bool {
  if now < @next_request { return false }
  @next_request += (now - @next_request).round_down(@request_interval) + @request_interval
  true
}

pub spec fn samples_in(message: Message) -> Int {
  if message is :audio(packet) { packet.samples.size() } else { 0 }
}

// Since `before`, it has played on without a break, at a speed from `low_ppm` to `high_ppm`.
spec fn Speaker.has_played(self, before: Speaker, low_ppm: F64, high_ppm: F64) -> Bool {
  before.is_playing
    and @is_playing
    and @buffer.cursor >= before.buffer.cursor
    and before.stream.is_at_speed(
      before.phase,
      Progress { samples: @buffer.cursor - before.buffer.cursor, phase: @phase },
      @estimate.at - before.estimate.at,
      low_ppm,
      high_ppm,
    )
}

// Plays up to `now` from what was buffered at the last step, and then takes in what has arrived.
pub fn Speaker.step(edit self, now: Duration, inbox: [Message]) -> Glitches {
  require now >= @estimate.at

  claim @buffer.delivered == old @buffer.delivered + inbox.sum(message => samples_in(message))
  claim @buffer.cursor >= old @buffer.cursor
  claim if not @gate.is_muted { @buffer.skipped == old @buffer.skipped }
  claim @estimate.at == now and @gate.history == old @gate.history + [@estimate]
  claim if old @gate.is_muted and not @gate.is_muted {
    gate.has_earned_lock(@gate.history, @gate.rule)
  }

  claim controller.is_gradual(
    old @controller.correction_ppm,
    @controller.correction_ppm,
    now - old @estimate.at,
    @controller.limits,
  )
  claim @gate.rule == old @gate.rule and @controller.limits == old @controller.limits
  claim @stream == old @stream and @buffer.capacity == old @buffer.capacity

  // A speaker that's heard plays at just the rate that its controller chose.
  claim if not @gate.is_muted {
    @has_played(old self, old @controller.correction_ppm, old @controller.correction_ppm)
  }

  // So nobody hears a skip, a repeat, or a change of pitch beyond the limit.
  claim if not @gate.is_muted {
    most = @controller.limits.max_correction_ppm
    @has_played(old self, -most, most)
  }

  // It consumes just the samples that were due at that rate, even in a step that ends with a jump.
  spec due = if old @is_playing {
    (old @stream).progress(
      old @phase,
      now - old @estimate.at,
      old @controller.correction_ppm,
    ).samples
  } else {
    0
  }

  claim @buffer.consumed
    == old @buffer.consumed + (old @buffer).held_before(old @buffer.cursor + due)
  claim result.gap_samples
    == if old @gate.is_muted { 0 } else { due - (@buffer.consumed - old @buffer.consumed) }

  // A packet may have arrived before any of those were played, so the buffer has room for both.
  claim @buffer.buffered + (@buffer.consumed - old @buffer.consumed) <= @buffer.capacity

  // Of all that it has consumed, only those samples count against a packet.
  claim before Buffer.receive(receiver, _) {
    receiver.just_consumed == receiver.consumed - old @buffer.consumed
  }

  // Old audio never crowds out a packet. There's room for every one if the buffer reaches from
  // where the speaker was to the newest audio, or if it was stopped and holds a lead and this step.
  claim if @buffer.newest - old @buffer.cursor <= @buffer.capacity {
    @buffer.no_room == old @buffer.no_room
  }

  claim if not old @is_playing
      and @stream.whole_samples(@stream.lead + (now - old @estimate.at)) <= @buffer.capacity {
    @buffer.no_room == old @buffer.no_room
  }

  // An empty buffer costs the lock, and only a speaker that goes quiet has lost it.
  claim if result.ran_empty { result.lost_lock }
  claim if result.lost_lock { not old @gate.is_muted and @gate.is_muted }

  was_heard = not @gate.is_muted
  timeline = @timeline
  @buffer.begin_step()
  silent = if @is_playing { @play(now - @estimate.at) } else { 0 }

  // With nothing left it stops. If it ran on, through a pause that it never heard of, it would end
  // up far ahead of the picture, and it can't go back.
  ran_empty = silent > 0 and @buffer.buffered == 0
  if ran_empty { @is_playing = false }

  @adjust(now, inbox)
  if not was_heard { return Glitches {} }
  lost_lock = ran_empty or (@gate.is_muted and @timeline == timeline)
  Glitches { gap_samples: silent, lost_lock, ran_empty }
}

// Returns how many samples were missing. Playback goes on without them, so that it keeps its place.
fn Speaker.play(edit self, elapsed: Duration) -> Size {
  ppm = @controller.correction_ppm
  progress = @stream.progress(@phase, elapsed, ppm)
  proof @stream.within_limit(@phase, progress, elapsed, ppm, @controller.limits.max_correction_ppm)
  @phase = progress.phase
  @buffer.play(progress.samples)
}

fn Speaker.adjust(edit self, now: Duration, inbox: [Message]) {
  require now >= @estimate.at

  // Nobody hears a jump.
  claim if not @gate.is_muted {
    @buffer.cursor == old @buffer.cursor and identical(@phase, old @phase)
  }

  claim if not @gate.is_muted {
    old @is_playing and @is_playing and @buffer.skipped == old @buffer.skipped
  }

  claim controller.is_gradual(
    old @controller.correction_ppm,
    @controller.correction_ppm,
    now - old @estimate.at,
    @controller.limits,
  )
  claim @buffer.consumed == old @buffer.consumed and @estimate.at == now and @stream == old @stream
  claim @buffer.delivered == old @buffer.delivered + inbox.sum(message => samples_in(message))

  elapsed = now - @estimate.at

  // This is chosen before the inbox is read, because a reply in it may tell the speaker the time.
  // Its buffer would then still be full of the newest audio, as it only jumps to the picture after
  // the last message, and a packet behind that reply could be refused.
  policy = @room_policy(now)
  for at, message in inbox {
    invariant @buffer.delivered
      == old @buffer.delivered + inbox[..at].sum(taken => samples_in(taken))
    invariant if @is_playing { old @is_playing }
    invariant if @is_playing { @buffer.cursor == old @buffer.cursor }
    invariant if @is_playing { @buffer.skipped == old @buffer.skipped }
    invariant @buffer.cursor >= old @buffer.cursor
    invariant if @buffer.newest - old @buffer.cursor + old @buffer.just_consumed
        <= @buffer.capacity {
      @buffer.no_room == old @buffer.no_room
    }

    match message {
      :timing(exchange) => @filter.add(exchange)
      :audio(packet) => @receive(packet, policy)
    }
  }

  target = @target(now)
  error = if @is_playing { target.map(position => @position() - position) } else { none }
  @estimate = Estimate { at: now, error }
  @gate.observe(@estimate)

  if error is some(ahead) and @estimate.is_within(@gate.rule.resync) {
    @controller.steer(ahead, elapsed)
  } else {
    @is_playing = false
    if target is some(position) { @try_to_start(position) }
  }
}

fn Speaker.receive(edit self, packet: Packet, policy: RoomPolicy) {
  if @timeline is not some(known) or packet.timeline.is_newer_than(known) {
    @timeline = packet.timeline
    @is_playing = false
  }

  if not @is_playing { @make_room(packet.samples, policy) }
  @buffer.receive(packet.samples)
}

// A stopped speaker plays nothing, so it has to jump to make room for a packet. This is how far it
// may go. It never jumps over audio that would fit beside the newest.
type RoomPolicy =
  // It doesn't know the time, so it can't tell what's due, and always keeps the newest audio.
  | keep_newest
  // Its buffer holds a lead and this step. Audio is sent just a lead ahead, so whatever doesn't fit
  // has passed, however wrong its estimate is.
  | drop_overflow
  // Its buffer is shorter, so it drops only what it believes had passed as the step began. If it
  // jumped over what it's waiting for, it would never start, and would hide a buffer that's too
  // small.
  | drop_passed(step_began: Duration)

// For the step that runs from the last estimate up to `now`.
fn Speaker.room_policy(self, now: Duration) -> RoomPolicy {
  if not @filter.knows_time(now) { return :keep_newest }

  step_began = @estimate.at
  reach = @stream.whole_samples(@stream.lead + (now - step_began))
  if reach <= @buffer.capacity { :drop_overflow } else { :drop_passed(step_began) }
}

fn Speaker.make_room(edit self, packet: Span, policy: RoomPolicy) {
  newest = max(@buffer.newest, packet.end)
  if newest <= @buffer.capacity { return }

  oldest_that_fits = newest - @buffer.capacity
  match policy {
    :keep_newest => @buffer.skip_to(oldest_that_fits)
    :drop_overflow => if @buffer.lacks_room_for(packet) { @buffer.skip_to(oldest_that_fits) }
    :drop_passed(step_began) => {
      if @buffer.lacks_room_for(packet) and @passed_by(step_began) is some(passed) {
        @buffer.skip_to(stream.whole(min(passed, F64(oldest_that_fits))))
      }
    }
  }
}

// The sample that it believes the picture had reached when its own clock showed `time`, or where
// the picture has paused or resumed since. It's none if it can't tell.
fn Speaker.passed_by(self, time: Duration) -> F64? {
  timeline = try @timeline
  television_time = try @filter.television_time(time)
  @stream.samples(timeline.position_at(max(television_time, timeline.since)))
}

// Where it believes that the picture is, or none if that's paused or it can't tell.
fn Speaker.target(self, now: Duration) -> Duration? {
  timeline = try @timeline
  if not timeline.is_playing { return none }
  timeline.position_at(try @filter.television_time(now))
}

// Jumps to the target if it has the audio for that. A speaker that's ahead waits for the picture to
// catch up. It never jumps past the newest audio, or one wild estimate could strand it there.
fn Speaker.try_to_start(edit self, target: Duration) {
  due = @stream.samples(target)
  if due < F64(@buffer.cursor) { return }

  @buffer.skip_to(stream.whole(min(due, F64(@buffer.newest))))
  @phase = due - due.floor()
  @is_playing = @buffer.holds(@buffer.cursor)
}
