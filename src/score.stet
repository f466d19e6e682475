// Measures a run as a listener would, from the true offsets. Time in a pause doesn't count.
import ./buffer { Buffer }
import ./controller { Gains }
import ./room { Room }
import ./simulation { Frame, Reading }
import ./stream { Stream }
import ./units

// A summary of many errors. Each figure is none until there's been one.
pub type Errors {
  count: Size = 0,
  total: F64 = 0.0,
  squares: F64 = 0.0,
  pub readonly worst: Duration? = none,
}

fn Errors.add(edit self, error: Duration) {
  seconds = error.float_seconds()
  @count += 1
  @total += seconds
  @squares += seconds * seconds
  @worst = max(@worst else 0s, error.abs())
}

fn Errors.merge(edit self, other: Errors) {
  worst = other.worst else return
  @count += other.count
  @total += other.total
  @squares += other.squares
  @worst = max(@worst else 0s, worst)
}

pub fn Errors.mean(self) -> Duration? {
  if @count == 0 { none } else { units.duration(@total / F64(@count)) }
}

pub fn Errors.rms(self) -> Duration? {
  if @count == 0 { none } else { units.duration((@squares / F64(@count)).sqrt()) }
}

pub data SpeakerScore {
  time_to_lock: Duration? = none,  // from joining until it's first unmuted
  longest_mute: Duration = 0s,     // after that
  muted_for: Duration = 0s,        // as of the last step
  offset: Errors = Errors {},
  peak_correction_ppm: F64 = 0.0,
  least_buffered: Duration? = none,
  lost_locks: Size = 0,
  strays: Size = 0,  // locks that were lost to a large estimate, and not to the link
  empty_buffers: Size = 0,
  gap_samples: Size = 0,       // samples that were due while it was unmuted, and weren't there
  lost_mute: Duration = 0s,    // all the time that it stayed muted after those lost locks
  is_lock_lost: Bool = false,  // it hasn't been unmuted since the last of them
}

// The audio that these speakers missed between them.
pub fn missing(speakers: [SpeakerScore], stream: Stream) -> Duration {
  var total = stream.length(F64(speakers.sum(speaker => speaker.gap_samples)))
  for speaker in speakers { total += speaker.lost_mute }
  total
}

// Counts what went wrong in the step that led up to a reading.
fn SpeakerScore.add_glitches(edit self, reading: Reading) {
  @gap_samples += reading.glitches.gap_samples
  if reading.glitches.lost_lock {
    @lost_locks += 1
    @is_lock_lost = true
    if reading.estimate is not none { @strays += 1 }
  }

  if reading.glitches.ran_empty {
    @empty_buffers += 1
    @least_buffered = 0s
  }
}

// Measures the step that begins with a reading.
fn SpeakerScore.add(edit self, reading: Reading, step: Duration) {
  if reading.is_muted {
    @muted_for += step
    if @time_to_lock is not none { @longest_mute = max(@longest_mute, @muted_for) }
    if @is_lock_lost { @lost_mute += step }
    return
  }

  if @time_to_lock is none { @time_to_lock = @muted_for }
  @muted_for = 0s
  @peak_correction_ppm = max(@peak_correction_ppm, reading.correction_ppm.abs())
  @least_buffered = min(@least_buffered else reading.buffered, reading.buffered)
  if heard_offset(reading) is some(offset) { @offset.add(offset) }
}

fn heard_offset(reading: Reading) -> Duration? {
  if reading.is_sounding { reading.offset } else { none }
}

pub data Score {
  speakers: List<SpeakerScore>,
  offset: Errors = Errors {},        // of every speaker that's heard
  disagreement: Errors = Errors {},  // between the earliest and the latest, when several are heard
  unmuted_steps: List<Size> = [],    // for each of the room's speakers, over all the runs
  was_paused: Bool = false,          // as of the last frame
}

fn Score.new(speaker_count: Size) -> Score {
  Score {
    speakers: List.filled(speaker_count, SpeakerScore {}),
    unmuted_steps: List.filled(speaker_count, 0),
  }
}

fn Score.add(edit self, frame: Frame, step: Duration) {
  for at, joined in frame.speakers {
    reading = joined else continue
    if not @was_paused { @speakers[at].add_glitches(reading) }

    // It may get its lock back in a pause that it hasn't heard of yet.
    if not reading.is_muted { @speakers[at].is_lock_lost = false }
  }

  @was_paused = frame.is_paused
  if frame.is_paused { return }

  for at, joined in frame.speakers {
    reading = joined else continue
    @speakers[at].add(reading, step)
    if not reading.is_muted { @unmuted_steps[at] += 1 }
  }

  heard = frame.speakers.filter_map(joined => heard_offset(try joined))
  for offset in heard { @offset.add(offset) }
  if heard.size >= 2 and heard.min() is some(latest) and heard.max() is some(earliest) {
    @disagreement.add(earliest - latest)
  }
}

// Takes in another run, whose speakers are listed after this one's.
fn Score.merge(edit self, other: Score) {
  @speakers.extend(other.speakers)
  @offset.merge(other.offset)
  @disagreement.merge(other.disagreement)
  @unmuted_steps.grow_to(other.unmuted_steps.size, 0)
  for at, steps in other.unmuted_steps { @unmuted_steps[at] += steps }
}

// That of the slowest speaker, or none if one never locked.
pub fn Score.time_to_lock(self) -> Duration? {
  claim (result is not none) == @speakers.all(speaker => speaker.time_to_lock is not none)
  claim if result is some(longest) {
    every speaker in @speakers { speaker.time_to_lock is some(time) and time <= longest }
  }

  var slowest = 0s
  for speaker in @speakers { slowest = max(slowest, try speaker.time_to_lock) }
  slowest
}

pub fn Score.lost_locks(self) -> Int { @speakers.sum(speaker => speaker.lost_locks) }

pub fn Score.strays(self) -> Int { @speakers.sum(speaker => speaker.strays) }

pub fn Score.total_unmuted(self) -> Int { @unmuted_steps.sum() }

// The figures that can have a target.
pub data Figures {
  lock: Duration? = 0s,  // none if a speaker never locked
  mute: Duration = 0s,
  disagreement: Duration? = none,  // the worst, or none if two speakers were never heard together
  offset: Duration? = none,        // the worst, or none if no speaker was heard
  lost_locks: Int = 0,
  missing: Duration = 0s,
}

pub fn Score.figures(self, stream: Stream) -> Figures {
  // No speaker does worse than the figures say.
  claim every speaker in @speakers {
    speaker.longest_mute <= result.mute
      and speaker.lost_locks <= result.lost_locks
      and if result.lock is some(slowest) { speaker.time_to_lock is some(time) and time <= slowest }
  }

  Figures {
    lock: @time_to_lock(),
    mute: @speakers.map(speaker => speaker.longest_mute).max() else 0s,
    disagreement: @disagreement.worst,
    offset: @offset.worst,
    lost_locks: @lost_locks(),
    missing: missing(@speakers, stream),
  }
}

pub data Run { seed: u64, figures: Figures }

// How one set of gains did, over all its runs and in each.
pub data Trial { gains: Gains, score: Score, runs: List<Run> = [] }

pub type Runs = Int where it >= 1, "must be at least 1"

// Also returns each speaker's buffer as it is at the end.
pub fn one_run(room: Room, gains: Gains) -> (Score, List<Buffer>) {
  var score = Score(room.speakers.size)
  buffers = simulation.run(room, gains, frame => score.add(frame, room.step))
  (score, buffers)
}

// The figures of the run that `show` makes with that seed. Only claims and tests call this.
pub fn figures_on(room: Room, gains: Gains, seed: u64) -> Figures {
  one_run(Room { ..room, seed }, gains).0.figures(room.stream)
}

// Pools several runs, with the seeds that count up from the room's.
pub fn trial(room: Room, gains: Gains, runs: Runs = 1) -> Trial {
  claim identical(result.gains, gains) and result.runs.size == runs
  claim every at, run in result.runs {
    run.seed == room.seed +% u64(at) and run.figures == figures_on(room, gains, run.seed)
  }

  var pooled = Score(0), each_run = List<Run>(), seeded = copy room
  for _ in 0..runs {
    (score, _) = one_run(seeded, gains)
    pooled.merge(score)
    each_run.push(Run { seed: seeded.seed, figures: score.figures(room.stream) })
    seeded.seed = seeded.seed +% 1
  }

  Trial { gains, score: pooled, runs: each_run }
}
