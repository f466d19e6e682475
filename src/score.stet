// What a listener would make of a run, or of several. meter.stet does the measuring.
import ./buffer { Buffer }
import ./controller { Gains }
import ./meter { Meter }
import ./room { Room }
import ./simulation
import ./stream { Stream }
import ./units

// A summary of many errors. Each figure is none until there's been one.
pub type Errors {
  count: Size = 0,
  total: F64 = 0.0,
  squares: F64 = 0.0,
  pub readonly worst: Duration? = none,
}

pub fn Errors.new() -> Errors { Errors {} }

pub fn Errors.add(edit self, error: Duration) {
  seconds = error.float_seconds()
  @count += 1
  @total += seconds
  @squares += seconds * seconds
  @worst = max(@worst else 0s, error.abs())
}

fn Errors.merge(edit self, other: Errors) {
  worst = other.worst else return
  @count += other.count
  @total += other.total
  @squares += other.squares
  @worst = max(@worst else 0s, worst)
}

pub fn Errors.mean(self) -> Duration? {
  if @count == 0 { none } else { units.duration(@total / F64(@count)) }
}

pub fn Errors.rms(self) -> Duration? {
  if @count == 0 { none } else { units.duration((@squares / F64(@count)).sqrt()) }
}

// How one speaker did, in one run or over several.
pub data SpeakerScore {
  time_to_lock: Duration? = none,  // from joining until it's first unmuted, or none if it never was
  longest_mute: Duration = 0s,     // after that
  unmuted_steps: Size = 0,
  offset: Errors = Errors(),
  peak_correction_ppm: F64 = 0.0,
  least_buffered: Duration? = none,
  lost_locks: Size = 0,
  strays: Size = 0,  // locks that were lost to a large estimate, and not to the link
  empty_buffers: Size = 0,
  lost_mute: Duration = 0s,  // all the time that it stayed muted after those lost locks

  // Samples that were due while it was unmuted, and weren't there. Many long runs can have more
  // than an Int holds.
  gap_samples: i128 = 0,
}

// Takes in another run of the same speaker. It keeps the worse of each extreme, and adds up the
// rest.
fn SpeakerScore.merge(edit self, other: SpeakerScore) {
  // A good run can't hide a bad one.
  claim (@time_to_lock is none) == (old @time_to_lock is none or other.time_to_lock is none)
  claim every run in [old self, other] {
    run.longest_mute <= @longest_mute
      and run.lost_locks <= @lost_locks
      and if @time_to_lock is some(slowest) { run.time_to_lock is some(time) and time <= slowest }
  }

  @time_to_lock = if @time_to_lock is some(ours) and other.time_to_lock is some(theirs) {
    max(ours, theirs)
  } else {
    none
  }

  @longest_mute = max(@longest_mute, other.longest_mute)
  @peak_correction_ppm = max(@peak_correction_ppm, other.peak_correction_ppm)
  if other.least_buffered is some(least) {
    @least_buffered = min(@least_buffered else least, least)
  }

  @offset.merge(other.offset)
  @unmuted_steps += other.unmuted_steps
  @lost_locks += other.lost_locks
  @strays += other.strays
  @empty_buffers += other.empty_buffers
  @lost_mute += other.lost_mute
  @gap_samples += other.gap_samples
}

// The audio that these speakers missed between them.
pub fn missing(speakers: [SpeakerScore], stream: Stream) -> Duration {
  var total = stream.length(F64(speakers.sum(speaker => speaker.gap_samples)))
  for speaker in speakers { total += speaker.lost_mute }
  total
}

// How a room did, in one run or over several.
pub data Score {
  speakers: List<SpeakerScore>,     // one for each of the room's, in its order
  offset: Errors = Errors(),        // of every speaker that's heard
  disagreement: Errors = Errors(),  // between the earliest and the latest, when several are heard
}

// Takes in another run of the same room. A score with no speakers stands for no runs.
pub fn Score.merge(edit self, other: Score) {
  for at, speaker in other.speakers {
    if at < @speakers.size { @speakers[at].merge(speaker) } else { @speakers.push(speaker) }
  }

  @offset.merge(other.offset)
  @disagreement.merge(other.disagreement)
}

// That of the slowest speaker, or none if one never locked.
pub fn Score.time_to_lock(self) -> Duration? {
  claim (result is not none) == @speakers.all(speaker => speaker.time_to_lock is not none)
  claim if result is some(longest) {
    every speaker in @speakers { speaker.time_to_lock is some(time) and time <= longest }
  }

  var slowest = 0s
  for speaker in @speakers { slowest = max(slowest, try speaker.time_to_lock) }
  slowest
}

pub fn Score.lost_locks(self) -> Int { @speakers.sum(speaker => speaker.lost_locks) }

pub fn Score.strays(self) -> Int { @speakers.sum(speaker => speaker.strays) }

pub fn Score.total_unmuted(self) -> Int { @speakers.sum(speaker => speaker.unmuted_steps) }

// The figures that can have a target.
pub data Figures {
  lock: Duration? = 0s,  // none if a speaker never locked
  mute: Duration = 0s,
  disagreement: Duration? = none,  // the worst, or none if two speakers were never heard together
  offset: Duration? = none,        // the worst, or none if no speaker was heard
  lost_locks: Int = 0,
  missing: Duration = 0s,
}

pub fn Score.figures(self, stream: Stream) -> Figures {
  // No speaker does worse than the figures say.
  claim every speaker in @speakers {
    speaker.longest_mute <= result.mute
      and speaker.lost_locks <= result.lost_locks
      and if result.lock is some(slowest) { speaker.time_to_lock is some(time) and time <= slowest }
  }

  Figures {
    lock: @time_to_lock(),
    mute: @speakers.map(speaker => speaker.longest_mute).max() else 0s,
    disagreement: @disagreement.worst,
    offset: @offset.worst,
    lost_locks: @lost_locks(),
    missing: missing(@speakers, stream),
  }
}

pub data Run { seed: u64, figures: Figures }

// How one set of gains did, over all its runs and in each.
pub data Trial { gains: Gains, score: Score, runs: List<Run> = [] }

pub type Runs = Int where it >= 1, "must be at least 1"

// Also returns each speaker's buffer as it is at the end.
pub fn one_run(room: Room, gains: Gains) -> (Score, List<Buffer>) {
  var meter = Meter(room.speakers.size, room.step)
  buffers = simulation.run(room, gains, frame => meter.add(frame))
  (meter.score(), buffers)
}

// The figures of the run that `show` makes with that seed. Only claims and tests call this.
pub fn figures_on(room: Room, gains: Gains, seed: u64) -> Figures {
  one_run(Room { ..room, seed }, gains).0.figures(room.stream)
}

// Pools several runs, with the seeds that count up from the room's.
pub fn trial(room: Room, gains: Gains, runs: Runs = 1) -> Trial {
  claim identical(result.gains, gains) and result.runs.size == runs
  claim every at, run in result.runs {
    run.seed == room.seed +% u64(at) and run.figures == figures_on(room, gains, run.seed)
  }

  var pooled = Score { speakers: [] }, each_run = List<Run>(), seeded = copy room
  for _ in 0..runs {
    (score, _) = one_run(seeded, gains)
    pooled.merge(score)
    each_run.push(Run { seed: seeded.seed, figures: score.figures(room.stream) })
    seeded.seed = seeded.seed +% 1
  }

  Trial { gains, score: pooled, runs: each_run }
}
