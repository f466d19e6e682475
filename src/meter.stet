// Measures a run in progress as a listener would, from the true offsets. Time in a pause doesn't
// count.
import ./score { Errors, Score, SpeakerScore }
import ./simulation { Frame, Reading }

pub type Meter {
  step: Duration,
  speakers: List<SpeakerMeter>,
  offset: Errors = Errors(),
  disagreement: Errors = Errors(),
  was_paused: Bool = false,  // as of the last frame
}

pub fn Meter.new(speaker_count: Size, step: Duration) -> Meter {
  Meter { step, speakers: List.filled(speaker_count, SpeakerMeter {}) }
}

// A frame ends one step and begins the next, and either may be in a pause.
pub fn Meter.add(edit self, frame: Frame) {
  for at, joined in frame.speakers {
    reading = joined else continue
    edit speaker = @speakers[at]
    speaker.end_step(reading, @was_paused)
    if not frame.is_paused { speaker.begin_step(reading, @step) }
  }

  @was_paused = frame.is_paused
  if frame.is_paused { return }

  heard = frame.speakers.filter_map(joined => heard_offset(try joined))
  for offset in heard { @offset.add(offset) }
  if heard.size >= 2 and heard.min() is some(latest) and heard.max() is some(earliest) {
    @disagreement.add(earliest - latest)
  }
}

// The run so far.
pub fn Meter.score(self) -> Score {
  Score {
    speakers: @speakers.map(speaker => speaker.score),
    offset: @offset,
    disagreement: @disagreement,
  }
}

type SpeakerMeter {
  score: SpeakerScore = SpeakerScore {},
  muted_for: Duration = 0s,
  is_lock_lost: Bool = false,  // it hasn't been unmuted since a lost lock that was counted
}

// Counts what went wrong in the step that led up to a reading.
fn SpeakerMeter.end_step(edit self, reading: Reading, was_paused: Bool) {
  // Being unmuted counts even in a pause, since it may get its lock back before it hears of one.
  has_lost_lock = reading.glitches.lost_lock and not was_paused
  @is_lock_lost = reading.is_muted and (@is_lock_lost or has_lost_lock)
  if was_paused { return }

  @score.gap_samples += reading.glitches.gap_samples
  if has_lost_lock {
    @score.lost_locks += 1
    if reading.estimate is not none { @score.strays += 1 }
  }

  if reading.glitches.ran_empty {
    @score.empty_buffers += 1
    @score.least_buffered = 0s
  }
}

// Measures the step that begins with a reading.
fn SpeakerMeter.begin_step(edit self, reading: Reading, step: Duration) {
  edit score = @score
  if reading.is_muted {
    @muted_for += step
    if score.time_to_lock is not none { score.longest_mute = max(score.longest_mute, @muted_for) }
    if @is_lock_lost { score.lost_mute += step }
    return
  }

  if score.time_to_lock is none { score.time_to_lock = @muted_for }
  @muted_for = 0s
  score.unmuted_steps += 1
  score.peak_correction_ppm = max(score.peak_correction_ppm, reading.correction_ppm.abs())
  score.least_buffered = min(score.least_buffered else reading.buffered, reading.buffered)
  if heard_offset(reading) is some(offset) { score.offset.add(offset) }
}

fn heard_offset(reading: Reading) -> Duration? {
  if reading.is_sounding { reading.offset } else { none }
}
