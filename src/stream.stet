// What the television and its speakers agree on, and all that passes between them.
import json { Json }
import ./buffer { Span }
import ./filter { Exchange }
import ./units { PositiveMilliseconds, Ppm }

pub type SampleRate = Int where 1 <= it <= 10_000_000

pub data Stream {
  sample_rate: SampleRate = 48_000,
  lead: PositiveMilliseconds,                  // how far ahead of the picture the audio is sent
  repeat_after: PositiveMilliseconds? = none,  // from a packet to its copy, or none for no copies
}

pub Stream is Json {
  lead as "lead_ms"
  repeat_after as "repeat_after_ms"
}

pub fn Stream.samples(self, length: Duration) -> F64 {
  F64(length.micros()) * F64(@sample_rate) / 1e6
}

pub fn Stream.whole_samples(self, length: Duration) -> Size { whole(@samples(length)) }

pub fn Stream.length(self, samples: F64) -> Duration { units.duration(samples / F64(@sample_rate)) }

pub fn whole(samples: F64) -> Size {
  samples.floor().to_int(0, 1 << 56)
    else panic("a run's samples are never negative, and fit a Size")
}

// How far playback is from one sample to the next.
pub type Phase = F64 where 0.0 <= it <= 1.0

// Playback passes `samples` whole samples, and ends at `phase`.
pub data Progress { samples: Size, phase: Phase }

// Going on from `phase`, that's the progress of `elapsed` at the sample rate, sped up by between
// `low_ppm` and `high_ppm`, give or take a rounding.
pub spec fn Stream.is_at_speed(
  self,
  phase: Phase,
  progress: Progress,
  elapsed: Duration,
  low_ppm: F64,
  high_ppm: F64,
) -> Bool {
  opaque
  nominal = F64(elapsed.micros()) * F64(@sample_rate) / 1e6
  extra = F64(progress.samples) + progress.phase - phase - nominal
  rounding = 1e-12 * (nominal + 1.0)
  nominal * low_ppm / 1e6 - rounding <= extra <= nominal * high_ppm / 1e6 + rounding
}

pub fn Stream.progress(self, phase: Phase, elapsed: Duration, correction_ppm: Ppm) -> Progress {
  require elapsed >= 0s

  claim @is_at_speed(phase, result, elapsed, correction_ppm, correction_ppm)

  nominal = @samples(elapsed)
  prove 0.0 <= nominal <= 1e20
  exact = phase + nominal * (1.0 + correction_ppm / 1e6)
  prove 0.0 <= exact <= 1e21
  prove (exact - phase - nominal - nominal * correction_ppm / 1e6).abs() <= 1e-14 * (nominal + 1.0)
  samples = whole(exact)
  prove F64(samples) == exact.floor()
  Progress { samples, phase: exact - F64(samples) }
}

// To play at a correction that's within a limit is to play within that limit.
pub proof fn Stream.within_limit(
  self,
  phase: Phase,
  progress: Progress,
  elapsed: Duration,
  ppm: Ppm,
  most: Ppm,
) {
  require elapsed >= 0s, ppm.abs() <= most
  require @is_at_speed(phase, progress, elapsed, ppm, ppm)
  claim @is_at_speed(phase, progress, elapsed, -most, most)

  nominal = @samples(elapsed)
  prove 0.0 <= nominal <= 1e20
  prove nominal * -most / 1e6 <= nominal * ppm / 1e6
  prove nominal * ppm / 1e6 <= nominal * most / 1e6
}

// The picture was at `position` in the program when the television's clock showed `since`.
pub data Timeline {
  since: Duration,
  position: Duration,
  is_playing: Bool,
  changes: Size,  // pauses and resumptions so far, two of which may have the same `since`
}

pub fn Timeline.is_newer_than(self, other: Timeline) -> Bool { @changes > other.changes }

pub fn Timeline.position_at(self, television_time: Duration) -> Duration {
  if @is_playing { @position + (television_time - @since) } else { @position }
}

// Every packet repeats the timeline, and empty ones are sent during a pause, so a speaker that
// misses the news hears it from the next.
pub data Packet { timeline: Timeline, samples: Span }

pub type Message = audio(Packet) | timing(Exchange)
