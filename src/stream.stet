// What the television and its speakers agree on, and all that passes between them.
import json { Json }
import ./buffer { Span }
import ./filter { Exchange }
import ./units { PositiveMilliseconds }

pub type SampleRate = Int where 1 <= it <= 10_000_000

pub data Stream {
  sample_rate: SampleRate = 48_000,
  lead: PositiveMilliseconds,  // how far ahead of the picture the audio is sent
}

pub Stream is Json { lead as "lead_ms" }

pub fn Stream.samples(self, length: Duration) -> F64 {
  F64(length.micros()) * F64(@sample_rate) / 1e6
}

pub fn Stream.whole_samples(self, length: Duration) -> Size { whole(@samples(length)) }

pub fn Stream.length(self, samples: F64) -> Duration { units.duration(samples / F64(@sample_rate)) }

pub fn whole(samples: F64) -> Size {
  samples.floor().to_int(0, 1 << 56)
    else panic("a run's samples are never negative, and fit a Size")
}

// The picture was at `position` in the program when the television's clock showed `since`.
pub data Timeline { since: Duration, position: Duration, is_playing: Bool }

pub fn Timeline.position_at(self, television_time: Duration) -> Duration {
  if @is_playing { @position + (television_time - @since) } else { @position }
}

// Every packet repeats the timeline, and empty ones are sent during a pause, so a speaker that
// misses the news hears it from the next.
pub data Packet { timeline: Timeline, samples: Span }

pub type Message = audio(Packet) | timing(Exchange)
