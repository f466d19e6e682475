// The television, which shows the picture by its own clock and sends the audio ahead of it.
import ./buffer { Span }
import ./stream { Packet, Stream, Timeline }

pub type Television { stream: Stream, pub readonly timeline: Timeline, pub readonly sent: Size }

// The program is already under way, so the audio for its first moments was sent before the run.
pub fn Television.new(stream: Stream, now: Duration) -> Television {
  Television {
    stream,
    timeline: Timeline { since: now, position: 0s, is_playing: true, changes: 0 },
    sent: stream.whole_samples(stream.lead),
  }
}

// `now` is the television's own clock. Returns the packet that goes to every speaker.
pub fn Television.step(edit self, now: Duration, is_playing: Bool) -> Packet {
  // Each sample is in just one original packet. Copies come from a twin, in `simulation.run`.
  claim result.samples.first == old @sent and result.samples.end == @sent

  // No speaker takes a pause or a resumption for old news.
  claim result.timeline == @timeline and @timeline.is_playing == is_playing
  claim @timeline == old @timeline or @timeline.is_newer_than(old @timeline)

  position = @timeline.position_at(now)
  if is_playing != @timeline.is_playing {
    @timeline = Timeline { since: now, position, is_playing, changes: @timeline.changes + 1 }
  }

  samples = Span { first: @sent, end: @stream.whole_samples(position + @stream.lead) }
  @sent = samples.end
  Packet { timeline: @timeline, samples }
}

test "audio keeps its lead over the picture, and both stop for a pause" {
  var television = Television(Stream { sample_rate: 1000, lead: 100ms }, 1h)
  expect television.step(1h + 10ms, true).samples == Span { first: 100, end: 110 }
  expect television.step(1h + 20ms, false).samples == Span { first: 110, end: 120 }

  paused = television.step(2h, false)
  expect paused.samples.size() == 0 and paused.timeline.position_at(2h) == 20ms

  expect television.step(3h, true).samples.size() == 0
  resumed = television.step(3h + 10ms, true)
  expect resumed.samples == Span { first: 120, end: 130 }
  expect resumed.timeline == Timeline { since: 3h, position: 20ms, is_playing: true, changes: 2 }
}
