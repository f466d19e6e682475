import ./made_up { heard, muted, paused, playing }
import ./speaker { Glitches }

test "time to lock runs from each speaker's joining, and the room's is the slowest" {
  var meter = Meter(2, 1s)
  meter.add(playing([muted(), none]))
  meter.add(playing([heard(0s), muted()]))
  meter.add(paused([muted(), muted()]))
  meter.add(playing([heard(0s), muted()]))
  expect meter.score().time_to_lock() is none

  meter.add(playing([heard(0s), heard(0s)]))
  score = meter.score()
  expect score.speakers.map(speaker => speaker.time_to_lock) == [1s, 2s]
  expect score.time_to_lock() == 2s
}

test "only what's heard counts as an offset or a disagreement" {
  var meter = Meter(3, 1s)
  meter.add(playing([heard(5ms), muted(), Reading { ..heard(1s), is_sounding: false }]))
  meter.add(paused([heard(1s), heard(2s), none]))
  expect meter.score().disagreement.rms() is none

  meter.add(playing([heard(-1ms), heard(1ms), heard(-3ms)]))
  score = meter.score()
  expect (score.offset.rms(), score.offset.worst) == (3ms, 5ms)
  expect (score.disagreement.rms(), score.disagreement.worst) == (4ms, 4ms)
  expect score.speakers[0].offset.mean() == 2ms
  expect score.speakers[1].peak_correction_ppm == 20.0 and score.speakers[1].least_buffered == 90ms
}

test "a mute that never ends still counts, along with what caused it" {
  var meter = Meter(1, 1s)
  for _ in 0..5 { meter.add(playing([muted()])) }
  meter.add(playing([heard(0s)]))
  glitches = Glitches { gap_samples: 7, lost_lock: true, ran_empty: true }
  meter.add(playing([Reading { ..muted(), glitches }]))
  meter.add(playing([muted()]))

  score = meter.score()
  speaker = score.speakers[0]
  expect (speaker.longest_mute, speaker.least_buffered) == (2s, 0s)
  expect (score.lost_locks(), speaker.empty_buffers, speaker.gap_samples) == (1, 1, 7)
  expect speaker.lost_mute == 2s
}

test "a pause doesn't end the mute after a lost lock, unless the speaker is unmuted in it" {
  (in_pause, lost_mute) = each((muted(), 3s), (heard(0s), 1s))
  var meter = Meter(1, 1s)
  meter.add(playing([heard(0s)]))
  meter.add(playing([Reading { ..muted(), glitches: Glitches { lost_lock: true } }]))
  meter.add(paused([in_pause]))
  meter.add(paused([muted()]))
  for _ in 0..2 { meter.add(playing([muted()])) }
  meter.add(playing([heard(0s)]))
  score = meter.score()
  expect (score.speakers[0].lost_mute, score.speakers[0].longest_mute) == (lost_mute, 3s)
}
