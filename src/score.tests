import ./clock { Drift }
import ./filter { Timing }
import ./gate { LockRule }
import ./made_up { heard, muted, playing }
import ./network { Conditions }
import ./room { SpeakerPlan, TelevisionPlan }
import ./rooms { Trouble, periods, readings_in }
import ./schedule { Period }
import ./simulation { Reading }
import ./speaker { Glitches }

fn with_pause(take network: Conditions, pause: Period) -> Room {
  Room {
    ..rooms.with_speakers([SpeakerPlan { ..rooms.perfect(), network }]),
    duration: 5s,
    television: TelevisionPlan { pauses: [pause] },
  }
}

// The samples in the first speaker's gaps, its lost locks and its empty buffers.
fn glitches_in(room: Room) -> (i128, Size, Size) {
  speaker = one_run(room, rooms.firm()).0.speakers[0]
  (speaker.gap_samples, speaker.lost_locks, speaker.empty_buffers)
}

test "a buffer that runs empty in the last step before a pause is counted" {
  network = Conditions { outages: [Period { start: 2900ms, length: 500ms }] }
  expect glitches_in(with_pause(network, Period { start: 3s, length: 1s })) == (480, 1, 1)
}

// The link fails for a while, near the time at which the audio for 3 s is sent.
fn troubled(at: u8, length: u8) -> Conditions {
  Conditions {
    outages: [Period { start: 2850ms + Int(at % 16) * 10ms, length: Int(length) * 1ms }],
  }
}

test "a pause hides no glitch from before it, and adds none from within it" (at: u8, length: u8) {
  // However long the pause is, the glitches are those of a run that ends just as it begins.
  pause = Period { start: 3s, length: each(10ms, 20ms, 50ms, 1s) }
  paused = Room { ..with_pause(troubled(at, length), pause), duration: 3010ms + pause.length }
  ended = Room { ..paused, television: TelevisionPlan {}, duration: 3010ms }
  expect glitches_in(paused) == glitches_in(ended)
}

test "pooled runs score as if they were one" {
  var first = made_up.run_of([playing([heard(5ms), muted()])])
  first.merge(made_up.run_of([playing([heard(1ms), heard(-1ms)])]))
  first.merge(Score { speakers: [] })
  expect (first.offset.rms(), first.offset.worst, first.disagreement.rms()) == (3ms, 5ms, 2ms)
  expect first.time_to_lock() is none
}

test "a pool has one score for each speaker, with the worst of its extremes and the total of the rest" {
  slow = made_up.run_of([playing([muted()]), playing([muted()]), playing([heard(1ms)])])
  glitches = Glitches { gap_samples: 7, lost_lock: true, ran_empty: true }
  flaky = made_up.run_of([
    playing([Reading { ..heard(-7ms), correction_ppm: 50.0 }]),
    playing([Reading { ..muted(), glitches }]),
  ])

  var pooled = Score { speakers: [] }
  for run in each([slow, flaky, slow, flaky], [flaky, flaky, slow, slow]) { pooled.merge(run) }
  expect pooled.offset.rms() == 5ms
  expect pooled.speakers == [
    SpeakerScore {
      time_to_lock: 2s,
      longest_mute: 1s,
      unmuted_steps: 4,
      offset: pooled.offset,
      peak_correction_ppm: 50.0,
      least_buffered: 0s,
      lost_locks: 2,
      strays: 2,
      empty_buffers: 2,
      lost_mute: 2s,
      gap_samples: 14,
    },
  ]
}

test "a pool's gaps can add up to more than an Int holds" {
  year = Score { speakers: [SpeakerScore { gap_samples: 8760h.seconds() * 10_000_000 }] }
  var pooled = Score { speakers: [] }
  for _ in 0..30_000 { pooled.merge(year) }
  expect pooled.speakers[0].gap_samples > Int.max_value()
}

test "each run takes the next seed" {
  plan = SpeakerPlan { ..rooms.perfect(), network: Conditions { jitter: 1ms } }
  room = Room { ..rooms.with_speakers([plan]), seed: u64.max_value() }
  alone = [room.seed, 0].map(seed => one_run(Room { ..room, seed }, rooms.firm()).0.speakers[0])
  var both = copy alone[0]
  both.merge(alone[1])
  expect trial(room, rooms.firm(), 2).score.speakers == [both] and alone[0] != alone[1]
}

test "a trial keeps each run's own figures, which its seed reproduces" {
  network = Conditions { jitter: 1ms, audio_loss_percent: 5.0 }
  speakers = List.filled(2, SpeakerPlan { ..rooms.perfect(), network })
  room = Room { ..rooms.with_speakers(speakers), duration: 10s, seed: u64.max_value() }
  runs = trial(room, rooms.firm(), 3).runs
  expect runs.map(run => run.seed) == [u64.max_value(), 0, 1]
  expect runs[0].figures != runs[1].figures
  for run in runs {
    expect run.figures
      == one_run(Room { ..room, seed: run.seed }, rooms.firm()).0.figures(room.stream)
  }
}

test "with no pauses, a speaker misses just the time since its first lock that it was silent" (
  seed: u64,
  lead_steps: u8,
  loss: u8,
  outages: List<Trouble>,
) {
  network = Conditions {
    audio_loss_percent: F64(loss) / 10.0,
    outages: periods(outages.first_items(4), 30ms, 5ms),
  }

  room = Room {
    ..rooms.with_speakers([SpeakerPlan { ..rooms.perfect(), network }]),
    duration: 8s,
    stream: Stream { lead: 30ms + Int(lead_steps % 16) * 10ms },
    seed,
  }

  readings = readings_in(rooms.frames(room, rooms.firm()))
  first_lock = readings.find_where(reading => not reading.is_muted) else readings.size
  var silent = readings[first_lock..].count(reading => not reading.is_sounding)

  // A gap is counted once it has been played, which one in the last step never is.
  if readings.last() is some(last) and not last.is_muted and not last.is_sounding { silent -= 1 }
  expect figures_on(room, rooms.firm(), seed).missing == silent * room.step
}

test "a longer outage never misses less audio" (at: u8, length: u8, longer_by: u8) {
  missed = [Int(length), Int(length) + Int(longer_by)].map(steps => {
    network = Conditions { outages: [Period { start: 2s + Int(at) * 1ms, length: steps * 10ms }] }
    room = Room {
      ..rooms.with_speakers([SpeakerPlan { ..rooms.perfect(), network }]),
      duration: 6s,
    }

    figures_on(room, rooms.firm(), 1).missing
  })

  expect missed[0] <= missed[1]
}

test "missing audio is the gaps, and the whole of each mute that follows a counted lost lock" (
  seed: u64,
  drift: i8,
  hold_steps: u8,
  pauses: List<Trouble>,
  outages: List<Trouble>,
) {
  // Locks are lost to the drift, to empty buffers and to old timestamps.
  plans = [2ms, 60ms].map(delay => SpeakerPlan {
    ..rooms.perfect(),
    clock: Drift { cold_ppm: F64(drift) * 10.0 },
    network: Conditions {
      delay,
      timing_loss_percent: 10.0,
      outages: periods(outages.first_items(4), 30ms, 5ms),
    },
  })

  room = Room {
    ..rooms.with_speakers(plans),
    duration: 8s,
    seed,
    lock: LockRule { tolerance: 1ms, hold: Int(hold_steps % 32) * 10ms, resync: 1ms },
    timing: Timing { interval: 100ms, holdover: 250ms },
    television: TelevisionPlan { pauses: periods(pauses.first_items(4), 30ms, 5ms) },
  }

  // This model looks ahead from each lost lock.
  frames = rooms.frames(room, rooms.firm())
  var gaps = 0, muted_steps = 0
  for speaker in 0..plans.size {
    readings = readings_in(frames, speaker)
    for step in 1..frames.size {
      if frames[step - 1].is_paused { continue }
      gaps += readings[step].glitches.gap_samples
      if not readings[step].glitches.lost_lock { continue }

      length = readings[step..].find_where(reading => not reading.is_muted) else frames.size - step
      muted_steps += frames[step..step + length].count(frame => not frame.is_paused)
    }
  }

  expect figures_on(room, rooms.firm(), seed).missing
    == room.stream.length(F64(gaps)) + muted_steps * room.step
}
