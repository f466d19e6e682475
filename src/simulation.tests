import ./network { Conditions, Period }
import ./room { TelevisionPlan }
import ./rooms { firm, perfect }

// The readings of a room's first speaker, from when it joins.
fn readings(room: Room, gains: Gains) -> List<Reading> {
  var all = List<Reading>()
  _ = run(room, gains, frame => if frame.speakers[0] is some(reading) { all.push(reading) })
  all
}

fn last_reading(room: Room, gains: Gains) -> Reading {
  readings(room, gains).last() else panic("it never joined")
}

fn is_near(actual: Duration?, expected: Duration) -> Bool {
  actual is some(time) and (time - expected).abs() <= 3us
}

fn drifting(ppm: F64) -> Room {
  rooms.with_speakers([SpeakerPlan { ..perfect(), clock: Drift { cold_ppm: ppm } }])
}

test "the integral cancels the difference between two clocks" {
  room = Room { ..drifting(80.0), television: TelevisionPlan { clock: Drift { cold_ppm: -20.0 } } }
  last = last_reading(room, firm())
  expect last.is_sounding and is_near(last.offset, 0s)
  expect (last.correction_ppm + 100.0).abs() < 1.0
}

test "with no integral, the offset settles at the drift divided by kp" {
  expect is_near(last_reading(drifting(80.0), Gains { name: "p", kp: 0.4 }).offset, 200us)
}

test "a drift beyond the limit on corrections costs the lock" {
  all = readings(drifting(400.0), firm())
  expect all.any(reading => reading.glitches.lost_lock) or all.all(reading => reading.is_muted)
  expect all.any(reading => reading.correction_ppm == -300.0)
}

test "a controller can't see unequal delays, since its timestamps don't show them" {
  room = rooms.with_speakers([
    SpeakerPlan { ..perfect(), network: Conditions { delay: 1ms, return_delay: 7ms } },
  ])

  last = last_reading(room, firm())
  expect last.is_sounding and is_near(last.estimate, 0s) and is_near(last.offset, 3ms)
}

test "a speaker that gets no timestamps never corrects or plays, whatever its drift" {
  plan = SpeakerPlan {
    ..perfect(),
    clock: Drift { cold_ppm: each(0.0, 90.0) },
    network: Conditions { timing_loss_percent: 100.0 },
  }

  expect readings(rooms.with_speakers([plan]), firm())
    .all(reading => reading.is_muted and reading.offset is none and reading.correction_ppm == 0.0)
}

test "a speaker gets the audio that's sent after it joins, less pauses and outages" {
  network = Conditions { delay: 0s, outages: [Period { start: 70s, length: 2s }] }
  room = Room {
    ..rooms.with_speakers([SpeakerPlan { ..perfect(), joins_at: 40s, network }]),
    television: TelevisionPlan { pauses: [Period { start: 50s, length: 10s }] },
  }

  expect run(room, firm(), _ => {})[0].delivered == (100 - 40 - 10 - 2) * 48_000
  expect is_near(last_reading(room, firm()).offset, 0s)
}

test "a speaker that misses a whole pause finds its place again" {
  network = Conditions { outages: [Period { start: 19s, length: 5s }] }
  room = Room {
    ..rooms.with_speakers([SpeakerPlan { ..perfect(), network }]),
    television: TelevisionPlan { pauses: [Period { start: 20s, length: 3s }] },
  }

  all = readings(room, firm())
  expect all.all(reading => not reading.is_sounding or is_near(reading.offset, 0s))
  expect all[2530].is_sounding
}

test "all gains meet the same luck, and another seed doesn't" {
  network = Conditions { jitter: 3ms, timing_loss_percent: 20.0, audio_loss_percent: 20.0 }
  room = rooms.with_speakers([SpeakerPlan { ..perfect(), network }])
  delivered = run(room, firm(), _ => {})[0].delivered
  expect run(room, Gains { name: "wild", kp: 50.0, ki: 50.0 }, _ => {})[0].delivered == delivered
  expect run(Room { ..room, seed: 2 }, firm(), _ => {})[0].delivered != delivered
  expect readings(room, firm()) == readings(room, firm())
}
