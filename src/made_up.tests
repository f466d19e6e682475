// Readings, scores and trials that no simulation made, for the tests of several modules.
import ./controller { Gains }
import ./meter { Meter }
import ./score { Runs, Score, SpeakerScore, Trial }
import ./simulation { Frame, Reading }
import ./speaker { Glitches }

pub fn heard(offset: Duration) -> Reading {
  Reading {
    is_muted: false,
    is_sounding: true,
    offset,
    estimate: 0s,
    correction_ppm: -20.0,
    buffered: 90ms,
    glitches: Glitches {},
    input: simulation.Input { now: 0s, inbox: [] },
  }
}

pub fn muted() -> Reading {
  Reading { ..heard(1s), is_muted: true, is_sounding: false, correction_ppm: 300.0, buffered: 1ms }
}

// A step in which the picture moves.
pub fn playing(take speakers: List<Reading?>) -> Frame {
  Frame { time: 0s, is_paused: false, speakers }
}

pub fn paused(take speakers: List<Reading?>) -> Frame {
  Frame { time: 0s, is_paused: true, speakers }
}

// The score of a run with these frames, of which there's at least one.
pub fn run_of(frames: [Frame], step: Duration = 1s) -> Score {
  var meter = Meter(frames[0].speakers.size, step)
  for frame in frames { meter.add(frame) }
  meter.score()
}

// A speaker's second. One that mutes itself with no estimate has lost its audio or its timestamps.
pub data Second { is_muted: Bool, has_estimate: Bool }

// The score of a room's only speaker, which is out by `offset` whenever it's heard.
pub fn of_seconds(seconds: [Second], offset: Duration) -> Score {
  var meter = Meter(1, 1s), was_muted = true
  for second in seconds {
    glitches = Glitches { lost_lock: not was_muted }
    estimate: Duration? = if second.has_estimate { 5ms } else { none }
    reading = if second.is_muted {
      Reading { ..muted(), estimate, glitches }
    } else {
      heard(offset)
    }

    meter.add(playing([reading]))
    was_muted = second.is_muted
  }

  meter.score()
}

// Pools runs of three speakers, which are all heard in the first second. After that, the one at
// `place` is muted wherever its run says.
pub fn of_runs(runs: [List<Bool>], place: Size, offset: Duration) -> Score {
  var pooled = Score { speakers: [] }
  for mutes in runs {
    var meter = Meter(3, 1s)
    for is_muted in [false] + mutes {
      var speakers: List<Reading?> = List.filled(3, heard(offset))
      if is_muted { speakers[place] = muted() }
      meter.add(playing(speakers))
    }

    pooled.merge(meter.score())
  }

  pooled
}

// Pools runs of a year each, all through which a room's only speaker is heard.
pub fn of_years(runs: Runs, offset: Duration) -> Score {
  year = run_of([playing([heard(offset)])], step: 8760h)
  var pooled = Score { speakers: [] }
  for _ in 0..runs { pooled.merge(year) }
  pooled
}

pub fn named(name: Str) -> Gains { Gains { name, kp: 0.0 } }

pub fn trial(name: Str, take score: Score) -> Trial { Trial { gains: named(name), score } }

// Its one speaker has no offset, and each lock that it lost was lost by straying.
pub fn locked_after(name: Str, time_to_lock: Duration?, strays: Size = 0) -> Trial {
  trial(name, Score { speakers: [SpeakerScore { time_to_lock, lost_locks: strays, strays }] })
}
