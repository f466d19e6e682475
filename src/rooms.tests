// Rooms, and the runs of them, for the tests of several modules.
import ./controller { Gains, Limits }
import ./gate { LockRule }
import ./room { Room, SpeakerPlan }
import ./schedule { Period }
import ./simulation { Frame, Reading }
import ./stream { Stream }

pub fn firm() -> Gains { Gains { name: "firm", kp: 0.5, ki: 0.05 } }

// A speaker with a perfect clock, on a link with no jitter or loss.
pub fn perfect() -> SpeakerPlan { SpeakerPlan { name: "speaker", buffer: 200ms } }

pub fn with_speakers(take speakers: List<SpeakerPlan>) -> Room {
  Room {
    duration: 100s,
    stream: Stream { lead: 100ms },
    limits: Limits { max_correction_ppm: 300.0, max_slew_ppm_per_s: 100.0 },
    lock: LockRule { tolerance: 250us, hold: 1s, resync: 3ms },
    speakers,
    gains: [firm()],
  }
}

pub fn repeating(room: Room, repeat_after: Duration) -> Room {
  Room { ..room, stream: Stream { ..room.stream, repeat_after } }
}

pub fn period(start: Duration, length: Duration) -> Period { Period { start, length } }

// A drawn pause or outage.
pub data Trouble { at: u8, length: u8 }

// The units say how far apart they may start, and how long they may last.
pub fn periods(troubles: [Trouble], at_unit: Duration, length_unit: Duration) -> List<Period> {
  troubles.map(trouble => period(Int(trouble.at) * at_unit, Int(trouble.length) * length_unit))
}

pub fn frames(room: Room, gains: Gains) -> List<Frame> {
  var all = List<Frame>()
  _ = simulation.run(room, gains, frame => all.push(frame))
  all
}

// The readings of the speaker at that place in the room, from when it joins.
pub fn readings_in(run: [Frame], at: Size = 0) -> List<Reading> {
  run.filter_map(frame => frame.speakers[at])
}

// For a file that no Room could be written as. Unlike `replace`, it can't silently do nothing.
pub fn edited(file: [u8], before: Str, after: Str) -> List<u8> {
  expect file.contains(before)
  file.replace(before, after)
}
