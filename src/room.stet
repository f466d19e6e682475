// The file that describes a room, and the gains to try in it.
import json { Json }
import ./clock { Drift }
import ./controller { Gain, Gains, Limits }
import ./filter { Timing }
import ./gate { LockRule }
import ./network { Conditions }
import ./schedule { Period }
import ./stream { Stream }
import ./targets { Targets }
import ./units { Name, PositiveMilliseconds, PositiveSeconds, Seconds }

pub data TelevisionPlan { clock: Drift = Drift {}, pauses: List<Period> = [] }

pub TelevisionPlan is Json

pub data SpeakerPlan {
  name: Name,
  buffer: PositiveMilliseconds,
  joins_at: Seconds = 0s,
  clock: Drift = Drift {},
  network: Conditions = Conditions {},
}

pub SpeakerPlan is Json {
  buffer as "buffer_ms"
  joins_at as "joins_at_s"
}

pub type GridValues = List<Gain> where not it.is_empty(), "can't be empty"

// A set of gains for each pair of values.
pub data Grid { kp: GridValues, ki: GridValues = [0.0] }

pub Grid is Json

fn Grid.sets(self) -> List<Gains> {
  @kp.flat_map(kp => @ki.map(ki => Gains { name: "{kp}/{ki}", kp, ki }))
}

pub data Room {
  duration: PositiveSeconds,
  step: PositiveMilliseconds = 10ms,
  seed: u64 = 1,
  stream: Stream,
  limits: Limits,
  lock: LockRule,
  timing: Timing = Timing {},
  television: TelevisionPlan = TelevisionPlan {},
  speakers: List<SpeakerPlan>,
  gains: List<Gains> = [],
  grid: Grid? = none,  // `parse` moves its sets to the end of `gains`
  targets: Targets? = none,
}

pub Room is Json {
  duration as "duration_s"
  step as "step_ms"
}

pub data Invalid { message: Text }

// Reading is strict, since a misspelled name would otherwise be a drift or a loss of zero.
pub fn parse(source: [u8]) -> Room {
  read_checked(source) catch json.Error(e) { fail Invalid { message: "{e}" } }
}

fn read_checked(source: [u8]) -> Room {
  var room = json.decode_strict<Room>(source)
  if room.grid.take() is some(grid) { room.gains.append(grid.sets()) }

  // A Room's gains are empty whether the file lists none or leaves them out.
  if room.gains.is_empty() and not json.parse(source).at("gains").has_value() {
    fail Invalid { message: "\"gains\": is needed" }
  }

  check_names("speakers", room.speakers.map(speaker => speaker.name))
  check_names("gains", room.gains.map(gains => gains.name))

  if room.speakers.first_where(speaker => speaker.joins_at >= room.duration) is some(absent) {
    fail Invalid { message: "the run ends before {json.quote(absent.name)} joins" }
  }

  if room.targets is some(targets) { check_targets(targets, source) }
  room
}

fn check_targets(targets: Targets, source: [u8]) {
  if targets == Targets {} { fail Invalid { message: "\"targets\" can't be empty" } }

  // A time is read to the microsecond, so one that's just below zero would pass for zero.
  for target in json.parse(source).at("targets").entries() {
    if target.value.as_float() is some(most) and most < 0.0 {
      fail Invalid { message: "\"targets.{target.name}\": can't be negative" }
    }
  }
}

pub fn Room.gains_named(self, name: Str) -> Gains {
  @gains.first_where(gains => gains.name == name) else {
    known = @gains.map(gains => json.quote(gains.name)).join(", ")
    fail Invalid { message: "there are no gains called {json.quote(name)}, only {known}" }
  }
}

fn check_names(list: Str, names: [Name]) {
  if names.is_empty() { fail Invalid { message: "\"{list}\" can't be empty" } }

  var seen = Set<Text>()
  for name in names {
    if seen.has(name) {
      fail Invalid { message: "\"{list}\" has {json.quote(name)} twice" }
    }

    seen.add(name)
  }
}
