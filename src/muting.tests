import ./clock { Drift }
import ./controller { Gains }
import ./gate { LockRule }
import ./made_up { Second, locked_after, of_runs, of_seconds, of_years }
import ./network { Conditions }
import ./report
import ./room { Room, SpeakerPlan, TelevisionPlan }
import ./rooms
import ./schedule { Period }
import ./score { SpeakerScore }

// What `compare` prints below its table, which is where a user sees who was left out.
fn winners(trials: [Trial]) -> Text {
  printed = report.comparison(rooms.with_speakers([rooms.perfect()]), 1, trials)
  printed.split_text("\n\n").last() else panic("it printed nothing")
}

test "gains don't win by leaving a speaker muted, or by losing more locks" {
  trials = [
    locked_after("silent", none),
    locked_after("flaky", 1s, 2),
    locked_after("steady", 9s, 1),
  ]
  expect winners(trials).lines()[1..]
    == ["  quickest to lock:       steady", "  left out for muting:    flaky"]
  expect winners(trials[..1]) == "No gains locked every speaker.\n"
}

fn winners_in(room: Room) -> Text { winners(room.gains.map(gains => score.trial(room, gains))) }

test "gains don't win by still being muted when an outage costs the others a lock" {
  network = Conditions { outages: [Period { start: 20s, length: 500ms }] }
  plan = SpeakerPlan { ..rooms.perfect(), clock: Drift { cold_ppm: 100.0 }, network }
  room = Room {
    ..rooms.with_speakers([plan]),
    duration: 200s,
    lock: LockRule { tolerance: 250us, hold: 5s, resync: 3ms },
    gains: [rooms.firm(), Gains { name: "slow", kp: 0.2, ki: 0.004 }],
  }

  expect room.gains.map(gains => score.trial(room, gains).score.lost_locks()) == [1, 0]
  expect winners_in(room).lines()[1..]
    == ["  quickest to lock:       firm", "  closest to the picture: firm"]
}

test "gains that let a speaker stray are left out, and not those that lose it to the link" {
  // Without an integral, "weak" can't hold the drift that comes with warming up.
  clock = Drift { warm_ppm: 250.0, warm_up: 40s }
  network = Conditions { outages: [Period { start: 5s, length: 500ms }] }
  room = Room {
    ..rooms.with_speakers([SpeakerPlan { ..rooms.perfect(), clock, network }]),
    gains: [rooms.firm(), Gains { name: "weak", kp: 0.02 }],
  }

  scores = room.gains.map(gains => score.trial(room, gains).score)
  expect scores[0].lost_locks() == 1 and scores[0].strays() == 0
  expect scores[1].strays() == scores[1].lost_locks() - 1
  expect not is_heard_far_more(scores[0], scores[1])
  expect winners_in(room).lines()[1..] == [
    "  quickest to lock:       firm",
    "  closest to the picture: firm",
    "  left out for muting:    weak",
  ]
}

test "gains don't win by leaving the speakers muted for good after a pause" {
  // "weak" locks while the speakers are cold, and can't once they've warmed up.
  speakers = [90.0, -90.0].map(warm_ppm => {
    SpeakerPlan {
      ..rooms.perfect(),
      clock: Drift { warm_ppm },
      network: Conditions { jitter: 2ms },
    }
  })

  room = Room {
    ..rooms.with_speakers(speakers),
    duration: 600s,
    lock: LockRule { tolerance: 250us, hold: 10s, resync: 3ms },
    television: TelevisionPlan { pauses: [Period { start: 30s, length: 200s }] },
    gains: [rooms.firm(), Gains { name: "weak", kp: 0.1 }],
  }

  expect winners_in(room).lines()[1..] == [
    "  quickest to lock:       firm",
    "  closest together:       firm",
    "  closest to the picture: firm",
    "  left out for muting:    weak",
  ]
}

// The same seconds, muted as well wherever the Bool is true.
fn quieter(seconds: [(Second, Bool)]) -> List<Second> {
  seconds.map(((second, is_muted)) => Second { ..second, is_muted: second.is_muted or is_muted })
}

test "gains that are closer, and are heard whenever their rival is, always beat it" (
  seconds: List<(Second, Bool)>,
) {
  good = made_up.trial("good", of_seconds(seconds.map(both => both.0), 1ms))
  quiet = made_up.trial("quiet", of_seconds(quieter(seconds), 2ms))
  text = winners([quiet, good])
  expect text.contains("closest to the picture: good\n") == seconds.any(both => not both.0.is_muted)
}

// It's heard for nine tenths of the run, and is only muted for want of audio or timestamps.
fn cut_off(mutes: [Bool]) -> List<Second> {
  all = List.filled(9 * mutes.size + 1, false) + mutes
  all.map(is_muted => Second { is_muted, has_estimate: false })
}

test "locks that are lost with the link don't count against any gains" (mutes: List<(Bool, Bool)>) {
  near = made_up.trial("near", of_seconds(cut_off(mutes.map(both => both.0)), 1ms))
  far = made_up.trial("far", of_seconds(cut_off(mutes.map(both => both.1)), 2ms))
  expect winners([near, far]).contains("closest to the picture: near\n")
}

test "the closer gains win, unless they kept a speaker unmuted for under nine tenths as long" (
  first_run: List<(Bool, Bool)>,
  second_run: List<(Bool, Bool)>,
) {
  place = each(0..3)
  ours = [first_run, second_run].map(run => run.map(both => both.0))
  theirs = [first_run, second_run].map(run => run.map(both => both.1))
  text = winners([
    made_up.trial("near", of_runs(ours, place, 1ms)),
    made_up.trial("far", of_runs(theirs, place, 2ms)),
  ])

  heard = [ours, theirs].map(runs => runs.sum(mutes => 1 + mutes.count(is_muted => not is_muted)))
  winner = if 10 * heard[0] >= 9 * heard[1] { "near" } else { "far" }
  expect text.contains("closest to the picture: {winner}\n")
}

// These lie on both sides of nine tenths of each other, and 27 is exactly that much of 30.
type Heard = Int where 25 <= it <= 31

data Outcome { left: Heard, right: Heard, is_locked: Bool, has_strayed: Bool }

fn Outcome.trial(self, name: Str) -> Trial {
  var trial = locked_after(name, if @is_locked { 1s } else { none }, Int(@has_strayed))
  trial.score.speakers[0].unmuted_steps = @left
  trial.score.speakers.push(SpeakerScore { time_to_lock: 1s, unmuted_steps: @right })
  trial
}

fn Outcome.is_quiet(self, all: [Outcome]) -> Bool {
  all.any(
    rival => rival.is_locked and (10 * @left < 9 * rival.left or 10 * @right < 9 * rival.right)
  )
}

fn Outcome.is_left_out(self, all: [Outcome]) -> Bool {
  steady =
    all.filter(rival => rival.is_locked and not rival.is_quiet(all) and not rival.has_strayed)
  @is_quiet(all)
    or (@has_strayed and steady.any(rival => rival.left + rival.right >= @left + @right))
}

test "of any sets that tie, just the quiet and the straying ones are left out" (
  outcomes: List<Outcome>,
) {
  var trials = List<Trial>(), kept = List<Text>(), left_out = List<Text>()
  for at, outcome in outcomes {
    trials.push(outcome.trial("{at}"))
    if not outcome.is_locked { continue }
    if outcome.is_left_out(outcomes) { left_out.push("{at}") } else { kept.push("{at}") }
  }

  var lines = List<Text>()
  if not kept.is_empty() { lines.push("  quickest to lock:       {kept.join(", ")}") }
  if not left_out.is_empty() {
    lines.push("  left out for muting:    {left_out.join(", ")}")
  }

  expect winners(trials).lines()[1..].join("\n") == lines.join("\n")
}

test "nine tenths is still exact when the runs add up to more than a Duration can hold" {
  (years, winner) = each((45_000, "near"), (44_999, "far"))
  text = winners([
    made_up.trial("near", of_years(years, 1ms)),
    made_up.trial("far", of_years(50_000, 2ms)),
  ])

  expect text.contains("closest to the picture: {winner}\n")
}
