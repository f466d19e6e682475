import ./clock { Drift }
import ./made_up { Second, named }
import ./network { Conditions }
import ./room { SpeakerPlan }
import ./rooms
import ./score { Figures, Run, Score, SpeakerScore }

const no_lost_locks = Targets { lost_locks: 0 }

// Its one speaker is heard for that many seconds, and it has a run for each count of lost locks.
fn with_runs(name: Str, offset: Duration, heard: Size = 10, lost: [Int] = [0, 0]) -> Trial {
  seconds = List.filled(heard, Second { is_muted: false, has_estimate: true })
  runs = lost.map(lost_locks => Run { seed: 1, figures: Figures { lost_locks } })
  Trial { ..made_up.trial(name, made_up.of_seconds(seconds, offset)), runs }
}

test "the lowest rms offset is chosen, and a tie goes to the first listed" {
  trials = [with_runs("far", 101us), with_runs("z", -100us), with_runs("a", 100us)]
  expect choose(no_lost_locks, trials) == Selection { best: named("z") }
}

test "one failed run rules gains out, however close they are" {
  lucky = with_runs("lucky", 1us, lost: each([1, 0, 0], [0, 1, 0], [0, 0, 1]))
  expect choose(no_lost_locks, [lucky, with_runs("sure", 1ms)]) == Selection { best: named("sure") }
  expect choose(no_lost_locks, [lucky]) == Selection { best: none }
}

test "gains are left out for muting beside a rival that fails, and only listed if they pass" {
  quiet = with_runs("quiet", 1us, heard: 8)
  failing = [with_runs("loud", 1ms, lost: [1]), with_runs("both", 1us, heard: 8, lost: [1])]
  expect choose(no_lost_locks, [quiet]) == Selection { best: named("quiet") }
  expect choose(no_lost_locks, [quiet] + failing)
    == Selection { best: none, left_out: [named("quiet")] }
}

test "gains that stray are left out too, even if the targets allow it" {
  var straying = with_runs("straying", 1us, lost: [1])
  straying.score.speakers[0].strays = 1
  expect choose(Targets { lost_locks: 1 }, [straying, with_runs("steady", 1ms)])
    == Selection { best: named("steady"), left_out: [named("straying")] }
}

test "gains with no offset are chosen only if there are no others" {
  score = Score { speakers: [SpeakerScore { time_to_lock: 0s, unmuted_steps: 10 }] }
  unheard = Trial { ..with_runs("unheard", 0s), score }
  expect choose(no_lost_locks, [unheard, with_runs("far", 1s)]) == Selection { best: named("far") }
  expect choose(no_lost_locks, [unheard]) == Selection { best: named("unheard") }
}

type FewRuns = Int where 1 <= it <= 3

test "the choice is confirmed just if it also passes on each of the next seeds" (
  seed: u64,
  runs: FewRuns,
) {
  // Each run misses a packet or two, so some fail and some pass.
  network = Conditions { audio_loss_percent: 0.5 }
  plan = SpeakerPlan { ..rooms.perfect(), clock: Drift { cold_ppm: 20.0 }, network }
  room = Room { ..rooms.with_speakers([plan]), duration: 4s, seed }
  targets = Targets { missing: 10ms }
  verdict = decide(room, targets, runs, [score.trial(room, rooms.firm(), runs)])

  seeds = List.filled_by(2 * runs, at => seed +% u64(at))
  failed = seeds.filter(each_seed => {
    speaker = score.one_run(Room { ..room, seed: each_seed }, rooms.firm()).0.speakers[0]
    speaker.time_to_lock is none or score.missing([speaker], room.stream) > 10ms
  })

  expect verdict.is_confirmed() == failed.is_empty()
  expect (verdict.choice is none) == seeds[..runs].any(each_seed => failed.has(each_seed))
  if verdict.choice is some(choice) {
    expect (choice.fresh_seed, choice.fresh.passed) == (seeds[runs], runs - failed.size)
    expect choice.fresh.first_failed == failed.first()
  }
}
