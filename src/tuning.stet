// Chooses among the gains that meet the targets, and tries that choice on luck that it hasn't met.
import ./controller { Gains }
import ./muting
import ./room { Room }
import ./score { Runs, Trial }
import ./targets { Tally, Targets }

// The chosen gains, and how they did in the fresh runs.
pub data Choice { gains: Gains, fresh_seed: u64, fresh: Tally }

// If there's no choice and none is left out, then no gains passed every run.
pub data Verdict {
  left_out: List<Gains>,  // these passed every run, but are left out for muting
  choice: Choice?,
}

pub fn Verdict.is_confirmed(self) -> Bool {
  @choice is some(choice) and choice.fresh.first_failed is none
}

spec fn passed_every_run(trial: Trial, targets: Targets) -> Bool {
  trial.runs.all(run => targets.passes(run))
}

// `trials` are those of all the room's gains, with `runs` runs each.
pub fn decide(room: Room, targets: Targets, runs: Runs, trials: [Trial]) -> Verdict {
  claim if result.choice is some(choice) {
    any trial in trials {
      identical(trial.gains, choice.gains) and passed_every_run(trial, targets)
    }
  }

  // There's a choice whenever gains that aren't left out passed every run.
  claim (result.choice is not none)
    == muting.sort_out(trials).kept.any(trial => passed_every_run(trial, targets))

  // A comparison of the same trials wouldn't list the choice as left out for muting.
  claim if result.choice is some(choice) {
    every trial in muting.sort_out(trials).left_out { trial.gains.name != choice.gains.name }
  }

  // Either it meets the targets on each of the next seeds, or it names one on which it doesn't.
  claim if result.choice is some(choice) and result.is_confirmed() {
    every at in runs..2 * runs {
      targets.are_met_by(score.figures_on(room, choice.gains, room.seed +% u64(at)))
    }
  }

  claim if result.choice is some(choice) and choice.fresh.first_failed is some(seed) {
    runs <= seed -% room.seed < 2 * runs
      and not targets.are_met_by(score.figures_on(room, choice.gains, seed))
  }

  Selection { best, left_out } = choose(targets, trials)
  gains = best else return Verdict { left_out, choice: none }

  // If these fail, no other gains are tried, since that would be choosing by luck again.
  fresh_seed = room.seed +% u64(runs)
  fresh = score.trial(Room { ..room, seed: fresh_seed }, gains, runs)

  // The fresh runs carry on from the seeds that made the choice.
  prove every at in runs..2 * runs {
    fresh.runs[at - runs].figures == score.figures_on(room, gains, room.seed +% u64(at))
  }

  Verdict { left_out, choice: Choice { gains, fresh_seed, fresh: targets.tally(fresh.runs) } }
}

// Of the gains that passed every run, those that are left out for muting, and the best of the rest.
data Selection { best: Gains?, left_out: List<Gains> = [] }

fn choose(targets: Targets, trials: [Trial]) -> Selection {
  // The choice passed every run, and didn't win by keeping a speaker quiet.
  claim if result.best is some(chosen) {
    any trial in trials {
      identical(trial.gains, chosen)
        and passed_every_run(trial, targets)
        and muting.keeps_up_with_all_that_locked(trial, trials)
    }
  }

  // Gains that miss a target are still rivals, as they are in a comparison.
  field = muting.sort_out(trials)
  Selection {
    best: passing(targets, field.kept).min_by(rank)?.gains,
    left_out: passing(targets, field.left_out).map(trial => trial.gains),
  }
}

fn passing(targets: Targets, trials: [Trial]) -> List<Trial> {
  trials.filter(trial => trial.runs.all(run => targets.passes(run)))
}

// Gains that were never heard have no offset, and come last.
fn rank(trial: Trial) -> (Bool, Duration) {
  if trial.score.offset.rms() is some(rms) { (false, rms) } else { (true, 0s) }
}
