// Chooses among the gains that meet the targets, and tries that choice on luck that it hasn't met.
import ./controller { Gains }
import ./muting
import ./room { Room }
import ./score { Runs, Trial }
import ./targets { Tally, Targets }

// The chosen gains, and how they did in the fresh runs.
pub data Choice { gains: Gains, fresh_seed: u64, fresh: Tally }

// If there's no choice and none is left out, then no gains passed every run.
pub data Verdict {
  left_out: List<Gains>,  // these passed every run, but are left out for muting
  choice: Choice?,
}

pub fn Verdict.is_confirmed(self) -> Bool {
  @choice is some(choice) and choice.fresh.first_failed is none
}

// `trials` are those of all the room's gains, with `runs` runs each.
pub fn decide(room: Room, targets: Targets, runs: Runs, trials: [Trial]) -> Verdict {
  (chosen, left_out) = choose(targets, trials)
  gains = chosen else return Verdict { left_out, choice: none }

  // If these fail, no other gains are tried, since that would be choosing by luck again.
  fresh_seed = room.seed +% u64(runs)
  fresh = score.trial(Room { ..room, seed: fresh_seed }, gains, runs)
  Verdict { left_out, choice: Choice { gains, fresh_seed, fresh: targets.tally(fresh.runs) } }
}

// Returns the best gains, and those that passed every run but are left out for muting.
fn choose(targets: Targets, trials: [Trial]) -> (Gains?, List<Gains>) {
  // Gains that miss a target are still rivals, as they are in a comparison.
  field = muting.sort_out(trials)
  best = passing(targets, field.kept).min_by(rank)?.gains
  (best, passing(targets, field.left_out).map(trial => trial.gains))
}

fn passing(targets: Targets, trials: [Trial]) -> List<Trial> {
  trials.filter(trial => trial.runs.all(run => targets.passes(run)))
}

// Gains that were never heard have no offset, and come last.
fn rank(trial: Trial) -> (Bool, Duration) {
  if trial.score.offset.rms() is some(rms) { (false, rms) } else { (true, 0s) }
}
