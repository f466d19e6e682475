// Which gains are left out for muting, and so can't be named best.
import ./score { Score, Trial }

// It kept each speaker unmuted for at least nine tenths as long as the rival did.
spec fn keeps_up_with(score: Score, rival: Score) -> Bool {
  every at in 0..rival.speakers.size {
    at < score.speakers.size
      and 10 * score.speakers[at].unmuted_steps >= 9 * rival.speakers[at].unmuted_steps
  }
}

pub spec fn keeps_up_with_all_that_locked(trial: Trial, rivals: [Trial]) -> Bool {
  every rival in rivals {
    if rival.score.speakers.all(speaker => speaker.time_to_lock is not none) {
      keeps_up_with(trial.score, rival.score)
    }
  }
}

pub fn is_heard_far_more(rival: Score, score: Score) -> Bool {
  claim result == not keeps_up_with(score, rival)

  for at, theirs in rival.speakers {
    if 10 * score.speakers[at].unmuted_steps < 9 * theirs.unmuted_steps { return true }
  }

  false
}

// A muted speaker has no lock to lose, so straying less only counts if it was heard for as long.
fn is_steadier(rival: Score, score: Score) -> Bool {
  rival.strays() < score.strays() and rival.total_unmuted() >= score.total_unmuted()
}

// A muted speaker has no offset, so gains could look good just by keeping speakers quiet.
fn contenders(locked: [Trial]) -> List<Trial> {
  claim every trial in result {
    every rival in locked { keeps_up_with(trial.score, rival.score) }
  }

  heard =
    locked.filter(trial => not locked.any(rival => is_heard_far_more(rival.score, trial.score)))
  heard.filter(trial => not heard.any(rival => is_steadier(rival.score, trial.score)))
}

// The trials that locked every speaker, in their order.
pub data Field { kept: List<Trial>, left_out: List<Trial> }

pub fn sort_out(trials: [Trial]) -> Field {
  claim every trial in result.kept {
    (any given in trials { identical(given, trial) })
      and keeps_up_with_all_that_locked(trial, trials)
  }

  claim every trial in result.kept {
    every other in result.left_out { other.gains.name != trial.gains.name }
  }

  locked = trials.filter(trial => trial.score.time_to_lock() is not none)
  kept = contenders(locked)
  left_out = locked.filter(trial => not kept.any(other => other.gains.name == trial.gains.name))
  Field { kept, left_out }
}
