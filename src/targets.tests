// Each target is different, so that a figure can't be held to the wrong one.
const limits = Targets {
  lock: 1s,
  mute: 2s,
  disagreement: 3ms,
  offset: 4ms,
  lost_locks: 5,
  missing: 6ms,
}

const at_limits = Figures {
  lock: 1s,
  mute: 2s,
  disagreement: 3ms,
  offset: 4ms,
  lost_locks: 5,
  missing: 6ms,
}

fn numbered(runs: [Figures]) -> List<Run> {
  List.filled_by(runs.size, at => Run { seed: u64(40 + at), figures: runs[at] })
}

test "a figure that equals its target passes, and a microsecond more fails" {
  (figures, misses) = each(
    (at_limits, Misses {}),
    (Figures { ..at_limits, lock: 1s + 1us }, Misses { lock: true }),
    (Figures { ..at_limits, mute: 2s + 1us }, Misses { mute: true }),
    (Figures { ..at_limits, disagreement: 3001us }, Misses { disagreement: true }),
    (Figures { ..at_limits, offset: 4001us }, Misses { offset: true }),
    (Figures { ..at_limits, lost_locks: 6 }, Misses { lost_locks: true }),
    (Figures { ..at_limits, missing: 6001us }, Misses { missing: true }),
  )

  expect limits.misses(figures) == misses
  expect limits.passes(Run { seed: 1, figures }) == (figures == at_limits)
  expect Targets {}.passes(Run { seed: 1, figures })
}

test "a figure that doesn't exist meets its target, but never locking always fails" {
  expect limits.misses(Figures { ..at_limits, disagreement: none, offset: none }) == Misses {}
  expect Targets { mute: 2s }.misses(Figures { ..at_limits, lock: none }) == Misses { lock: true }
}

test "a tally has the worst of any one run, and not the total" {
  first = Figures { ..at_limits, lock: 500ms, disagreement: none, offset: 1ms }
  second = Figures { ..at_limits, mute: 3s, lost_locks: 1 }
  third = Figures { ..at_limits, offset: none, missing: 7ms }
  expect limits.tally(numbered([first, second, third, first]))
    == Tally { passed: 2, first_failed: 41, worst: Figures { ..at_limits, mute: 3s, missing: 7ms } }
}

test "the worst figures miss just the targets that some run missed" (
  targets: Targets,
  runs: List<Figures>,
) {
  missed = runs.map(figures => targets.misses(figures))
  tally = targets.tally(numbered(runs))
  expect targets.misses(tally.worst) == Misses {
    lock: missed.any(run => run.lock),
    mute: missed.any(run => run.mute),
    disagreement: missed.any(run => run.disagreement),
    offset: missed.any(run => run.offset),
    lost_locks: missed.any(run => run.lost_locks),
    missing: missed.any(run => run.missing),
  }

  expect (tally.first_failed is none) == (tally.passed == runs.size)
}
