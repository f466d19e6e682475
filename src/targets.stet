// What a product asks of its gains. Each target is the most that's allowed in any one run.
import json { Json }
import time
import ./score { Figures, Run }

pub type MostSeconds = time.Seconds where it >= 0s, "can't be negative"
pub type MostMilliseconds = time.Milliseconds where it >= 0s, "can't be negative"
pub type MostTimes = Int where it >= 0, "can't be negative"

pub data Targets {
  lock: MostSeconds? = none,
  mute: MostSeconds? = none,
  disagreement: MostMilliseconds? = none,
  offset: MostMilliseconds? = none,
  lost_locks: MostTimes? = none,
  missing: MostMilliseconds? = none,
}

pub Targets is Json {
  lock as "lock_s"
  mute as "mute_s"
  disagreement as "disagreement_ms"
  offset as "offset_ms"
  missing as "missing_ms"
}

// Which figures are over their targets. Never locking is a miss even with no target.
pub data Misses {
  lock: Bool = false,
  mute: Bool = false,
  disagreement: Bool = false,
  offset: Bool = false,
  lost_locks: Bool = false,
  missing: Bool = false,
}

pub fn Targets.misses(self, figures: Figures) -> Misses {
  Misses {
    lock: figures.lock is none or is_over(figures.lock, @lock),
    mute: is_over(figures.mute, @mute),
    disagreement: is_over(figures.disagreement, @disagreement),
    offset: is_over(figures.offset, @offset),
    lost_locks: @lost_locks is some(most) and figures.lost_locks > most,
    missing: is_over(figures.missing, @missing),
  }
}

fn is_over(figure: Duration?, target: Duration?) -> Bool {
  figure is some(time) and target is some(most) and time > most
}

pub spec fn Targets.are_met_by(self, figures: Figures) -> Bool {
  figures.lock is some(lock)
    and (if @lock is some(most) { lock <= most })
    and (if @mute is some(most) { figures.mute <= most })
    and (if @disagreement is some(most) and figures.disagreement is some(gap) { gap <= most })
    and (if @offset is some(most) and figures.offset is some(offset) { offset <= most })
    and (if @lost_locks is some(most) { figures.lost_locks <= most })
    and (if @missing is some(most) { figures.missing <= most })
}

pub fn Targets.passes(self, run: Run) -> Bool {
  claim result == @are_met_by(run.figures)

  @misses(run.figures) == Misses {}
}

// How some runs did against the targets.
pub data Tally {
  passed: Size,
  first_failed: u64?,  // its seed
  worst: Figures,      // each figure's, in any one run
}

pub fn Targets.tally(self, runs: [Run]) -> Tally {
  claim (result.first_failed is none) == runs.all(run => @passes(run))

  var worst = Figures {}
  for run in runs { worst = worse_of(worst, run.figures) }

  Tally {
    passed: runs.count(run => @passes(run)),
    first_failed: runs.first_where(run => not @passes(run))?.seed,
    worst,
  }
}

fn worse_of(a: Figures, b: Figures) -> Figures {
  Figures {
    lock: if a.lock is none or b.lock is none { none } else { longer(a.lock, b.lock) },
    mute: max(a.mute, b.mute),
    disagreement: longer(a.disagreement, b.disagreement),
    offset: longer(a.offset, b.offset),
    lost_locks: max(a.lost_locks, b.lost_locks),
    missing: max(a.missing, b.missing),
  }
}

fn longer(a: Duration?, b: Duration?) -> Duration? {
  first = a else return b
  max(first, b else first)
}
