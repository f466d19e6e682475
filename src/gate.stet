// Decides when a speaker may be heard, from its own error estimate and its own clock.
import json { Json }
import ./units { PositiveMilliseconds, Seconds }

pub data LockRule {
  tolerance: PositiveMilliseconds,  // the error has to stay within this
  hold: Seconds,                    // for this long, before the speaker is unmuted
  resync: PositiveMilliseconds,     // an error beyond this mutes it again, and makes it jump
} where tolerance <= resync, "tolerance_ms can't be above resync_ms"

pub LockRule is Json {
  tolerance as "tolerance_ms"
  hold as "hold_s"
  resync as "resync_ms"
}

// A speaker's estimate of how far ahead of the picture it is. The error is none if it can't tell.
pub data Estimate { at: Duration, error: Duration? }

pub fn Estimate.is_within(self, limit: Duration) -> Bool {
  claim result == (@error is some(error) and -limit <= error <= limit)

  @error is some(ahead) and ahead.abs() <= limit
}

// The estimates have all been within tolerance, from the one at `first` to the latest.
spec fn is_steady_from(history: [Estimate], first: Int, rule: LockRule) -> Bool {
  every i in 0..history.size {
    if i >= first { history[i].is_within(rule.tolerance) }
  }
}

spec fn is_in_order(history: [Estimate]) -> Bool {
  every i in 0..history.size {
    every j in 0..i { history[j].at <= history[i].at }
  }
}

// The latest estimates make an unbroken run within tolerance, which has lasted the required time.
pub spec fn has_earned_lock(history: [Estimate], rule: LockRule) -> Bool {
  any first in 0..history.size {
    is_steady_from(history, first, rule)
      and history[history.size - 1].at - history[first].at >= rule.hold
  }
}

spec data Position { index: Int }

pub type Gate {
  pub readonly rule: LockRule,
  pub readonly is_muted: Bool = true,
  pub readonly history: ProofOnly<List<Estimate>> = proof_only([]),
  steady_since: Duration? = none,
  steady_from: ProofOnly<Position> = proof_only(Position { index: 0 }),
}
  claim 0 <= @steady_from.index <= @history.size
    and is_steady_from(@history, @steady_from.index, @rule)
  claim @steady_from.index == 0 or not @history[@steady_from.index - 1].is_within(@rule.tolerance)
  claim @steady_since == @history.get(@steady_from.index)?.at

pub fn Gate.new(rule: LockRule) -> Gate {
  claim result.is_muted and result.history.size == 0

  Gate { rule }
}

pub fn Gate.observe(edit self, estimate: Estimate) {
  claim @history == old @history + [estimate] and @rule == old @rule
  claim if old @is_muted and not @is_muted { has_earned_lock(@history, @rule) }
  claim if has_earned_lock(@history, @rule) and is_in_order(@history) { not @is_muted }

  // Nobody hears a speaker that can't tell where it is, or knows that it's far out.
  claim if not estimate.is_within(@rule.resync) { @is_muted }
  claim if not old @is_muted and estimate.is_within(@rule.resync) { not @is_muted }

  @history = proof_only(@history + [estimate])
  if not estimate.is_within(@rule.tolerance) {
    @steady_since = none
    @steady_from = proof_only(Position { index: @history.size })
    if not estimate.is_within(@rule.resync) { @is_muted = true }
    return
  }

  since = @steady_since else estimate.at
  @steady_since = since
  if estimate.at - since >= @rule.hold { @is_muted = false }
}
