// What a product asks of its gains. Each target is the most that's allowed in any one run.
import json { Json }
import time

pub type MostSeconds = time.Seconds where it >= 0s, "can't be negative"
pub type MostMilliseconds = time.Milliseconds where it >= 0s, "can't be negative"
pub type MostTimes = Int where it >= 0, "can't be negative"

pub data Targets {
  lock: MostSeconds? = none,
  mute: MostSeconds? = none,
  disagreement: MostMilliseconds? = none,
  offset: MostMilliseconds? = none,
  lost_locks: MostTimes? = none,
  missing: MostMilliseconds? = none,
}

pub Targets is Json {
  lock as "lock_s"
  mute as "mute_s"
  disagreement as "disagreement_ms"
  offset as "offset_ms"
  missing as "missing_ms"
}
