// The ranges of the values in a room's file. They lie far beyond any real device, and are there to
// keep clocks running forward and sample counts exact.
import time

const year = 8760h

pub type Seconds = time.Seconds where 0s <= it <= year, "must be from 0 to a year"
pub type Milliseconds = time.Milliseconds where 0s <= it <= year, "must be from 0 to a year"
pub type PositiveSeconds = time.Seconds where 0s < it <= year, "must be above 0, and at most a year"

pub type PositiveMilliseconds = time.Milliseconds
  where 0s < it <= year, "must be above 0, and at most a year"

pub type Ppm = F64 where -100_000.0 <= it <= 100_000.0, "must be from -100000 to 100000"
pub type PositivePpm = F64 where 0.0 < it <= 100_000.0, "must be above 0, and at most 100000"

pub type Name = Text where not it.is_blank(), "can't be blank"

// Rounds to the microsecond, which is as fine as any clock here counts.
pub fn duration(seconds: F64) -> Duration {
  Duration.from_float_seconds(seconds) else panic("the ranges above keep every time finite")
}

pub fn in_milliseconds(time: Duration) -> Text { (F64(time.micros()) / 1000.0).to_fixed(3) }
