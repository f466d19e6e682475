// A device's crystal, which runs a little fast or slow, by an amount that changes as it warms up.
import json { Json }
import ./units { PositiveSeconds, Ppm }

pub data Drift {
  cold_ppm: Ppm = 0.0,
  warm_ppm: Ppm? = none,            // none if the drift never changes
  warm_up: PositiveSeconds = 300s,  // the time constant, in which 63% of the change happens
}

pub Drift is Json { warm_up as "warm_up_s" }

pub data Crystal { drift: Drift, switched_on: Duration, first_reading: Duration }

// What the device's clock shows at a true time. The drift is integrated exactly, so a reading
// doesn't depend on the size of the simulation's step.
pub fn Crystal.reading(self, true_time: Duration) -> Duration {
  require true_time >= @switched_on

  age = true_time - @switched_on
  warm_ppm = @drift.warm_ppm else @drift.cold_ppm
  warm_up = @drift.warm_up.float_seconds()
  cold_seconds = -warm_up * (-age.float_seconds() / warm_up).expm1()
  gained = warm_ppm * age.float_seconds() + (@drift.cold_ppm - warm_ppm) * cold_seconds
  @first_reading + age + units.duration(gained / 1e6)
}

test "a steady drift gains a microsecond a second for each ppm" {
  crystal = Crystal { drift: Drift { cold_ppm: -40.0 }, switched_on: 5s, first_reading: 1h }
  expect crystal.reading(5s) == 1h
  expect crystal.reading(105s) == 1h + 100s - 4ms
}

test "the drift moves from cold to warm, starting when the device is switched on" {
  drift = Drift { cold_ppm: 1000.0, warm_ppm: 2000.0, warm_up: 100s }
  crystal = Crystal { drift, switched_on: 50s, first_reading: 0s }
  (at, ppm) = each((50s, 1005), (150s, 1634), (5000s, 2000))
  expect (crystal.reading(at + 1s) - crystal.reading(at) - 1s - ppm * 1us).abs() <= 1us
}

test "no clock runs backward" (drift: Drift, at: units.Seconds, later_by: u8) {
  crystal = Crystal { drift, switched_on: 0s, first_reading: 0s }
  expect crystal.reading(at) <= crystal.reading(at + Int(later_by) * 1us)
}
