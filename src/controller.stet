// Turns a speaker's error estimate into a correction of its playback rate. It's a proportional and
// integral controller, held to the limits on audible changes of speed.
import json { Json }
import ./units { PositivePpm }

pub type Gain = F64 where 0.0 <= it <= 1_000_000.0, "must be from 0 to 1000000"

// An error of 1 ms asks for kp * 1000 ppm at once, and for ki * 1000 ppm more each second.
pub data Gains { name: units.Name, kp: Gain, ki: Gain = 0.0 }

pub Gains is Json

pub data Limits { max_correction_ppm: PositivePpm, max_slew_ppm_per_s: PositivePpm }

pub Limits is Json

pub type Controller {
  pub readonly limits: Limits,
  pub readonly correction_ppm: F64 = 0.0,  // positive plays faster
  kp: Gain,
  ki: Gain,
  integral_ppm: F64 = 0.0,
}
  claim @correction_ppm.abs() <= @limits.max_correction_ppm
  claim @integral_ppm.abs() <= @limits.max_correction_ppm

pub fn Controller.new(gains: Gains, limits: Limits) -> Controller {
  Controller { limits, kp: gains.kp, ki: gains.ki }
}

// The change from one correction to the next is within the limit, give or take a rounding.
pub spec fn is_gradual(before: F64, after: F64, elapsed: Duration, limits: Limits) -> Bool {
  (after - before).abs() <= limits.max_slew_ppm_per_s * elapsed.float_seconds() + 1e-9
}

// `error` is how far ahead of the picture the speaker thinks it is, and `elapsed` is the time since
// the last step.
pub fn Controller.steer(edit self, error: Duration, elapsed: Duration) {
  require elapsed >= 0s

  claim is_gradual(old @correction_ppm, @correction_ppm, elapsed, @limits)
  claim @limits == old @limits

  most = @limits.max_correction_ppm
  behind_us = -F64(error.micros())
  proportional = @kp * behind_us
  grown = (@integral_ppm + @ki * behind_us * elapsed.float_seconds()).clamp(-most, most)

  slew = @limits.max_slew_ppm_per_s * elapsed.float_seconds()
  change = (proportional + grown - @correction_ppm).clamp(-slew, slew)
  @correction_ppm = (@correction_ppm + change).clamp(-most, most)

  // While a limit holds the correction back, the integral only grows as far as the correction got.
  // Otherwise it would wind up, and overshoot once the error is gone.
  reached = @correction_ppm - proportional
  @integral_ppm = reached.clamp(min(@integral_ppm, grown), max(@integral_ppm, grown))
}
