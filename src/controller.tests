const loose = Limits { max_correction_ppm: 100_000.0, max_slew_ppm_per_s: 100_000.0 }
const tight = Limits { max_correction_ppm: 250.0, max_slew_ppm_per_s: 100.0 }

// The correction after each second's error.
fn corrections(kp: Gain, ki: Gain, limits: Limits, errors: [Duration]) -> List<F64> {
  var controller = Controller(Gains { name: "test", kp, ki }, limits)
  errors.map(error => {
    controller.steer(error, 1s)
    controller.correction_ppm
  })
}

test "a speaker that's ahead slows down, and one that's behind speeds up" {
  expect corrections(0.5, 0.0, loose, [1ms, -2ms, 0s]) == [-500.0, 1000.0, 0.0]
}

test "the integral keeps the correction once the error is gone" {
  expect corrections(0.5, 0.25, loose, [-1ms, -1ms, 0s]) == [750.0, 1000.0, 500.0]
}

test "the correction ramps to its limit, and doesn't wind up there" {
  expect corrections(1.0, 1.0, tight, [-1s, -1s, -1s, -1s, 0s, 0s, 0s])
    == [100.0, 200.0, 250.0, 250.0, 150.0, 50.0, 0.0]
}

test "the integral alone can take the correction right to its limit" {
  expect corrections(0.0, 1.0, tight, [1s, 1s, 1s, 1s, 0s, -10us])
    == [-100.0, -200.0, -250.0, -250.0, -250.0, -240.0]
}
