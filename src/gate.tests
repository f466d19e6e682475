const rule = LockRule { tolerance: 1ms, hold: 2s, resync: 5ms }

// Takes an estimate for each second, and returns an m for each that left the speaker muted.
fn mutes(errors: [Duration?]) -> Text {
  var gate = Gate(rule), marks = ""
  for second, error in errors {
    gate.observe(Estimate { at: second * 1s, error })
    marks.add(if gate.is_muted { "m" } else { "-" })
  }

  marks
}

test "it's unmuted as soon as the error has been within tolerance for the required time" {
  expect mutes([none, 1ms, -1ms, 0s, 0s]) == "mmm--"
}

test "one bad or missing estimate starts the wait again" {
  expect mutes([0s, 0s, 1001us, 0s, 0s, 0s]) == "mmmmm-"
  expect mutes([0s, 0s, none, 0s, 0s, 0s]) == "mmmmm-"
}

test "once it's heard, only a large or missing estimate mutes it" {
  expect mutes([0s, 0s, 0s, 5ms, -5001us, 2ms, 0s, 0s, 0s, none]) == "mm--mmmm-m"
}
