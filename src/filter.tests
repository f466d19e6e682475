// The television's clock is an hour ahead, and 100 ppm fast.
fn television(now: Duration) -> Duration { 1h + now + now / 10_000 }

fn exchange(asked: Duration, there: Duration, back: Duration) -> Exchange {
  Exchange { asked, answered: television(asked + there), received: asked + there + back }
}

// A filter that has had an exchange each second, up to 59 s.
fn settled(there: Duration, back: Duration) -> Filter {
  var filter = Filter(Timing {})
  for second in 0..60 { filter.add(exchange(second * 1s, there, back)) }
  filter
}

fn Filter.error(self, now: Duration) -> Duration {
  (@television_time(now) else panic("no estimate")) - television(now)
}

test "it says nothing until the fourth exchange" {
  var filter = Filter(Timing {})
  for second in 0..4 {
    expect filter.television_time(second * 1s) is none
    filter.add(exchange(second * 1s, 2ms, 2ms))
  }

  expect filter.television_time(4s) is not none
}

test "it learns the drift, and coasts on that until the holdover ends" {
  filter = settled(2ms, 2ms)
  expect filter.error(60s).abs() <= 2us
  expect filter.error(69_004ms).abs() <= 5us
  expect filter.television_time(69_004ms + 1us) is none
}

test "unequal delays mislead it by half their difference" {
  expect (settled(5ms, 2ms).error(60s) - 1500us).abs() <= 2us
}

test "a reply that was stuck in a queue hardly moves it" {
  var filter = settled(2ms, 2ms)
  filter.add(exchange(60s, 2ms, 80ms))
  expect filter.error(61s).abs() <= 5us
}

test "it gets over a first exchange that was far out" {
  var misled = Filter(Timing {}), lucky = Filter(Timing {})
  misled.add(exchange(0s, 2ms, 80ms))
  lucky.add(exchange(0s, 2ms, 2ms))
  for second in 1..10 {
    misled.add(exchange(second * 1s, 2ms, 2ms))
    lucky.add(exchange(second * 1s, 2ms, 2ms))
  }

  expect (misled.error(10s) - lucky.error(10s)).abs() <= 5us
}

test "an exchange from before the latest is ignored" {
  var filter = settled(2ms, 2ms)
  filter.add(exchange(10s, 2ms, 50s))
  expect filter == settled(2ms, 2ms)
}

// A 2 by 2 matrix, by rows.
type Matrix = [F64; 4]

fn times(a: Matrix, b: Matrix) -> Matrix {
  [
    a[0] * b[0] + a[1] * b[2],
    a[0] * b[1] + a[1] * b[3],
    a[2] * b[0] + a[3] * b[2],
    a[2] * b[1] + a[3] * b[3],
  ]
}

// The textbook Kalman filter for a clock whose rate takes a random walk, in seconds. It's given an
// offset every `dt`, and returns the one that it expects next.
fn textbook(offsets: [F64], dt: F64, noise: F64, wander: F64) -> F64 {
  r = noise * noise
  q = wander * wander
  var offset = offsets[0], skew = 0.0
  var p: Matrix = [r, 0.0, 0.0, 200e-6 * 200e-6]
  for measured in offsets[1..] {
    offset += skew * dt
    moved = times(times([1.0, dt, 0.0, 1.0], p), [1.0, 0.0, dt, 1.0])
    p = [
      moved[0] + q * dt * dt * dt / 3.0,
      moved[1] + q * dt * dt / 2.0,
      moved[2] + q * dt * dt / 2.0,
      moved[3] + q * dt,
    ]

    (offset_gain, skew_gain) = (p[0] / (p[0] + r), p[2] / (p[0] + r))
    surprise = measured - offset
    offset += offset_gain * surprise
    skew += skew_gain * surprise
    p = times([1.0 - offset_gain, 0.0, -skew_gain, 1.0], p)
  }

  offset + skew * dt
}

test "on exchanges that take no time, it's the textbook Kalman filter" (offsets_us: [i16; 12]) {
  (dt, noise, wander_ppm) = each((250ms, 50us, 0.5), (2s, 10us, 20.0), (1s, 2ms, 300.0))
  var filter = Filter(Timing { noise, wander_ppm })
  for at, offset in offsets_us {
    filter.add(Exchange {
      asked: at * dt,
      answered: at * dt + Int(offset) * 1us,
      received: at * dt,
    })
  }

  offsets = offsets_us.map(offset => F64(offset) / 1e6)
  expected = textbook(offsets, dt.float_seconds(), noise.float_seconds(), wander_ppm / 1e6)
  believed = filter.television_time(12 * dt) else panic("no estimate")
  expect (believed - 12 * dt - units.duration(expected)).abs() <= 1us
}
