// The television's clock is an hour ahead, and 100 ppm fast.
fn television(now: Duration) -> Duration { 1h + now + now / 10_000 }

fn exchange(asked: Duration, there: Duration, back: Duration) -> Exchange {
  Exchange { asked, answered: television(asked + there), received: asked + there + back }
}

// A filter that has had an exchange each second, up to 59 s.
fn settled(there: Duration, back: Duration) -> Filter {
  var filter = Filter(Timing {})
  for second in 0..60 { filter.add(exchange(second * 1s, there, back)) }
  filter
}

fn Filter.error(self, now: Duration) -> Duration {
  (@television_time(now) else panic("no estimate")) - television(now)
}

test "it says nothing until the fourth exchange" {
  var filter = Filter(Timing {})
  for second in 0..4 {
    expect filter.television_time(second * 1s) is none
    filter.add(exchange(second * 1s, 2ms, 2ms))
  }

  expect filter.television_time(4s) is not none
}

test "it learns the drift, and coasts on that until the holdover ends" {
  filter = settled(2ms, 2ms)
  expect filter.error(60s).abs() <= 2us
  expect filter.error(69_004ms).abs() <= 5us
  expect filter.television_time(69_004ms + 1us) is none
}

test "unequal delays mislead it by half their difference" {
  expect (settled(5ms, 2ms).error(60s) - 1500us).abs() <= 2us
}

test "a reply that was stuck in a queue hardly moves it" {
  var filter = settled(2ms, 2ms)
  filter.add(exchange(60s, 2ms, 80ms))
  expect filter.error(61s).abs() <= 5us
}

test "it gets over a first exchange that was far out" {
  var misled = Filter(Timing {}), lucky = Filter(Timing {})
  misled.add(exchange(0s, 2ms, 80ms))
  lucky.add(exchange(0s, 2ms, 2ms))
  for second in 1..10 {
    misled.add(exchange(second * 1s, 2ms, 2ms))
    lucky.add(exchange(second * 1s, 2ms, 2ms))
  }

  expect (misled.error(10s) - lucky.error(10s)).abs() <= 5us
}

test "an exchange from before the latest is ignored" {
  var filter = settled(2ms, 2ms)
  filter.add(exchange(10s, 2ms, 50s))
  expect filter == settled(2ms, 2ms)
}
