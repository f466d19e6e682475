import ./filter { Exchange }

// A message that shows when it arrives.
fn stamped(arrival: Duration) -> Message {
  :timing(Exchange { asked: 0s, answered: 0s, received: arrival })
}

test "messages are handed over in the order of their arrival" (arrivals_ms: List<u8>, now_ms: u8) {
  var transit = Transit()
  arrivals = arrivals_ms.map(ms => Int(ms) * 1ms)
  for arrival in arrivals { transit.add(InFlight { arrival, message: stamped(arrival) }) }

  now = Int(now_ms) * 1ms
  in_order = arrivals.sorted()
  expect transit.take_arrived(now) == in_order.filter(at => at <= now).map(stamped)
  expect transit.take_arrived(now) == []
  expect transit.take_arrived(1s) == in_order.filter(at => at > now).map(stamped)
}
