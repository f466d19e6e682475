import ./filter { Exchange }

// A message that shows when it arrives.
fn stamped(arrival: Duration) -> Message {
  :timing(Exchange { asked: 0s, answered: 0s, received: arrival })
}

test "messages are handed over in the order of their arrival" (arrivals_ms: List<u8>, now_ms: u8) {
  var transit = Transit()
  arrivals = arrivals_ms.map(ms => Int(ms) * 1ms)
  for arrival in arrivals { transit.add(InFlight { arrival, message: stamped(arrival) }) }

  now = Int(now_ms) * 1ms
  in_order = arrivals.sorted()
  expect transit.take_arrived(now) == in_order.filter(at => at <= now).map(stamped)
  expect transit.take_arrived(now) == []
  expect transit.take_arrived(1s) == in_order.filter(at => at > now).map(stamped)
}

type Soon = Int where 0 <= it <= 3

test "a copy is handed over before an original that arrives with it, but no earlier one" (
  flights: List<(Soon, Bool)>,
) {
  var transit = Transit(), expected = List<Duration>()
  for (at, is_copy) in flights {
    // Each is stamped with its place in the order.
    place = at * 1s + if is_copy { 0s } else { 1us }
    transit.add(InFlight { arrival: at * 1s, message: stamped(place), is_copy })
    expected.push(place)
  }

  expect transit.take_arrived(3s) == expected.sorted().map(stamped)
}
