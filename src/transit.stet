// The messages that are on their way to one speaker.
import ./stream { Message }

pub data InFlight { arrival: Duration, message: Message, is_copy: Bool = false }

fn arrives_first(a: InFlight, b: InFlight) -> Bool {
  a.arrival < b.arrival or (a.arrival == b.arrival and a.is_copy and not b.is_copy)
}

pub type Transit { queue: Heap<InFlight> }
  claim is_heap(@queue.items(), arrives_first)

// In no order.
pub spec fn Transit.on_the_way(self) -> [InFlight] { @queue.items() }

pub fn Transit.new() -> Transit {
  claim result.on_the_way().size == 0

  Transit { queue: Heap() }
}

pub fn Transit.add(edit self, flight: InFlight) {
  claim is_permutation(@on_the_way(), (old self).on_the_way() + [flight])

  @queue.push(flight, arrives_first)
}

// Returns the messages in the order of their arrival. Of those that arrive together, copies are
// first.
pub fn Transit.take_arrived(edit self, time: Duration) -> List<Message> {
  // Each message is handed over once, as soon as it has arrived, and no sooner.
  spec before = (old self).on_the_way()
  claim is_permutation(
    result,
    before.filter(flight => flight.arrival <= time).map(flight => flight.message),
  )
  claim is_permutation(@on_the_way(), before.filter(flight => flight.arrival > time))

  var inbox = List<Message>()
  spec var taken: [InFlight] = []
  while @queue.peek() is some(next) and next.arrival <= time {
    invariant is_permutation(@queue.items() + taken, before)
    invariant inbox == taken.map(flight => flight.message)

    spec taken = taken + [next]
    inbox.push(next.message)
    @queue.pop(arrives_first)
  }

  prove (@queue.items() + taken).filter(flight => flight.arrival <= time) == taken
  proof permutation_map(
    taken,
    before.filter(flight => flight.arrival <= time),
    flight => flight.message,
  )
  inbox
}
