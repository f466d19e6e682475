// A proof that the comparison is fair. The program never calls this code.
part of simulation

// All that decides what a speaker is told, which leaves out its gains and what it has played.
spec fn Station.has_same_luck(self, other: Station) -> Bool {
  identical(@crystal, other.crystal)
    and identical(@link, other.link)
    and identical(@transit, other.transit)
    and @speaker.next_request == other.speaker.next_request
    and @speaker.request_interval == other.speaker.request_interval
}

// Runs one speaker with two sets of gains, through any steps of true time, packets and copies.
pub fn gains_meet_same_luck(
  room: Room,
  plan: SpeakerPlan,
  gains: Gains,
  rival: Gains,
  rng: random.Rng,
  television: Crystal,
  steps: [(Duration, Packet, Packet?)],
) -> ProofOnly<Bool> {
  // Both are told just the same at every step, and leave the same draws for the next speaker.
  claim result

  var our_rng = copy rng, their_rng = copy rng
  var ours = Station.new(room, plan, gains, edit our_rng)
  var theirs = Station.new(room, plan, rival, edit their_rng)
  for (time, packet, repeated) in steps {
    invariant ours.has_same_luck(theirs)

    if ours.step(time, packet, repeated, television).0
        != theirs.step(time, packet, repeated, television).0 {
      return proof_only(false)
    }
  }

  proof_only(identical(our_rng, their_rng))
}
