// Steps a room through true time. Only this module knows the truth, which it uses to carry messages
// and to measure each speaker. It tells a speaker nothing but its own clock and its messages.
part fairness

import random
import ./buffer { Buffer }
import ./clock { Crystal, Drift }
import ./controller { Gains }
import ./filter { Exchange }
import ./network { Link }
import ./room { Room, SpeakerPlan }
import ./schedule { Schedule }
import ./speaker { Glitches, Settings, Speaker }
import ./stream { Message, Packet }
import ./television { Television }
import ./transit { InFlight, Transit }

// All that a speaker is told in one step: what its own clock shows, and what has arrived.
pub data Input { now: Duration, inbox: List<Message> }

// One speaker at the end of a step.
pub data Reading {
  is_muted: Bool,
  is_sounding: Bool,    // it's unmuted, and has audio to play
  offset: Duration?,    // how far it truly is ahead of the picture, or none if it's stopped
  estimate: Duration?,  // what it believes that offset to be
  correction_ppm: F64,
  buffered: Duration,
  glitches: Glitches,
  input: Input,
}

// The speakers are in the room's order, and each is none until it joins.
pub data Frame { time: Duration, is_paused: Bool, speakers: List<Reading?> }

// A speaker, with the parts of the world that it can't see.
type Station { speaker: Speaker, crystal: Crystal, link: Link, transit: Transit }

// Each clock starts at a reading of its own, so that no two agree by accident.
fn switch_on(drift: Drift, at: Duration, edit rng: random.Rng) -> Crystal {
  Crystal { drift, switched_on: at, first_reading: rng.below(1h.micros()) * 1us }
}

fn Station.new(room: Room, plan: SpeakerPlan, gains: Gains, edit rng: random.Rng) -> Station {
  // The rules that a speaker is proved to keep are the room's.
  claim result.speaker.gate.rule == room.lock and result.speaker.controller.limits == room.limits
  claim result.speaker.stream == room.stream and result.speaker.gate.is_muted

  // Its buffer, clock and link are the ones that the room describes.
  claim result.speaker.buffer.capacity == room.stream.whole_samples(plan.buffer)
  claim identical(result.crystal.drift, plan.clock) and result.crystal.switched_on == plan.joins_at
  claim identical(result.link.conditions, plan.network)

  crystal = switch_on(plan.clock, plan.joins_at, edit rng)
  settings = Settings {
    stream: room.stream,
    buffer: plan.buffer,
    timing: room.timing,
    lock: room.lock,
    limits: room.limits,
    gains,
  }

  Station {
    speaker: Speaker(settings, crystal.first_reading),
    crystal,
    link: Link(plan.network, rng.next()),
    transit: Transit(),
  }
}

fn Station.step(
  edit self,
  time: Duration,
  packet: Packet,
  repeated: Packet?,
  television: Crystal,
) -> (Input, Glitches) {
  // The speaker is told that input and nothing else, and counts every sample in it.
  claim before Speaker.step(_, now, inbox) {
    last Station.carry(_, time, packet, repeated, television) returned input
      and now == input.now
      and inbox == input.inbox
  }

  claim Station.carry.calls.size == 1 and Speaker.step.calls.size == 1
  claim last Station.carry returned input and input == result.0
  claim @speaker.buffer.delivered
    == old @speaker.buffer.delivered + result.0.inbox.sum(message => speaker.samples_in(message))
  claim identical(@crystal, old @crystal) and identical(@link.conditions, old @link.conditions)

  input = @carry(time, packet, repeated, television)
  glitches = @speaker.step(input.now, input.inbox)
  (input, glitches)
}

// Sends this step's messages, and collects those that have arrived. `repeated` is the copy of an
// earlier packet, if one is due.
fn Station.carry(
  edit self,
  time: Duration,
  packet: Packet,
  repeated: Packet?,
  television: Crystal,
) -> Input {
  // Only what the link let through is on its way, and it's due just when the link said.
  claim before Transit.add(_, flight) {
    match flight.message {
      :audio(sent) if flight.is_copy => sent == repeated
        and last Link.send(_, :audio_copy, time) returned some(arrival)
        and flight.arrival == arrival
      :audio(sent) => sent == packet
        and last Link.send(_, :audio, time) returned some(arrival)
        and flight.arrival == arrival
      :timing(exchange) => last Link.send(_, :timing_request, time) returned some(answered)
        and last Link.send(_, :timing_reply, answered) returned some(arrival)
        and flight.arrival == arrival
        and exchange.asked == (old @crystal).reading(time)
        and exchange.answered == television.reading(answered)
        and exchange.received == (old @crystal).reading(arrival)
    }
  }

  // All of that is on its way, once.
  claim Link.send(_, :audio, time) called
  claim (Link.send(_, :audio_copy, time) called) == (repeated is not none)
  claim Transit.add.calls.size
    == Int(Link.send(_, :audio, _) returned some(_))
      + Int(Link.send(_, :audio_copy, _) returned some(_))
      + Int(Link.send(_, :timing_reply, _) returned some(_))

  // The speaker gets its own clock's reading, and what has arrived by this true time.
  claim result.now == @crystal.reading(time)
  claim before Transit.add(_, _) { not Transit.take_arrived called }
  claim Transit.take_arrived.calls.size == 1
    and last Transit.take_arrived(_, time) returned inbox
    and inbox == result.inbox

  if @link.send(:audio, time) is some(arrival) {
    @transit.add(InFlight { arrival, message: :audio(packet) })
  }

  if repeated is some(earlier) and @link.send(:audio_copy, time) is some(arrival) {
    @transit.add(InFlight { arrival, message: :audio(earlier), is_copy: true })
  }

  now = @crystal.reading(time)
  if @speaker.asks_for_time(now) and @exchange(time, television) is some(reply) {
    @transit.add(reply)
  }

  Input { now, inbox: @transit.take_arrived(time) }
}

// The television answers at once, and each end stamps a message just as it arrives.
fn Station.exchange(edit self, time: Duration, television: Crystal) -> InFlight? {
  answered = try @link.send(:timing_request, time)
  arrival = try @link.send(:timing_reply, answered)
  exchange = Exchange {
    asked: @crystal.reading(time),
    answered: television.reading(answered),
    received: @crystal.reading(arrival),
  }

  InFlight { arrival, message: :timing(exchange) }
}

fn Station.reading(
  self,
  room: Room,
  picture: Duration,
  take input: Input,
  glitches: Glitches,
) -> Reading {
  Reading {
    is_muted: @speaker.gate.is_muted,
    is_sounding: @speaker.is_sounding(),
    offset: if @speaker.is_playing { @speaker.position() - picture } else { none },
    estimate: @speaker.estimate.error,
    correction_ppm: @speaker.controller.correction_ppm,
    buffered: room.stream.length(F64(@speaker.buffer.buffered)),
    glitches,
    input,
  }
}

// Passes each step to `observe`, and returns each speaker's buffer as it is at the end.
pub fn run<E>(room: Room, gains: Gains, observe: fn(Frame) fails E) -> List<Buffer> {
  // There's no way round the claims on a station's step.
  claim never uses Speaker.step except [Station.step, observe]
  claim never uses Station.carry except [Station.step, observe]
  claim never uses Transit.add except [Station.carry, observe]
  claim never uses Transit.take_arrived except [Station.carry, observe]

  // Nothing that's drawn depends on the gains, so that all of them meet the same luck.
  var rng = random.new(room.seed)
  crystal = switch_on(room.television.clock, 0s, edit rng)
  var stations = room.speakers.map(plan => Station.new(room, plan, gains, edit rng))
  var television = Television(room.stream, crystal.first_reading)

  // The copies come from a twin of the television, which takes the same steps later on. So they're
  // exact, and no packet has to be kept, however long its copy waits.
  var repeater = copy television
  repeat_lag = room.stream.repeat_after.map(wait => wait.round_up(room.step))

  pauses = Schedule(room.television.pauses)
  var time = 0s
  while time < room.duration {
    is_paused = pauses.has(time)
    now = crystal.reading(time)
    packet = television.step(now, not is_paused)
    picture = television.timeline.position_at(now)
    repeated = if repeat_lag is some(lag) and time >= lag {
      repeater.step(crystal.reading(time - lag), not pauses.has(time - lag))
    } else {
      none
    }

    var speakers = List<Reading?>()
    speakers.reserve(stations.size)
    for edit station in stations {
      if time < station.crystal.switched_on {
        speakers.push(none)
      } else {
        (input, glitches) = station.step(time, packet, repeated, crystal)
        speakers.push(station.reading(room, picture, input, glitches))
      }
    }

    observe(Frame { time, is_paused, speakers })
    time += room.step
  }

  stations.map(station => station.speaker.buffer)
}
