// The wireless link between the television and one speaker, which delays and loses messages.
import json { Json }
import random
import ./schedule { Period, Schedule }
import ./units { Milliseconds, Seconds }

pub type Percent = F64 where 0.0 <= it <= 100.0, "must be from 0 to 100"

pub data Conditions {
  delay: Milliseconds = 2ms,           // the least that a message takes to reach the speaker
  return_delay: Milliseconds? = none,  // the same on the way back, or none if they're equal
  jitter: Milliseconds = 0ms,          // the mean of an exponential delay that's added to either
  timing_loss_percent: Percent = 0.0,
  audio_loss_percent: Percent = 0.0,
  outages: List<Period> = [],
}

pub Conditions is Json {
  delay as "delay_ms"
  return_delay as "return_delay_ms"
  jitter as "jitter_ms"
}

// A kind's position chooses its luck, so a new one goes last.
pub type Traffic = audio | timing_request | timing_reply | audio_copy

// Each kind of traffic has its own generator, so changing one leaves the luck of the others alone.
pub type Link { pub readonly conditions: Conditions, outages: Schedule, luck: List<random.Rng> }
  claim every time: Duration {
    @outages.has(time) == @conditions.outages.any(outage => outage.has(time))
  }

pub fn Link.new(take conditions: Conditions, seed: u64) -> Link {
  outages = Schedule(conditions.outages)
  Link { conditions, outages, luck: Traffic.all.map(traffic => random.stream(seed, Int(traffic))) }
}

// Returns the true time at which a message arrives, or none if it's lost.
pub fn Link.send(edit self, traffic: Traffic, sent: Duration) -> Duration? {
  claim identical(@conditions, old @conditions)

  // Nothing gets through an outage.
  claim if result is some(arrival) {
    every outage in @conditions.outages { not outage.has(sent) and not outage.has(arrival) }
  }

  // Nothing is lost without a cause.
  claim if @conditions.outages.is_empty()
      and @conditions.audio_loss_percent == 0.0
      and @conditions.timing_loss_percent == 0.0 {
    result is not none
  }

  (delay, loss_percent) = match traffic {
    :audio | :audio_copy => (@conditions.delay, @conditions.audio_loss_percent)
    :timing_reply => (@conditions.delay, @conditions.timing_loss_percent)
    :timing_request => {
      (@conditions.return_delay else @conditions.delay, @conditions.timing_loss_percent)
    }
  }

  edit luck = @luck[Int(traffic)]
  is_lost = luck.float() * 100.0 < loss_percent
  jitter = -@conditions.jitter.float_seconds() * (1.0 - luck.float()).ln()
  arrival = sent + delay + units.duration(jitter)

  if is_lost or @outages.has(sent) or @outages.has(arrival) { return none }
  arrival
}

// A proof that the program never calls. It sends any messages over a link, and all but the copies
// over its twin.
pub fn copies_leave_luck_alone(link: Link, messages: [(Traffic, Duration)]) -> ProofOnly<Bool> {
  // Each of the others is lost on both, or arrives at the same time on both.
  claim result

  var repeating = copy link, plain = copy link
  for (traffic, sent) in messages {
    invariant every at, luck in plain.luck {
      at == Int(Traffic.audio_copy) or identical(repeating.luck[at], luck)
    }

    arrival = repeating.send(traffic, sent)
    if traffic != :audio_copy and arrival != plain.send(traffic, sent) { return proof_only(false) }
  }

  proof_only(true)
}

test "a quiet link takes its delay, which may differ on the way back" {
  var link = Link(Conditions { delay: 3ms, return_delay: 5ms }, 1)
  expect link.send(:audio, 1s) == 1003ms
  expect link.send(:audio_copy, 1s) == 1003ms
  expect link.send(:timing_reply, 1s) == 1003ms
  expect link.send(:timing_request, 1s) == 1005ms
}

test "jitter never brings a message sooner than the least delay" (
  conditions: Conditions,
  seed: u64,
  sent: Seconds,
) {
  var link = Link(conditions, seed)
  back = conditions.return_delay else conditions.delay
  for (traffic, least) in [
    (Traffic.audio, conditions.delay),
    (Traffic.audio_copy, conditions.delay),
    (Traffic.timing_reply, conditions.delay),
    (Traffic.timing_request, back),
  ] {
    if link.send(traffic, sent) is some(arrival) { expect arrival >= sent + least }
  }
}

test "an outage loses what's sent in it, and what would arrive in it" {
  var link = Link(Conditions { outages: [Period { start: 1s, length: 1s }] }, 1)
  traffic = each(Traffic.audio, Traffic.audio_copy)
  arrivals = [997ms, 998ms, 1999ms, 2s].map(sent => link.send(traffic, sent))
  expect arrivals == [999ms, none, none, 2002ms]
}

test "loss and jitter average what was asked for" {
  conditions = Conditions { jitter: 4ms, audio_loss_percent: 25.0, timing_loss_percent: 100.0 }
  traffic = each(Traffic.audio, Traffic.audio_copy)
  var link = Link(conditions, 7), count = 0, total = 0s
  for _ in 0..10_000 {
    expect link.send(:timing_request, 0s) is none and link.send(:timing_reply, 0s) is none
    arrival = link.send(traffic, 0s) else continue
    expect arrival >= 2ms
    count += 1
    total += arrival
  }

  expect 7350 <= count <= 7650
  expect (total / count - 6ms).abs() < 150us
}

test "each kind of traffic has luck of its own, which the others don't use up" {
  conditions = Conditions { jitter: 1s }
  var busy = Link(conditions, 7), alone = Traffic.all.map(_ => Link(conditions, 7))
  for _ in 0..20 {
    arrivals = Traffic.all.map(traffic => busy.send(traffic, 0s))
    expect arrivals == Traffic.all.map(traffic => alone[Int(traffic)].send(traffic, 0s))
    expect Set.of(arrivals).size == 4
  }
}

test "every kind of traffic has jitter, with an exponential's long tail" {
  traffic = each(Traffic.all)
  var link = Link(Conditions { delay: 0s, jitter: 1s }, 7)
  delays = List.filled_by(10_000, _ => link.send(traffic, 0s) else panic("it was lost"))

  // A share of 1/e is above the mean, and 1/e^3 is above three times that.
  expect 3500 <= delays.count(delay => delay > 1s) <= 3850
  expect 420 <= delays.count(delay => delay > 3s) <= 580
}
