// A speaker's timing filter, which works out the television's clock from timestamps alone. It's a
// Kalman filter on the offset between the two clocks, and on the rate at which that changes.
import json { Json }
import ./units { PositiveMilliseconds, PositivePpm, PositiveSeconds }

pub data Timing {
  interval: PositiveMilliseconds = 250ms,  // between requests for the time
  holdover: PositiveSeconds = 10s,         // how long the filter is trusted with no reply
  noise: PositiveMilliseconds = 50us,      // the error that it assumes of the quickest exchange
  wander_ppm: PositivePpm = 0.5,           // how far it assumes that drift wanders in a second
}

pub Timing is Json {
  interval as "interval_ms"
  holdover as "holdover_s"
  noise as "noise_ms"
}

// `asked` and `received` are on the speaker's clock, and `answered` is on the television's.
pub data Exchange { asked: Duration, answered: Duration, received: Duration }
  where asked <= received

// One exchange always agrees with itself, so it takes a few to say anything about an error.
const exchanges_to_trust = 4

// How far apart two crystals are assumed to be, before anything is known.
const first_skew_deviation = 200e-6

// In seconds. `offset` is the television's clock less the speaker's, when the speaker's showed
// `at`.
type Belief {
  at: Duration,
  offset: F64,
  skew: F64 = 0.0,
  offset_variance: F64,
  covariance: F64 = 0.0,
  skew_variance: F64 = first_skew_deviation * first_skew_deviation,
}

fn Belief.offset_at(self, now: Duration) -> F64 { @offset + @skew * (now - @at).float_seconds() }

fn Belief.predict(edit self, now: Duration, wander: F64) {
  dt = (now - @at).float_seconds()
  added = wander * wander * dt
  @offset = @offset_at(now)
  @at = now
  @offset_variance += dt * (2.0 * @covariance + dt * (@skew_variance + added / 3.0))
  @covariance += dt * (@skew_variance + added / 2.0)
  @skew_variance += added
}

fn Belief.correct(edit self, measured: F64, variance: F64) {
  total = @offset_variance + variance
  surprise = measured - @offset
  @offset += @offset_variance / total * surprise
  @skew += @covariance / total * surprise
  @skew_variance -= @covariance * @covariance / total
  @covariance *= variance / total
  @offset_variance *= variance / total
}

pub type Filter {
  timing: Timing,
  belief: Belief? = none,
  exchanges: Size = 0,
  quickest_trip: F64 = F64.infinity(),
  last_heard: Duration = 0s,
}

pub fn Filter.new(timing: Timing) -> Filter { Filter { timing } }

pub fn Filter.add(edit self, exchange: Exchange) {
  trip = exchange.received - exchange.asked
  midpoint = exchange.asked + trip / 2
  if @belief is some(newer) and midpoint < newer.at { return }

  @exchanges += 1
  @last_heard = exchange.received
  @quickest_trip = min(@quickest_trip, trip.float_seconds())

  // Time spent in queues may all have been on one leg, so a slow exchange counts for less. The
  // quickest so far may have queued too, which gets less likely as more are seen.
  fixed_delay = @quickest_trip * (1.0 - 1.0 / F64(@exchanges))
  deviation = @timing.noise.float_seconds() + (trip.float_seconds() - fixed_delay) / 2.0
  variance = deviation * deviation
  measured = (exchange.answered - midpoint).float_seconds()

  if edit @belief is some(belief) {
    belief.predict(midpoint, @timing.wander_ppm / 1e6)
    belief.correct(measured, variance)
  } else {
    @belief = Belief { at: midpoint, offset: measured, offset_variance: variance }
  }
}

// It doesn't if it has heard too little, or nothing for too long.
pub fn Filter.knows_time(self, now: Duration) -> Bool {
  @exchanges >= exchanges_to_trust and now - @last_heard <= @timing.holdover
}

// What the television's clock shows when the speaker's shows `now`, if the filter knows.
pub fn Filter.television_time(self, now: Duration) -> Duration? {
  belief = try @belief
  if not @knows_time(now) { return none }
  now + units.duration(belief.offset_at(now))
}
