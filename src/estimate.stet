// How a controller estimates corridor time, which is the time on the reference's clock.
//
// The reference stamps its reply at some point during the round trip. So corridor time was at most
// the stamp when the request left, and at least the stamp when the reply arrived. That's true
// however the delay is split between the two directions. Each bound then loosens as fast as two
// clocks can drift apart, and a controller keeps the tightest of each that it has seen.
import ./clock { Instant, MaxDrift, Offset, Time, can_follow, million, reads, relative_drift }

part proofs/estimate

must only panic explicitly

// One round trip. `stamp` is from the reference's clock, and the others are from the local one.
pub data Exchange { sent: Time, stamp: Time, received: Time } where sent <= received

// Corridor time is within `uncertainty` of the local clock's reading plus `offset`.
pub data Estimate { offset: Offset, uncertainty: Int }

type Nanoseconds = Int where -2_000_000_000_000_000_000 <= it <= 2_000_000_000_000_000_000

// Bounds on how far corridor time is ahead of the local clock. They're two lines that spread apart
// as the local clock runs, and each is stored as the value that it has at local time 0. So bounds
// from different times compare exactly, and no rounding builds up.
pub type Bounds { pub readonly max_drift: MaxDrift, low: Nanoseconds, high: Nanoseconds }

// Whether the true offset at this instant is within the bounds.
pub spec fn Bounds.hold_at(self, instant: Instant) -> Bool {
  offset = instant.reference - instant.local
  spread = relative_drift(@max_drift) * instant.local
  @low * million - spread <= offset * million <= @high * million + spread
}

// Whether the stated uncertainty covers the true error at an instant when the clock reads `now`.
pub spec fn Estimate.covers(self, now: Int, instant: Instant) -> Bool {
  error = (now + @offset) * million - instant.reference
  -@uncertainty * million <= error <= @uncertainty * million
}

// Whether an exchange's timestamps were read at these instants, in this order. Nothing is assumed
// about how long either direction took.
pub spec fn Exchange.took_place(
  self,
  sent: Instant,
  stamped: Instant,
  received: Instant,
  max_drift: Int,
) -> Bool {
  can_follow(sent, stamped, max_drift)
    and can_follow(stamped, received, max_drift)
    and reads(sent.local, @sent)
    and reads(stamped.reference, @stamp)
    and reads(received.local, @received)
}

pub fn Bounds.from_exchange(exchange: Exchange, max_drift: MaxDrift) -> Bounds {
  claim result.max_drift == max_drift

  // A reading is up to a millisecond behind its clock, so each bound gives that much away.
  drift = relative_drift(max_drift)
  Bounds {
    max_drift,
    low: (exchange.stamp - exchange.received - 1) * million + drift * exchange.received,
    high: (exchange.stamp - exchange.sent + 1) * million - drift * exchange.sent,
  }
}

// Returns the tighter of each bound.
pub fn Bounds.narrowed_by(self, exchange: Exchange) -> Bounds {
  claim result.max_drift == @max_drift

  fresh = Bounds.from_exchange(exchange, @max_drift)
  Bounds { ..self, low: max(@low, fresh.low), high: min(@high, fresh.high) }
}

// Whether no offset fits at `now`, which shows that some clock has drifted beyond the limit.
pub fn Bounds.are_contradictory(self, now: Time) -> Bool {
  @low - @high > 2 * relative_drift(@max_drift) * (now + 1)
}

// The middle of the bounds, in milliseconds. They spread evenly, so time alone doesn't move it.
pub fn Bounds.offset(self) -> Offset { (@low + @high).floor_div(2 * million) }

// The uncertainty in nanoseconds, as it would be at local time 0.
fn Bounds.base_uncertainty(self) -> Int {
  // The local clock may be up to a millisecond past its reading, and has drifted in that time too.
  @high - @offset() * million + million + relative_drift(@max_drift)
}

pub fn Bounds.estimate(self, now: Time) -> Estimate {
  uncertainty = @base_uncertainty() + relative_drift(@max_drift) * now
  Estimate { offset: @offset(), uncertainty: uncertainty.ceil_div(million) }
}

// Returns the first reading at which the uncertainty is over `limit`, or none if it never grows.
pub fn Bounds.first_time_over(self, limit: clock.SpanMs) -> Int? {
  claim (result is none) == (@max_drift == 0)
  claim if result is some(first) {
    every now: Time { (@estimate(now).uncertainty > limit) == (now >= first) }
  }

  drift = relative_drift(@max_drift)
  if drift == 0 { return none }
  (limit * million - @base_uncertainty()).floor_div(drift) + 1
}
