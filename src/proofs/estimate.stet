// Why the stated uncertainty covers the true error: bounds hold when an exchange makes them, go on
// holding as time passes and as they're narrowed, and give an estimate that covers all they allow.
part of estimate

pub proof fn bounds_hold_as_time_passes(bounds: Bounds, earlier: Instant, later: Instant) {
  require bounds.hold_at(earlier), can_follow(earlier, later, bounds.max_drift)

  claim bounds.hold_at(later)

  clock.clocks_stay_close(earlier, later, bounds.max_drift)
}

pub proof fn an_exchange_bounds_the_offset(
  exchange: Exchange,
  max_drift: MaxDrift,
  sent: Instant,
  stamped: Instant,
  received: Instant,
) {
  require exchange.took_place(sent, stamped, received, max_drift)

  claim Bounds.from_exchange(exchange, max_drift).hold_at(received)

  clock.clocks_stay_close(sent, stamped, max_drift)
  clock.clocks_stay_close(stamped, received, max_drift)
  mul_monotonic(exchange.sent * million, sent.local, relative_drift(max_drift))
}

pub proof fn narrowed_bounds_hold(
  bounds: Bounds,
  exchange: Exchange,
  sent: Instant,
  stamped: Instant,
  received: Instant,
) {
  require bounds.hold_at(received), exchange.took_place(sent, stamped, received, bounds.max_drift)

  claim bounds.narrowed_by(exchange).hold_at(received)

  an_exchange_bounds_the_offset(exchange, bounds.max_drift, sent, stamped, received)
}

pub proof fn the_estimate_covers_the_error(bounds: Bounds, now: Time, instant: Instant) {
  require bounds.hold_at(instant), reads(instant.local, now)

  claim bounds.estimate(now).covers(now, instant)
  claim not bounds.are_contradictory(now)
}

// Left alone, the uncertainty grows as fast as two clocks can move apart, give or take rounding.
pub proof fn uncertainty_grows(bounds: Bounds, earlier: Time, later: Time) {
  require earlier <= later

  spec growth = bounds.estimate(later).uncertainty - bounds.estimate(earlier).uncertainty
  claim growth >= 2 * bounds.max_drift * (later - earlier) / million
  claim growth <= relative_drift(bounds.max_drift) * (later - earlier) / million + 1
}

// Once bounds have taken in an exchange, a later copy of its reply changes nothing, whatever other
// exchanges they've taken in since.
pub proof fn a_repeated_reply_adds_nothing(
  bounds: Bounds,
  first: Exchange,
  repeat: Exchange,
  other: Exchange,
) {
  require repeat.sent == first.sent, repeat.stamp == first.stamp, repeat.received >= first.received

  spec begun = Bounds.from_exchange(first, bounds.max_drift)
  claim begun.narrowed_by(repeat) == begun
  claim bounds.narrowed_by(first).narrowed_by(repeat) == bounds.narrowed_by(first)
  claim if bounds.narrowed_by(repeat) == bounds {
    bounds.narrowed_by(other).narrowed_by(repeat) == bounds.narrowed_by(other)
  }
}

// The uncertainty isn't just safely large: after an exchange it's about half the round trip.
pub proof fn an_exchange_is_worth_having(bounds: Bounds, exchange: Exchange) {
  spec trip = exchange.received - exchange.sent
  spec expected = (trip + 3 * bounds.max_drift * trip / million) / 2 + 5
  spec alone = Bounds.from_exchange(exchange, bounds.max_drift)
  claim alone.estimate(exchange.received).uncertainty <= expected
  claim bounds.narrowed_by(exchange).estimate(exchange.received).uncertainty <= expected

  mul_monotonic(relative_drift(bounds.max_drift), 3 * bounds.max_drift, trip)
}

// Whether the lower bound has passed this corridor time by the local reading `now`, with 3 ms to
// spare for the rounding in an estimate.
pub spec fn Bounds.are_past(self, time: Int, now: Int) -> Bool {
  drift = relative_drift(@max_drift)
  (time + 3) * million <= now * (million - drift) + @low - million - drift
}

pub proof fn the_earliest_is_soon_past(bounds: Bounds, now: Time) {
  spec known = bounds.estimate(now)
  claim bounds.are_past(now + known.offset - known.uncertainty, now + 4)
}

pub proof fn a_time_stays_past(bounds: Bounds, time: Int, earlier: Int, later: Int) {
  claim if earlier <= later and bounds.are_past(time, earlier) { bounds.are_past(time, later) }
}

pub proof fn the_earliest_is_no_sooner(bounds: Bounds, time: Int, now: Time) {
  spec known = bounds.estimate(now)
  claim if bounds.are_past(time, now) { now + known.offset - known.uncertainty >= time }
}
