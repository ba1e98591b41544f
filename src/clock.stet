// What a controller may assume about a clock: it's read in whole milliseconds, and it runs fast or
// slow by no more than a known rate. Every guarantee about real time rests on this model.

must only panic explicitly

pub const million = 1_000_000  // Both the parts in a ppm rate and the nanoseconds in a millisecond.

// A clock's reading in milliseconds. The range is 31 years, so that nanoseconds fit in an Int.
pub type Time = Int where 0 <= it <= 1_000_000_000_000

// How far corridor time is ahead of a clock's reading, in milliseconds.
pub type Offset = Int where -2_000_000_000_000 <= it <= 2_000_000_000_000

// A length of time, up to a day.
pub type SpanMs = Int where 0 <= it <= 86_400_000

// The most that any clock gains or loses against real time, in parts per million.
pub type MaxDrift = Int where 0 <= it <= 100_000

// One moment as nobody in the corridor can see it: the exact real time, and the exact values of one
// controller's clock and the reference's, all in nanoseconds.
pub spec data Instant { real: Int, local: Int, reference: Int }

// Whether a clock with this exact value gives this reading.
pub spec fn reads(exact: Int, reading: Int) -> Bool {
  reading * million <= exact < (reading + 1) * million
}

spec fn keeps_time(counted: Int, real: Int, max_drift: Int) -> Bool {
  real * (million - max_drift) <= counted * million <= real * (million + max_drift)
}

// Whether `later` can follow `earlier`. In between, each clock's rate may vary within the limit.
pub spec fn can_follow(earlier: Instant, later: Instant, max_drift: Int) -> Bool {
  earlier.real <= later.real
    and keeps_time(later.local - earlier.local, later.real - earlier.real, max_drift)
    and keeps_time(later.reference - earlier.reference, later.real - earlier.real, max_drift)
}

// Returns how far a clock's reading has to advance before `span` has surely passed in real time.
pub fn padded(span: SpanMs, max_drift: MaxDrift) -> Int {
  claim span < result <= span + span * max_drift / million + 2

  // The extra millisecond is for a first reading that was taken just before the clock ticked.
  span + (span * max_drift).ceil_div(million) + 1
}

// Waiting for the padded span takes at least the span itself, even on the fastest clock.
pub proof fn padding_is_enough(
  span: SpanMs,
  max_drift: MaxDrift,
  start: Instant,
  start_reading: Int,
  end: Instant,
  end_reading: Int,
) {
  require can_follow(start, end, max_drift)
  require reads(start.local, start_reading), reads(end.local, end_reading)
  require end_reading - start_reading >= padded(span, max_drift)

  claim end.real - start.real >= span * million
}

// Returns how fast two clocks can move apart, in parts per million of what either one counts. It's
// a little over twice the limit, since the one that does the counting may be the slow one.
pub fn relative_drift(max_drift: MaxDrift) -> Int {
  claim 2 * max_drift <= result <= 3 * max_drift
  claim result * (million - max_drift) >= 2 * max_drift * million

  // It's no more than it has to be, or controllers would leave coordination too soon.
  claim (result - 1) * (million - max_drift) < 2 * max_drift * million

  (2 * max_drift * million).ceil_div(million - max_drift)
}

pub proof fn clocks_stay_close(earlier: Instant, later: Instant, max_drift: MaxDrift) {
  require can_follow(earlier, later, max_drift)

  spec counted = later.local - earlier.local
  spec gained = later.reference - earlier.reference - counted
  claim counted >= 0 and later.reference >= earlier.reference
  claim gained * million <= relative_drift(max_drift) * counted
  claim -gained * million <= relative_drift(max_drift) * counted

  spec real = later.real - earlier.real
  spec drift = relative_drift(max_drift)
  mul_monotonic(real * (million - max_drift), counted * million, drift)

  // The clocks part by at most twice the limit in real time, and `drift` covers that in local time.
  prove 2 * max_drift * real <= drift * counted
}

expect padded(4_000, 0) == 4_001
expect padded(4_000, 100) == 4_002
expect padded(4_000, 100_000) == 4_401
expect relative_drift(0) == 0
expect relative_drift(100) == 201
expect relative_drift(100_000) == 222_223
