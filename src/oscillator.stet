// A simulated hardware clock. Real time is in milliseconds since the run began.
import ./clock { Time, million }
import ./scenario { Drift }

// The clock's exact value was `nanoseconds` at real time `since`, and it has gained `drift` parts
// per million from then on.
pub type Oscillator { since: Int, nanoseconds: Int, pub readonly drift: Drift }

pub fn Oscillator.new(at: Int, nanoseconds: Int, drift: Drift) -> Oscillator {
  Oscillator { since: at, nanoseconds, drift }
}

// The clock's value in nanoseconds, which its controller can't see.
pub fn Oscillator.exact(self, at: Int) -> Int {
  require at >= @since

  @nanoseconds + (at - @since) * (million + @drift)
}

pub fn Oscillator.reading(self, at: Int) -> Time { @exact(at) / million }

// Changes the rate without making the clock jump.
pub fn Oscillator.set_drift(edit self, at: Int, drift: Drift) {
  self = Oscillator.new(at, @exact(at), drift)
}

// Returns the first real time from `from` on at which the clock shows `reading` or more, if its
// rate stays as it is.
pub fn Oscillator.time_of(self, reading: Int, from: Int) -> Int {
  claim result >= from and @exact(result) >= reading * million
  claim result == from or @exact(result - 1) < reading * million

  remaining = reading * million - @exact(from)
  if remaining <= 0 { from } else { from + remaining.ceil_div(million + @drift) }
}

test "a clock gains and loses at its rate, and doesn't jump when that changes" {
  var oscillator = Oscillator.new(1_000, 500 * million, 100)
  expect oscillator.reading(1_000) == 500
  expect oscillator.reading(101_000) == 100_510

  oscillator.set_drift(101_000, -50)
  expect oscillator.reading(101_000) == 100_510
  expect oscillator.reading(201_000) == 200_505
  expect oscillator.time_of(200_505, from: 101_000) == 201_000
  expect oscillator.time_of(7, from: 150_000) == 150_000
}
