// In these tests the reference is 5 seconds ahead, and a round trip begins at local time 1,000.
fn round_trip(outward: Time, back: Time) -> Exchange {
  Exchange { sent: 1_000, stamp: 6_000 + outward, received: 1_000 + outward + back }
}

test "equal delays give the true offset, give or take half the round trip" {
  bounds = Bounds.from_exchange(round_trip(40, 40), 0)
  expect bounds.estimate(1_080) == Estimate { offset: 5_000, uncertainty: 42 }
}

test "the uncertainty covers a delay that's all in one direction" {
  expect Bounds.from_exchange(round_trip(80, 0), 0).estimate(1_080)
    == Estimate { offset: 5_040, uncertainty: 42 }
  expect Bounds.from_exchange(round_trip(0, 80), 0).estimate(1_080)
    == Estimate { offset: 4_960, uncertainty: 42 }
}

test "two slow round trips, each quick in one direction, give a tight estimate together" {
  bounds = Bounds.from_exchange(round_trip(3, 500), 0).narrowed_by(round_trip(600, 3))
  expect bounds.estimate(2_000) == Estimate { offset: 5_000, uncertainty: 5 }
}

test "at 100 ppm, a silent 1,000 seconds adds a fifth of a second" {
  bounds = Bounds.from_exchange(round_trip(40, 40), 100)
  expect bounds.estimate(1_080).uncertainty == 43
  expect bounds.estimate(1_001_080).uncertainty == 43 + 201
  first = bounds.first_time_over(244) else panic("the clocks drift")
  expect bounds.estimate(first - 1).uncertainty == 244
  expect bounds.estimate(first).uncertainty == 245
}

test "a stamp that no allowed drift explains is a contradiction" {
  bounds = Bounds.from_exchange(round_trip(40, 40), 100)
  expect not bounds.narrowed_by(Exchange { sent: 2_000, stamp: 7_040, received: 2_080 })
    .are_contradictory(2_080)
  expect bounds.narrowed_by(Exchange { sent: 2_000, stamp: 7_200, received: 2_080 })
    .are_contradictory(2_080)
}

test "any timestamps can be worked with" (a: Exchange, b: Exchange, drift: MaxDrift, now: Time) {
  bounds = Bounds.from_exchange(a, drift)
  expect bounds.estimate(max(now, a.received)).uncertainty >= (a.received - a.sent) / 2
  expect bounds.narrowed_by(b).estimate(now).uncertainty <= bounds.estimate(now).uncertainty + 1
}
