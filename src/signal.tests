import ./samples { sample_plan }

// Returns each phase and its length, for a signal that starts at local time 0.
fn phases(count: Int, offset: Offset?) -> List<(Phase, Int)> {
  var signal = Signal.new(0, clearance(sample_plan)), seen = List<(Phase, Int)>()
  for _ in 0..count {
    length = signal.length(sample_plan, 100, offset)
    seen.push((signal.phase, length))
    signal.advance(sample_plan, 100, offset, signal.since + length)
  }

  seen
}

test "on its own, a signal holds all red and then runs the plan, padded for drift" {
  expect phases(12, none) == [
    (:starting, 17_003),
    (:serving(:main, :walk), 7_002),
    (:serving(:main, :flashing), 10_002),
    (:serving(:main, :spare_green), 13_000),
    (:serving(:main, :yellow), 4_002),
    (:serving(:main, :all_red), 1_002),
    (:serving(:side, :walk), 5_002),
    (:serving(:side, :flashing), 12_003),
    (:serving(:side, :spare_green), 3_000),
    (:serving(:side, :yellow), 3_002),
    (:serving(:side, :all_red), 2_002),
    (:serving(:main, :walk), 7_002),
  ]
}

test "whatever the offset, main's green starts on time within five cycles" (offset: i32) {
  // The 51 phases are the start and five cycles. The 4 ms pad side's yellow and all-red.
  starts_at = phases(51, Int(offset)).sum(((_, length)) => length)
  expect (starts_at + offset).floor_mod(60_000) == sample_plan.offset + 4
}

test "a correction in the middle of a yellow doesn't move its end" (offset: i32) {
  var signal = Signal { phase: :serving(:main, :yellow), since: 500, restart_hold: 17_000 }
  signal.advance(sample_plan, 100, Int(offset), 4_501)
  expect signal.phase == :serving(:main, :yellow)
  signal.advance(sample_plan, 100, Int(offset), 4_502)
  expect signal.phase == :serving(:main, :all_red)
}

test "a late call moves on by one phase, which gets its whole time" {
  var signal = Signal { phase: :serving(:side, :spare_green), since: 0, restart_hold: 17_000 }
  signal.advance(sample_plan, 100, none, 900_000)
  signal.advance(sample_plan, 100, none, 903_001)
  expect signal == Signal { phase: :serving(:side, :yellow), since: 900_000, restart_hold: 17_000 }
}
