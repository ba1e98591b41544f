// Elm can cut 9 s a cycle and stretch 10 s, so it's allowed 10 cycles. Each loses up to 36 ms.
import ./plan { base }
import ./records { at_elm }
import ./samples { sample_file }
import ./validation

// Returns the first cycle that's objected to, in a run of 30 whose greens are this late, and
// whose estimate is this far ahead.
fn first_objection(lateness: fn(Int) -> Int, error: fn(Int) -> Int) -> Int? {
  corridor = validation.parse(sample_file)
  var pace = Pace { offset: 500 + error(1) }
  for cycle in 1..=30 {
    start = cycle * 60_000 + 10_000 + lateness(cycle)
    error_ns = error(cycle) * million
    records = [
      at_elm(start, :enters(:serving(:main, :walk)), :coordinated(100), error_ns),
      at_elm(start + 30_000, :enters(:serving(:main, :yellow)), :coordinated(100), error_ns),
      at_elm(start + 55_000, :enters(:serving(:side, :yellow)), :coordinated(100), error_ns),
    ]
    for record in records {
      accuracy = record.accuracy else panic("it has an estimate")
      if not pace.check(corridor, corridor.plan_seconds(1, base), record, accuracy) { return cycle }
    }
  }

  none
}

test "a signal has to get within a cycle's loss of the plan, early or late" {
  sign = each(-1, 1)
  expect first_objection(_ => sign * 36, _ => 0) is none
  expect first_objection(_ => sign * 37, _ => 0) == 10
  expect first_objection(cycle => if cycle < 10 { sign * 25_000 } else { 0 }, _ => 0) is none
}

test "it's judged by its own estimate, if that holds still" {
  expect first_objection(_ => -90, _ => 90) is none
  expect first_objection(_ => 0, _ => 90) == 10
}

test "once it's in step, only a move of its estimate excuses a slip" {
  expect first_objection(cycle => if cycle == 20 { 86 } else { 0 }, _ => 0) == 20
  expect first_objection(_ => 0, cycle => if cycle == 20 { 86 } else { 0 }) is none
}

test "an estimate that never settles doesn't excuse staying away from the plan" {
  // With 100 ms of uncertainty and 60 ms of loss, it's allowed 11 cycles to come within 160 ms.
  sign = each(-1, 1)
  expect first_objection(_ => sign * 160, cycle => cycle % 2 * 5_000) is none
  expect first_objection(_ => sign * 161, cycle => cycle % 2 * 5_000) == 12
  expect first_objection(cycle => cycle % 12 * 1_000, cycle => cycle % 2 * 5_000) is none
}
