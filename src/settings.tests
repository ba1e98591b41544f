import ./samples { sample_plan, sample_settings, with_side }
import ./schedule { Entry }

// Settings whose schedule has the plans with these numbers, a minute apart.
fn scheduling(plans: [PlanMs], numbers: [Int]) -> Settings {
  entries = List.filled_by(numbers.size, n => Entry { from: n * 60_000, plan: numbers[n] })
  sample_settings(plans, entries)
}

test "the longest walk and flashing take up spare green, and then make the green longer" {
  // Base's side green is 20 s, with a walk of 5 s and a flashing of 12 s.
  plans = [
    sample_plan,
    with_side(40_000, 7_000, 1_000),
    with_side(40_000, 1_000, 14_000),
    with_side(3_600_000, 3_599_999, 1),
    with_side(3_600_000, 1, 3_599_999),
  ]

  (numbers, expected) = each(
    ([base, base], sample_plan),
    ([1, 1], with_side(20_000, 7_000, 12_000)),
    ([2, 1], with_side(21_000, 7_000, 14_000)),
    ([3, 4], with_side(7_199_998, 3_599_999, 3_599_999)),
  )
  expect scheduling(plans, numbers).longest_crossings_plan == expected
}

test "a start allows for the slowest crossing of base and the scheduled plans" {
  // Side's yellow and all-red add 5 s to its flashing, and base takes 17 s to clear.
  plans = [12_000, 15_000, 1_000, 14_000].map(flashing => with_side(20_000, 5_000, flashing))
  (numbers, hold) = each(
    ([base, base], 17_000),
    ([2, 2], 17_000),
    ([2, 3], 19_000),
    ([1, 3], 20_000),
    ([3, 1], 20_000),
  )
  expect scheduling(plans, numbers).restart_hold() == hold
}
