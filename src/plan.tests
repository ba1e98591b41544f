import ./samples { sample_plan }

test "lateness is measured from each street's place in the cycle" {
  expect sample_plan.cycle() == 60_000
  expect sample_plan.lateness(:main, 27_000) == 0
  expect sample_plan.lateness(:main, 627_250) == 250
  expect sample_plan.lateness(:main, 26_000) == 59_000
  expect sample_plan.lateness(:side, 2_000) == 0
  expect sample_plan.lateness(:side, -57_000) == 1_000
}

test "a small error is corrected in one green" {
  expect sample_plan.correction(:main, 250) == -250
  expect sample_plan.correction(:main, 59_750) == 250
}

test "a large error takes only the allowed share of a green, and only spare green" {
  expect sample_plan.correction(:main, 20_000) == -6_000
  expect sample_plan.correction(:side, 20_000) == -3_000
  expect sample_plan.correction(:main, 40_000) == 6_000
  expect sample_plan.correction(:side, 40_000) == 4_000
}

test "it goes the way that takes fewer cycles, even if that's further" {
  // A cycle can gain 9 s or wait 10 s, so the two ways tie at 9/19 of a cycle.
  expect sample_plan.correction(:main, 28_421) == -6_000
  expect sample_plan.correction(:main, 28_422) == 6_000
}

test "any error is gone in four cycles" {
  var lateness = each(0..600) * 100
  for _ in 0..4 {
    for street in Street.all {
      lateness = (lateness + sample_plan.correction(street, lateness)) % 60_000
    }
  }

  expect lateness == 0
}
