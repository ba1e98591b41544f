// Whole runs of corridors that are built by hand, each to show one thing.
import ./runs { for_each_record, refusal_of, violations_against, violations_in }
import ./samples { crossing_file, sample_file, scheduled_file, window }
import ./scenario {
  Delay, Intersection, Link, NamedPlan, Scenario, TurnRetiming, TurnSeconds, Window,
}
import ./summary
import ./validation

// Padding takes back nearly all that this plan can cut, so it gains only 77 ms a cycle.
test "a plan that's refused for too little to cut really would be too slow to get in step" {
  oak = Intersection {
    name: "Oak",
    offset: 0,
    main: TurnSeconds { green: 10.251, walk: 0.238, flashing: 0.001, yellow: 0.001, all_red: 0 },
    side: TurnSeconds { green: 1.208, walk: 0.001, flashing: 0.001, yellow: 8.539, all_red: 0.001 },
    drift_ppm: 54_691,
  }

  corridor = Scenario {
    duration: 1_200,
    cycle: 20,
    max_drift_ppm: 54_691,
    uncertainty_limit: 0.02,
    max_correction_percent: 5,
    reference: "Oak",
    intersections: [oak],
  }

  refusal = refusal_of(corridor) else ""
  expect refusal.starts_with("Oak: corrections can cut only 0.572 s")
  expect violations_in(corridor).map(found => found.rule) == [:getting_in_step]
}

test "a signal that keeps in step with the wrong plan is reported" {
  corridor = Scenario { ..validation.parse(sample_file), duration: 900 }
  var intended = copy corridor
  intended.intersections[1].offset = 10.1
  expect violations_against(intended, corridor).map(found => (found.node, found.rule))
    == [(1, :getting_in_step)]
}

test "a corridor changes plan and back as main greens begin, with no rule broken" {
  corridor = validation.parse(scheduled_file)
  var changes = List<(Int, Int, Int)>()
  for_each_record(corridor, record => {
    if record.event is :begins(plan) {
      changes.push((record.node, plan, record.corridor_time / 60_000))
    }
  })

  expect changes.sorted() == [(0, 0, 6), (0, 1, 2), (1, 0, 6), (1, 1, 2)]
  expect violations_in(corridor) == []
}

test "a signal that keeps in step with the wrong offset after a change is reported" {
  corridor = Scenario {
    ..validation.parse(scheduled_file.replace("00:06", "01:00")),
    duration: 1_500,
  }

  var intended = copy corridor
  intended.plans[0].intersections[1].offset = 55.1
  expect violations_against(intended, corridor).map(found => (found.node, found.rule))
    == [(1, :getting_in_step)]
}

test "a crossing that's a little shorter than the running plan asks is reported" {
  corridor = validation.parse(crossing_file)
  expect violations_in(corridor) == []

  (given, asked) = each((`"walk": 4}`, `"walk": 4.01}`), (`"flashing": 16`, `"flashing": 16.01`))
  intended = validation.parse(crossing_file.replace(given, asked))
  expect violations_against(intended, corridor).any(
    found => found.node == 1
      and found.rule is :protected_time
      and 120_000 < found.first_at < 360_000
  )
}

test "someone who steps off the curb under a plan has that plan's time to cross after a crash" {
  var corridor = validation.parse(crossing_file), stepped_off = 0
  for_each_record(corridor, record => {
    is_flashing = record.node == 1 and record.event is :enters(:serving(:side, :flashing))
    if is_flashing and record.at < 360_000 { stepped_off = record.at }
  })

  // It comes back at once, and may crash again as it holds.
  corridor.intersections[1].crashes = [window((stepped_off + 1, 0))]
  if each(false, true) {
    corridor.intersections[1].crashes.push(window((stepped_off + 500, 0)))
  }

  var greens = List<Int>()
  for_each_record(corridor, record => {
    if record.node == 1 and record.event is :enters(:serving(_, :walk)) { greens.push(record.at) }
  })

  expect greens.first_where(at => at > stepped_off) is some(next)
    and 21_000 <= next - stepped_off < 22_000
  expect violations_in(corridor) == []
}

test "a walk and a flashing of nearly an hour each, from two plans, are both given in full" {
  var corridor = Scenario { ..validation.parse(scheduled_file), duration: 12_000 }
  corridor.intersections[1].outages = [Window { at: 0, lasts: 8_000 }]
  var am = copy corridor.plans[0]
  am.cycle = 3_656
  am.intersections[0].side.green = 3_600
  am.intersections[0].main.green = 46
  am.intersections[1].side = TurnRetiming { green: 3_600, walk: 3_588 }
  var pm = NamedPlan { ..am, name: "PM" }
  pm.intersections[1].side = TurnRetiming { green: 3_600, flashing: 3_595 }
  corridor.plans = [am, pm]
  corridor.schedule[1].plan = "PM"
  expect refusal_of(corridor) is none and violations_in(corridor) == []

  var changes = List<Int>()
  for_each_record(corridor, record => {
    if record.node == 1 and record.event is :enters(:serving(:side, _)) { changes.push(record.at) }
  })

  // The spare green is all used up, though the signal joins during the flashing.
  expect List.filled_by(3, n => (changes[n + 1] - changes[n]) / 1_000) == [3_588, 3_595, 0]
}

test "a fast clock that brings a plan in early is reported" {
  var corridor = validation.parse(scheduled_file)
  corridor.intersections[1].drift_ppm = 100_000
  corridor.intersections[1].outages = [Window { at: 1, lasts: 600 }]
  broken = violations_in(corridor).map(violation => (violation.node, violation.rule))
  expect broken.has((1, :no_early_plan)) and not broken.has((1, :scheduled_plan))
}

test "a follower isn't blamed for leaving when the reference's clock is beyond the limit" {
  var corridor = validation.parse(sample_file)
  corridor.intersections[0].drift_ppm = -20_000
  broken = violations_in(corridor).map(violation => (violation.node, violation.rule))
  expect broken.has((1, :covered_error)) and not broken.has((1, :prompt_joining))
}

test "a clock that's far beyond the limit is reported, and takes itself out of coordination" {
  var corridor = validation.parse(sample_file)
  corridor.intersections[1].drift_ppm = 20_000
  broken = violations_in(corridor).map(violation => (violation.node, violation.rule))
  expect broken.has((1, :covered_error)) and broken.has((1, :protected_time))
  expect broken.all(((node, rule)) => node == 1 and rule != :prompt_joining)

  for_each_record(corridor, record => {
    if record.node == 1 and record.at > 11_000 { expect not record.is_coordinated }
  })
}

// Late in each minute, Elm's error is over its uncertainty by a fraction of a millisecond.
test "a run isn't said to keep every rule if its first minute alone breaks one" {
  instant = Delay { min: 0, max: 0 }
  var corridor = Scenario {
    ..validation.parse(sample_file),
    duration: 59.573,
    poll_interval: 60,
    network: Link { to_reference: instant, from_reference: instant },
  }

  corridor.intersections[0].drift_ppm = -100
  corridor.intersections[1].drift_ppm = 145
  expect violations_in(corridor).map(found => found.rule) == [:covered_error]

  corridor.duration = 600
  expect not summary.verdict(corridor, violations_in(corridor)).contains("Every rule held")
}
