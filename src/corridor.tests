// Whole corridors with generated timings and trouble, judged by the audit.
import json
import ./audit { Audit, Violation }
import ./samples { sample_file, scheduled_file }
import ./scenario {
  Delay, Intersection, Link, Percent, RandomCrashes, Scenario, Seconds, Turn, Window,
}
import ./simulation
import ./summary

// The bounds keep a run short. Times are in milliseconds.
type Length = Int where 1 <= it <= 20_000
type LengthOrZero = Int where 0 <= it <= 20_000
type Lag = Int where 0 <= it <= 2_000
type When = Int where 0 <= it <= 600_000

// Clocks at the very edge of the limit are the ones most likely to break a bound.
type Pace = wandering | fastest | slowest

data DrawnTurn { walk: Length, flashing: Length, spare: LengthOrZero, yellow: Length, all_red: Lag }

data DrawnLink {
  outward: Lag,
  back: Lag,
  jitter: Lag,
  loss: Percent,
  repeat: Percent,
  late: Percent,
}

data DrawnSignal {
  offset: u16,
  main: DrawnTurn,
  side: DrawnTurn,
  pace: Pace,
  link: DrawnLink,
  crashes: [(When, LengthOrZero); 2],
  outage: (When, When),
}

data DrawnCorridor {
  seed: Int,
  max_drift: Int,
  limit: Lag,
  poll: Length,
  max_correction: Int,
  crashes_at_random: Bool,
  signals: [DrawnSignal; 3],
} where 0 <= max_drift <= 100_000, 1 <= max_correction <= 50

fn seconds(milliseconds: Int) -> Seconds { Seconds.units(milliseconds) }

fn DrawnTurn.total(self) -> Int { @walk + @flashing + @spare + @yellow + @all_red }

fn DrawnTurn.turn(self, more_green: Int) -> Turn {
  Turn {
    green: seconds(@walk + @flashing + @spare + more_green),
    walk: seconds(@walk),
    flashing: seconds(@flashing),
    yellow: seconds(@yellow),
    all_red: seconds(@all_red),
  }
}

fn DrawnLink.link(self) -> Link {
  Link {
    to_reference: Delay { min: seconds(@outward), max: seconds(@outward + @jitter) },
    from_reference: Delay { min: seconds(@back), max: seconds(@back + @jitter) },
    loss_percent: @loss,
    repeat_percent: @repeat,
    straggler_percent: @late,
  }
}

fn window(times: (Int, Int)) -> Window { Window { at: seconds(times.0), lasts: seconds(times.1) } }

// Main's green takes up whatever each signal needs to fill the common cycle.
fn DrawnCorridor.scenario(self) -> Scenario {
  var cycle = 20_000
  for signal in @signals {
    cycle = max(cycle, signal.main.total() + signal.side.total() + 1_000)
  }

  var intersections = List<Intersection>()
  for index, signal in @signals {
    intersections.push(Intersection {
      name: "signal {index}",
      offset: seconds(Int(signal.offset) % cycle),
      main: signal.main.turn(cycle - signal.main.total() - signal.side.total()),
      side: signal.side.turn(0),
      drift_ppm: match signal.pace {
        :wandering => none
        :fastest => @max_drift
        :slowest => -@max_drift
      },
      network: signal.link.link(),
      crashes: signal.crashes.map(((at, lasts)) => window((at, lasts))),
      outages: [window((signal.outage.0, signal.outage.1))],
    })
  }

  Scenario {
    duration: 600,
    seed: @seed,
    cycle: seconds(cycle),
    max_drift_ppm: @max_drift,
    uncertainty_limit: seconds(@limit),
    poll_interval: seconds(@poll + 500),
    max_correction_percent: @max_correction,
    reference: "signal 1",
    random_crashes: if @crashes_at_random {
      RandomCrashes { mean_uptime: 150, lasts: 1 }
    } else {
      none
    },
    intersections,
  }
}

fn violations_in(corridor: Scenario) -> List<Violation> {
  var audit = Audit.new(corridor)
  simulation.run(corridor, record => audit.check(record))
  audit.violations()
}

fn refusal_of(corridor: Scenario) -> Text? {
  _ = scenario.parse(json.encode(corridor)) catch e { return e.message }
  none
}

// Only a plan that would be refused is let off getting in step. Every other rule holds even for it.
fn unexcused_violations(corridor: Scenario) -> List<Violation> {
  violations_in(corridor).filter(found => {
    intersection = corridor.intersections[found.node]
    alone = Scenario { ..corridor, reference: intersection.name, intersections: [intersection] }
    is_refused = refusal_of(alone) is some(why) and why.contains("corrections can cut only")
    not (found.rule is :getting_in_step and is_refused)
  })
}

test "no timings and no trouble break a rule" (drawn: DrawnCorridor) {
  set_time_limit(120s)
  expect unexcused_violations(drawn.scenario()) == []
}

// Rare polls over a jittery link make the estimate jump, which can knock a signal out of step.
test "no rule is broken in a long run with few exchanges" (drawn: DrawnCorridor) {
  set_time_limit(120s)
  var corridor = Scenario { ..drawn.scenario(), random_crashes: none }
  corridor.duration = corridor.cycle * 60
  corridor.poll_interval = seconds(10_000 + drawn.poll * 10)
  corridor.uncertainty_limit = seconds(drawn.limit * 20)
  expect unexcused_violations(corridor) == []
}

test "once the trouble is over, any plan that's accepted gets in step" (drawn: DrawnCorridor) {
  set_time_limit(120s)
  var corridor = Scenario { ..drawn.scenario(), random_crashes: none, poll_interval: 10 }
  corridor.uncertainty_limit = seconds(200 + corridor.max_drift_ppm / 10)
  for edit intersection in corridor.intersections { intersection.network = none }
  _ = scenario.parse(json.encode(corridor)) catch e {
    expect e.message.contains("corrections can cut only")
    return
  }

  // The last outage ends by 1,200 s. Corrections then net at least half of what they may change.
  plans = List.filled_by(
    corridor.intersections.size,
    node => corridor.settings(node, corridor.numbered_schedule()).plans[0],
  )
  cycle = corridor.cycle.units
  var settled_at = 0, tolerance = 0
  for plan in plans {
    reach = plan.cut_per_cycle() + plan.max_stretch(:main) + plan.max_stretch(:side)
    settled_at = max(settled_at, 1_220_000 + cycle * (2 * cycle / reach + 4))
    tolerance =
      corridor.uncertainty_limit.units + plan.cut_needed_per_cycle(corridor.max_drift_ppm) / 2
  }

  corridor.duration = seconds(settled_at + 5 * cycle)
  var greens = 0, audit = Audit.new(corridor)
  simulation.run(corridor, record => {
    audit.check(record)
    if record.at >= settled_at and record.event == :enters(:serving(:main, :walk)) {
      lateness = (record.corridor_time - plans[record.node].offset).floor_mod(cycle)
      expect record.is_coordinated and min(lateness, cycle - lateness) <= tolerance
      greens += 1
    }
  })

  expect greens >= 3 * 4
  expect audit.violations() == []
}

// Padding takes back nearly all that this plan can cut, so it gains only 77 ms a cycle.
test "a plan that's refused for too little to cut really would be too slow to get in step" {
  oak = Intersection {
    name: "Oak",
    offset: 0,
    main: Turn { green: 10.251, walk: 0.238, flashing: 0.001, yellow: 0.001, all_red: 0 },
    side: Turn { green: 1.208, walk: 0.001, flashing: 0.001, yellow: 8.539, all_red: 0.001 },
    drift_ppm: 54_691,
  }

  corridor = Scenario {
    duration: 1_200,
    cycle: 20,
    max_drift_ppm: 54_691,
    uncertainty_limit: 0.02,
    max_correction_percent: 5,
    reference: "Oak",
    intersections: [oak],
  }

  refusal = refusal_of(corridor) else ""
  expect refusal.starts_with("Oak: corrections can cut only 0.572 s")
  expect violations_in(corridor).map(found => found.rule) == [:getting_in_step]
}

test "a signal that keeps in step with the wrong plan is reported" {
  corridor = Scenario { ..scenario.parse(sample_file), duration: 900 }
  var intended = copy corridor
  intended.intersections[1].offset = 10.1
  var audit = Audit.new(intended)
  simulation.run(corridor, record => audit.check(record))
  expect audit.violations().map(found => (found.node, found.rule)) == [(1, :getting_in_step)]
}

test "a corridor changes plan and back as main greens begin, with no rule broken" {
  corridor = scenario.parse(scheduled_file)
  var changes = List<(Int, Int, Int)>()
  simulation.run(corridor, record => {
    if record.event is :begins(plan) {
      changes.push((record.node, plan, record.corridor_time / 60_000))
    }
  })

  expect changes.sorted() == [(0, 0, 6), (0, 1, 2), (1, 0, 6), (1, 1, 2)]
  expect violations_in(corridor) == []
}

test "a follower isn't blamed for leaving when the reference's clock is beyond the limit" {
  var corridor = scenario.parse(sample_file)
  corridor.intersections[0].drift_ppm = -20_000
  broken = violations_in(corridor).map(violation => (violation.node, violation.rule))
  expect broken.has((1, :covered_error)) and not broken.has((1, :prompt_joining))
}

test "a clock that's far beyond the limit is reported, and takes itself out of coordination" {
  var corridor = scenario.parse(sample_file)
  corridor.intersections[1].drift_ppm = 20_000
  broken = violations_in(corridor).map(violation => (violation.node, violation.rule))
  expect broken.has((1, :covered_error)) and broken.has((1, :protected_time))
  expect broken.all(((node, rule)) => node == 1 and rule != :prompt_joining)

  simulation.run(corridor, record => {
    if record.node == 1 and record.at > 11_000 { expect not record.is_coordinated }
  })
}

// Late in each minute, Elm's error is over its uncertainty by a fraction of a millisecond.
test "a run isn't said to keep every rule if its first minute alone breaks one" {
  instant = Delay { min: 0, max: 0 }
  var corridor = Scenario {
    ..scenario.parse(sample_file),
    duration: 59.573,
    poll_interval: 60,
    network: Link { to_reference: instant, from_reference: instant },
  }

  corridor.intersections[0].drift_ppm = -100
  corridor.intersections[1].drift_ppm = 145
  expect violations_in(corridor).map(found => found.rule) == [:covered_error]

  corridor.duration = 600
  expect not summary.verdict(corridor, violations_in(corridor)).contains("Every rule held")
}
