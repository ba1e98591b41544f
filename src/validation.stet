// Reads a scenario, and refuses one whose parts don't fit together or that couldn't be coordinated.
// The limits on each single value are in the types of src/scenario.stet.
import json
import ./clock { million }
import ./json_faults
import ./plan { base }
import ./scenario { Intersection, NamedPlan, PlanSeconds, Retiming, Scenario, Seconds }
import ./setup { plan_ms }
import ./signal { cycle_padding }

pub data Invalid { message: Text }

// Whether a plan has the common cycle, and can cut enough for `signal.it_gets_in_step` to apply
// even if every phase overruns by a millisecond and the estimate moves at three times the drift
// limit.
spec fn can_keep_in_step(scenario: Scenario, asked: PlanSeconds) -> Bool {
  plan = plan_ms(scenario, asked)
  upset = 10 + 3 * scenario.max_drift_ppm * plan.cycle() / million
  plan.cycle() == asked.cycle.units
    and 2 * (cycle_padding(plan, scenario.max_drift_ppm) + upset) <= plan.cut_per_cycle()
}

// Returns why a signal with these timings couldn't keep in step, if there's a reason.
fn problem_with(scenario: Scenario, asked: PlanSeconds) -> Text? {
  claim if result is none { can_keep_in_step(scenario, asked) }

  (plan, cycle) = (plan_ms(scenario, asked), asked.cycle)
  if plan.cycle() != cycle.units {
    return "its timings add up to {Seconds.units(plan.cycle())} s, but the cycle is {cycle} s"
  }

  if asked.offset >= cycle { return "its offset has to be less than the cycle" }

  needed = plan.cut_needed_per_cycle(scenario.max_drift_ppm)
  if plan.cut_per_cycle() < needed {
    return "corrections can cut only {Seconds.units(plan.cut_per_cycle())} s of green a cycle, "
      + "and keeping in step takes {Seconds.units(needed)} s: "
      + "make a green longer than its walk and flashing, or raise max_correction_percent"
  }

  none
}

fn plan_refusal(named: NamedPlan, intersection: Str, problem: Str) -> Invalid {
  Invalid { message: "plan {named.name}: {intersection}: {problem}" }
}

// Returns what a plan has for each of these intersections, in their order.
fn matched_retimings(named: NamedPlan, intersections: [Intersection]) -> List<Retiming> {
  claim if succeeds {
    result.size == intersections.size and every node in 0..result.size {
      result[node].name == intersections[node].name and named.intersections.has(result[node])
    }
  }

  known = Set.of(intersections.map(intersection => intersection.name))
  var by_name = Map<Text, Retiming>()
  for retiming in named.intersections {
    invariant every key, listed in by_name {
      listed.name == key and named.intersections.has(listed)
    }

    name = retiming.name
    if not known.has(name) {
      fail plan_refusal(named, name, "it isn't one of the intersections")
    }

    if by_name.has(name) { fail plan_refusal(named, name, "it's listed twice") }
    by_name[name] = retiming
  }

  var matched = List<Retiming>()
  for done, own in intersections {
    invariant matched.size == done

    retiming = by_name.get(own.name) else fail plan_refusal(named, own.name, "it's left out")
    if not retiming.main.has_room(own.main) or not retiming.side.has_room(own.side) {
      fail plan_refusal(named, own.name, "walk and flashing have to fit in the green")
    }

    matched.push(retiming)
  }

  matched
}

fn match_plans(edit scenario: Scenario) {
  var names = Set<Text>()
  for edit named in scenario.plans {
    if named.name == "base" {
      fail Invalid { message: "no plan may be named base, since that's the scenario's own timings" }
    }

    if names.has(named.name) { fail Invalid { message: "two plans are named {named.name}" } }
    names.add(named.name)
    named.intersections = matched_retimings(named, scenario.intersections)
  }
}

fn check_schedule(scenario: Scenario) {
  for index, entry in scenario.schedule {
    if scenario.find_plan(entry.plan) is none {
      fail Invalid { message: "schedule: {entry.from}: no plan is named {entry.plan}" }
    }

    if scenario.schedule.get(index - 1) is some(last)
        and entry.from.since_midnight() <= last.from.since_midnight() {
      fail Invalid {
        message: "schedule: {entry.from} isn't later than the entry before, {last.from}",
      }
    }
  }
}

pub fn parse(source: [u8]) -> Scenario {
  claim if succeeds {
    every plan in 0..=result.plans.size {
      every node in 0..result.intersections.size {
        can_keep_in_step(result, result.plan_seconds(node, plan))
      }
    }
  }

  var scenario = json.decode_strict<Scenario>(source) catch e {
    fail Invalid { message: json_faults.describe(e, source) }
  }

  reference = scenario.find(scenario.reference) else fail Invalid {
    message: "the reference, {scenario.reference}, isn't one of the intersections",
  }

  var names = Set<Text>()
  for node, intersection in scenario.intersections {
    name = intersection.name
    if names.has(name) {
      fail Invalid { message: "two intersections are named {name}" }
    }

    names.add(name)
    if problem_with(scenario, scenario.plan_seconds(node, base)) is some(problem) {
      fail Invalid { message: "{name}: {problem}" }
    }
  }

  match_plans(edit scenario)
  for index, named in scenario.plans {
    for node, intersection in scenario.intersections {
      if problem_with(scenario, scenario.plan_seconds(node, index + 1)) is some(problem) {
        fail plan_refusal(named, intersection.name, problem)
      }
    }
  }

  check_schedule(scenario)
  if scenario.intersections[reference].network is not none {
    fail Invalid {
      message: "{scenario.reference}: the reference can't have a network, "
        + "since it has no link of its own: use outages to cut it off",
    }
  }

  scenario
}
