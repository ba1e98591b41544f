// Reads a scenario, and refuses one whose parts don't fit together or that couldn't be coordinated.
// The limits on each single value are in the types of src/scenario.stet.
import json
import ./clock { million }
import ./json_faults
import ./plan { base }
import ./scenario { Intersection, NamedPlan, PlanSeconds, Retiming, Scenario, Seconds }
import ./setup { plan_ms }
import ./signal { cycle_padding }

pub data Invalid { message: Text }

// Whether a plan has the common cycle, and can cut enough for `signal.it_gets_in_step` to apply
// even if every phase overruns by a millisecond and the estimate moves at three times the drift
// limit.
spec fn can_keep_in_step(scenario: Scenario, asked: PlanSeconds) -> Bool {
  plan = plan_ms(scenario, asked)
  upset = 10 + 3 * scenario.max_drift_ppm * plan.cycle() / million
  plan.cycle() == asked.cycle.units
    and 2 * (cycle_padding(plan, scenario.max_drift_ppm) + upset) <= plan.cut_per_cycle()
}

// Returns why a signal with these timings couldn't keep in step, if there's a reason.
fn problem_with(scenario: Scenario, asked: PlanSeconds) -> Text? {
  claim if result is none { can_keep_in_step(scenario, asked) }

  (plan, cycle) = (plan_ms(scenario, asked), asked.cycle)
  if plan.cycle() != cycle.units {
    return "its timings add up to {Seconds.units(plan.cycle())} s, but the cycle is {cycle} s"
  }

  if asked.offset >= cycle { return "its offset has to be less than the cycle" }

  needed = plan.cut_needed_per_cycle(scenario.max_drift_ppm)
  if plan.cut_per_cycle() < needed {
    return "corrections can cut only {Seconds.units(plan.cut_per_cycle())} s of green a cycle, "
      + "and keeping in step takes {Seconds.units(needed)} s: "
      + "make a green longer than its walk and flashing, or raise max_correction_percent"
  }

  none
}

fn plan_refusal(named: NamedPlan, intersection: Str, problem: Str) -> Invalid {
  Invalid { message: "plan {named.name}: {intersection}: {problem}" }
}

// Checks one plan's timings at the first `count` intersections.
fn check_timings(scenario: Scenario, plan: Int, count: Int) {
  claim if succeeds {
    every node in 0..count {
      can_keep_in_step(scenario, scenario.plan_seconds(node, plan))
    }
  }

  for node in 0..count {
    problem = problem_with(scenario, scenario.plan_seconds(node, plan)) else continue
    name = scenario.intersections[node].name
    if plan == base { fail Invalid { message: "{name}: {problem}" } }
    fail plan_refusal(scenario.plans[plan - 1], name, problem)
  }
}

// Returns the position of the first intersection that has an earlier one's name.
fn first_repeated_name(intersections: [Intersection]) -> Int? {
  var names = Set<Text>()
  for node, intersection in intersections {
    if names.has(intersection.name) { return node }
    names.add(intersection.name)
  }

  none
}

// Faults come in the file's order, so bad timings before a repeated name are reported ahead of it.
fn check_intersections(scenario: Scenario) {
  repeat = first_repeated_name(scenario.intersections)
  check_timings(scenario, base, count: repeat else scenario.intersections.size)
  if repeat is some(node) {
    fail Invalid { message: "two intersections are named {scenario.intersections[node].name}" }
  }
}

// Returns what a plan has for each of these intersections, in their order.
fn matched_retimings(named: NamedPlan, intersections: [Intersection]) -> List<Retiming> {
  claim if succeeds {
    result.size == intersections.size and every node in 0..result.size {
      result[node].name == intersections[node].name and named.intersections.has(result[node])
    }
  }

  known = Set.of(intersections.map(intersection => intersection.name))
  var by_name = Map<Text, Retiming>()
  for retiming in named.intersections {
    invariant every key, listed in by_name {
      listed.name == key and named.intersections.has(listed)
    }

    name = retiming.name
    if not known.has(name) {
      fail plan_refusal(named, name, "it isn't one of the intersections")
    }

    if by_name.has(name) { fail plan_refusal(named, name, "it's listed twice") }
    by_name[name] = retiming
  }

  var matched = List<Retiming>()
  for done, own in intersections {
    invariant matched.size == done

    retiming = by_name.get(own.name) else fail plan_refusal(named, own.name, "it's left out")
    if not retiming.main.has_room(own.main) or not retiming.side.has_room(own.side) {
      fail plan_refusal(named, own.name, "walk and flashing have to fit in the green")
    }

    matched.push(retiming)
  }

  matched
}

fn match_plans(edit scenario: Scenario) {
  var names = Set<Text>()
  for edit named in scenario.plans {
    if named.name == "base" {
      fail Invalid { message: "no plan may be named base, since that's the scenario's own timings" }
    }

    if names.has(named.name) { fail Invalid { message: "two plans are named {named.name}" } }
    names.add(named.name)
    named.intersections = matched_retimings(named, scenario.intersections)
  }
}

fn check_schedule(scenario: Scenario) {
  for index, entry in scenario.schedule {
    if scenario.find_plan(entry.plan) is none {
      fail Invalid { message: "schedule: {entry.from}: no plan is named {entry.plan}" }
    }

    if scenario.schedule.get(index - 1) is some(last)
        and entry.from.since_midnight() <= last.from.since_midnight() {
      fail Invalid {
        message: "schedule: {entry.from} isn't later than the entry before, {last.from}",
      }
    }
  }
}

// A network belongs to a follower's link with the reference, so one here would be silently ignored.
fn check_reference_network(reference: Intersection) {
  if reference.network is not none {
    fail Invalid {
      message: "{reference.name}: the reference can't have a network, "
        + "since it has no link of its own: use outages to cut it off",
    }
  }
}

// Only the first fault is reported, so the order of the checks decides a file's message.
pub fn parse(source: [u8]) -> Scenario {
  claim if succeeds {
    every plan in 0..=result.plans.size {
      every node in 0..result.intersections.size {
        can_keep_in_step(result, result.plan_seconds(node, plan))
      }
    }
  }

  var scenario = json.decode_strict<Scenario>(source) catch e {
    fail Invalid { message: json_faults.describe(e, source) }
  }

  reference = scenario.find(scenario.reference) else fail Invalid {
    message: "the reference, {scenario.reference}, isn't one of the intersections",
  }

  check_intersections(scenario)
  match_plans(edit scenario)
  for plan in 1..=scenario.plans.size {
    check_timings(scenario, plan, count: scenario.intersections.size)
  }

  check_schedule(scenario)

  // This is last so that a file with another fault too keeps the message that it had when such a
  // network was allowed. Put any new check after it, for the same reason.
  check_reference_network(scenario.intersections[reference])
  scenario
}
