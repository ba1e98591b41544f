// What has to hold in whole corridors with generated timings and trouble.
import ./audit { Audit, Violation }
import ./generators { DrawnCorridor, DrawnLink, DrawnPlan, DrawnSchedule }
import ./plan { base }
import ./running_plans { RunningPlans }
import ./runs { for_each_record, refusal_of, violations_in }
import ./samples { seconds }
import ./scenario { HourAndMinute, Intersection, NamedEntry, PlanSeconds, RandomCrashes, Scenario }
import ./simulation { Record }
import ./timeline { Timeline }

// Only a plan that would be refused is let off getting in step. Every other rule holds even for it.
fn unexcused_violations(corridor: Scenario) -> List<Violation> {
  violations_in(corridor).filter(found => {
    intersection = corridor.intersections[found.node]
    var alone = Scenario { ..corridor, reference: intersection.name, intersections: [intersection] }
    for edit named in alone.plans { named.intersections = [named.intersections[found.node]] }
    is_refused = refusal_of(alone) is some(why) and why.contains("corrections can cut only")
    not (found.rule is :getting_in_step and is_refused)
  })
}

test "no timings and no trouble break a rule" (drawn: DrawnCorridor) {
  set_time_limit(120s)
  expect unexcused_violations(drawn.scenario()) == []
}

// Returns whose exchange this line is about, if it tells of a message's arrival.
fn arrival_in(line: Str, node: Int) -> Int? {
  if line.contains("a reply") { return node }
  [0, 2].first_where(asker => {
    line.contains("answers signal {asker}") or line.contains("a request from signal {asker}")
  })
}

// Delays are fixed here, so that what's sent says just when each copy has to arrive.
test "each copy of a message has one line at its receiver, as it arrives" (drawn: DrawnCorridor) {
  set_time_limit(120s)
  var corridor = drawn.scenario()
  for node, edit intersection in corridor.intersections {
    intersection.network = DrawnLink { ..drawn.signals[node].link, jitter: 0, late: 0 }.link()
  }

  // Each arrival is a time, the receiver and the follower whose exchange it is.
  var due = List<(Int, Int, Int)>(), traced = List<(Int, Int, Int)>(), is_down = [false; 3]
  var timeline = Timeline.new(corridor, only: [], shows_messages: true)
  var plans = RunningPlans.new(corridor)
  _ = simulation.run(corridor, report => {
    (at, node, shown) = match report {
      :record(record) => (record.at, record.node, timeline.line(record, plans.follow(record)))
      :miss(miss) => (miss.at, miss.node, timeline.miss_line(miss))
    }

    if report is :record(record) {
      match record.event {
        :starts | :crashes => is_down[node] = record.event is :crashes
        :asks(copies) => due.grow_by(copies, (at + drawn.signals[node].link.outward, 1, node))
        :answers(asker, copies) =>
          due.grow_by(copies, (at + drawn.signals[asker].link.back, asker, asker))
        else => {}
      }
    }

    line = shown else return
    follower = arrival_in(line, node) else return
    traced.push((at, node, follower))
    (from, lasts) = drawn.signals[node].outage
    expect line.ends_with(" (down)\n") == is_down[node]
    expect line.contains("  down             unknown           -  ") == is_down[node]
    expect line.ends_with(" (cut off)\n") == (from <= at < from + lasts and not is_down[node])
  })

  expect traced.sorted() == due.filter(arrival => arrival.0 < corridor.duration.units).sorted()
}

// Rare polls over a jittery link make the estimate jump, which can knock a signal out of step.
test "no rule is broken in a long run with few exchanges" (drawn: DrawnCorridor) {
  set_time_limit(120s)
  var corridor = Scenario { ..drawn.scenario(), random_crashes: none }
  corridor.duration = corridor.cycle * 60
  corridor.poll_interval = seconds(10_000 + drawn.poll * 10)
  corridor.uncertainty_limit = seconds(drawn.limit * 20)
  expect unexcused_violations(corridor) == []
}

test "no schedule breaks a rule, whatever the trouble" (drawn: DrawnCorridor, day: DrawnSchedule) {
  set_time_limit(120s)
  var corridor = day.added_to(drawn.scenario())
  corridor.poll_interval = seconds(5_000 + drawn.poll * 5)
  corridor.uncertainty_limit = seconds(drawn.limit * 10)
  expect unexcused_violations(corridor) == []
}

// This takes the pedestrian's side, and doesn't ask the audit. Someone steps off the curb as each
// walk ends, and the lights that they see then are all that they know of plans and crashes.
test "nobody is still crossing when the next green begins" (
  drawn: DrawnCorridor,
  day: DrawnSchedule,
) {
  set_time_limit(120s)
  var corridor = day.added_to(drawn.scenario())
  corridor.poll_interval = 30
  corridor.random_crashes = RandomCrashes { mean_uptime: 200, lasts: 0 }
  var running = [0; 3], across_at = [0; 3]
  for_each_record(corridor, record => {
    node = record.node
    match record.event {
      :starts => running[node] = 0
      :begins(plan) => running[node] = plan
      :enters(:serving(_, :walk)) => expect record.at >= across_at[node]
      :enters(:serving(street, :flashing)) => {
        Intersection { main, side, .. } = corridor.intersections[node]
        own = if street is :main { main } else { side }
        given = if day.plans.get(running[node] - 1) is some(plan) {
          (if street is :main { plan.main_crossings } else { plan.side_crossings })[node].flashing
        } else {
          none
        }

        flashing = given else own.flashing.units
        across_at[node] = record.at + flashing + (own.yellow + own.all_red).units
      }
      else => {}
    }
  })
}

// A signal that doesn't know the time can't tell who is at the curb. This doesn't ask the audit.
test "whichever plan is due, a signal with no estimate gives people all its time to cross" (
  drawn: DrawnCorridor,
  day: DrawnSchedule,
) {
  set_time_limit(120s)
  var corridor = day.added_to(drawn.scenario())
  corridor.poll_interval = 60
  corridor.random_crashes = RandomCrashes { mean_uptime: 400, lasts: 0 }

  // A slow reference cuts nothing short, but followers that catch it give up their estimates.
  if each(false, true) { corridor.intersections[1].drift_ppm = -100_000 }

  var is_owed_longest_crossings = [false; 3], since = [0; 3]
  for_each_record(corridor, record => {
    node = record.node
    :enters(:serving(street, interval)) = record.event else return
    if street is :main and interval is :walk {
      is_owed_longest_crossings[node] = record.accuracy is none
    }

    if is_owed_longest_crossings[node] and interval is :flashing | :spare_green {
      asked = day.asked(drawn.signals[node], node, street, is_walk: interval is :flashing)
      expect asked.all(length => record.at - since[node] >= length)
    }

    since[node] = record.at
  })
}

// The drawn corridor with good links, and no trouble but its listed crashes and outages.
fn well_connected(drawn: DrawnCorridor) -> Scenario {
  var corridor = Scenario { ..drawn.scenario(), random_crashes: none, poll_interval: 10 }
  corridor.uncertainty_limit = seconds(200 + corridor.max_drift_ppm / 10)
  for edit intersection in corridor.intersections { intersection.network = none }
  corridor
}

// Each cycle nets at least half of what its corrections may cut and stretch.
fn cycles_to_settle(plan: PlanSeconds, max_correction: Int) -> Int {
  reach = [plan.main, plan.side].sum(turn => {
    share = turn.green.units * max_correction / 100
    share + min(share, (turn.green - turn.walk - turn.flashing).units)
  })

  2 * plan.cycle.units / reach + 4
}

// Unless the corridor is refused, every signal has to get in step with this plan and stay there.
// They're all coordinated and running it from `calm_from` on, by the clock that `time_of` reads.
fn expect_in_step(
  take corridor: Scenario,
  plan_number: Int,
  calm_from: Int,
  time_of: fn(Record) -> Int,
) {
  if refusal_of(corridor) is some(why) {
    expect why.contains("corrections can cut only")
    return
  }

  plans = List.filled_by(3, node => corridor.plan_seconds(node, plan_number))
  cycle = plans[0].cycle.units
  cycles = plans.map(plan => cycles_to_settle(plan, corridor.max_correction_percent)).max()
  settled_at = calm_from + cycle * (cycles else panic("there are three"))
  slip = 30 + (4 * corridor.max_drift_ppm * cycle).ceil_div(1_000_000)
  tolerance = corridor.uncertainty_limit.units + slip

  // Even the slowest clock counts five more cycles.
  end = settled_at + 5 * cycle
  corridor.duration = seconds(end * 10 / 9)
  var greens = 0, audit = Audit.new(corridor), running = RunningPlans.new(corridor)
  for_each_record(corridor, record => {
    audit.check(record, running.follow(record))
    if time_of(record) >= settled_at and record.event == :enters(:serving(:main, :walk)) {
      late = (record.corridor_time - plans[record.node].offset.units).floor_mod(cycle)
      expect record.is_coordinated and min(late, cycle - late) <= tolerance
      if time_of(record) < end { greens += 1 }
    }
  })

  expect greens >= 3 * 4
  expect audit.violations() == []
}

test "once the trouble is over, any plan that's accepted gets in step" (drawn: DrawnCorridor) {
  set_time_limit(120s)

  // The last outage ends by 1,200 s of real time.
  expect_in_step(well_connected(drawn), base, 1_220_000, record => record.at)
}

test "a coordinated signal gets in step with any plan that lasts" (
  drawn: DrawnCorridor,
  plan: DrawnPlan,
) {
  set_time_limit(120s)
  var corridor = well_connected(drawn)
  for edit intersection in corridor.intersections {
    intersection = Intersection { ..intersection, crashes: [], outages: [] }
  }

  corridor.plans = [plan.plan("AM", corridor)]
  corridor.schedule = [
    NamedEntry { from: HourAndMinute { hour: 0, minute: 0 }, plan: "base" },
    NamedEntry { from: HourAndMinute { hour: 0, minute: 10 }, plan: "AM" },
  ]
  expect_in_step(corridor, 1, 600_000 + 2 * corridor.cycle.units, record => record.corridor_time)
}
