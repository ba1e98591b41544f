// Whole corridors with generated timings and trouble, judged by the audit.
import json
import ./audit { Audit, Violation }
import ./plan { Street }
import ./samples { crossing_file, sample_file, scheduled_file }
import ./scenario {
  Delay, TurnRetiming, HourAndMinute, Intersection, Link, NamedEntry, NamedPlan, Percent,
  RandomCrashes, Retiming, Scenario, Seconds, TurnSeconds, Window,
}
import ./setup
import ./simulation
import ./summary
import ./timeline { Timeline }
import ./validation

// The bounds keep a run short. Times are in milliseconds.
type Length = Int where 1 <= it <= 20_000
type LengthOrZero = Int where 0 <= it <= 20_000
type Lag = Int where 0 <= it <= 2_000
type When = Int where 0 <= it <= 600_000

// Clocks at the very edge of the limit are the ones most likely to break a bound.
type Pace = wandering | fastest | slowest

data DrawnTurn { walk: Length, flashing: Length, spare: LengthOrZero, yellow: Length, all_red: Lag }

data DrawnLink {
  outward: Lag,
  back: Lag,
  jitter: Lag,
  loss: Percent,
  repeat: Percent,
  late: Percent,
}

data DrawnSignal {
  offset: u16,
  main: DrawnTurn,
  side: DrawnTurn,
  pace: Pace,
  link: DrawnLink,
  crashes: [(When, LengthOrZero); 2],
  outage: (When, When),
}

data DrawnCorridor {
  seed: Int,
  max_drift: Int,
  limit: Lag,
  poll: Length,
  max_correction: Int,
  crashes_at_random: Bool,
  signals: [DrawnSignal; 3],
} where 0 <= max_drift <= 100_000, 1 <= max_correction <= 50

fn seconds(milliseconds: Int) -> Seconds { Seconds.units(milliseconds) }

fn DrawnTurn.total(self) -> Int { @walk + @flashing + @spare + @yellow + @all_red }

fn DrawnTurn.turn(self, more_green: Int) -> TurnSeconds {
  TurnSeconds {
    green: seconds(@walk + @flashing + @spare + more_green),
    walk: seconds(@walk),
    flashing: seconds(@flashing),
    yellow: seconds(@yellow),
    all_red: seconds(@all_red),
  }
}

fn DrawnLink.link(self) -> Link {
  Link {
    to_reference: Delay { min: seconds(@outward), max: seconds(@outward + @jitter) },
    from_reference: Delay { min: seconds(@back), max: seconds(@back + @jitter) },
    loss_percent: @loss,
    repeat_percent: @repeat,
    straggler_percent: @late,
  }
}

fn window(times: (Int, Int)) -> Window { Window { at: seconds(times.0), lasts: seconds(times.1) } }

// Main's green takes up whatever each signal needs to fill the common cycle.
fn DrawnCorridor.scenario(self) -> Scenario {
  var cycle = 20_000
  for signal in @signals {
    cycle = max(cycle, signal.main.total() + signal.side.total() + 1_000)
  }

  var intersections = List<Intersection>()
  for index, signal in @signals {
    intersections.push(Intersection {
      name: "signal {index}",
      offset: seconds(Int(signal.offset) % cycle),
      main: signal.main.turn(cycle - signal.main.total() - signal.side.total()),
      side: signal.side.turn(0),
      drift_ppm: match signal.pace {
        :wandering => none
        :fastest => @max_drift
        :slowest => -@max_drift
      },
      network: signal.link.link(),
      crashes: signal.crashes.map(((at, lasts)) => window((at, lasts))),
      outages: [window((signal.outage.0, signal.outage.1))],
    })
  }

  Scenario {
    duration: 600,
    seed: @seed,
    cycle: seconds(cycle),
    max_drift_ppm: @max_drift,
    uncertainty_limit: seconds(@limit),
    poll_interval: seconds(@poll + 500),
    max_correction_percent: @max_correction,
    reference: "signal 1",
    random_crashes: if @crashes_at_random {
      RandomCrashes { mean_uptime: 150, lasts: 1 }
    } else {
      none
    },
    intersections,
  }
}

fn violations_in(corridor: Scenario) -> List<Violation> {
  var audit = Audit.new(corridor)
  _ = simulation.run(corridor, record => audit.check(record))
  audit.violations()
}

fn refusal_of(corridor: Scenario) -> Text? {
  _ = validation.parse(json.encode(corridor)) catch e { return e.message }
  none
}

// Only a plan that would be refused is let off getting in step. Every other rule holds even for it.
fn unexcused_violations(corridor: Scenario) -> List<Violation> {
  violations_in(corridor).filter(found => {
    intersection = corridor.intersections[found.node]
    var alone = Scenario { ..corridor, reference: intersection.name, intersections: [intersection] }
    for edit named in alone.plans { named.intersections = [named.intersections[found.node]] }
    is_refused = refusal_of(alone) is some(why) and why.contains("corrections can cut only")
    not (found.rule is :getting_in_step and is_refused)
  })
}

test "no timings and no trouble break a rule" (drawn: DrawnCorridor) {
  set_time_limit(120s)
  expect unexcused_violations(drawn.scenario()) == []
}

// Returns whose exchange this line is about, if it tells of a message's arrival.
fn arrival_in(line: Str, node: Int) -> Int? {
  if line.contains("a reply") { return node }
  [0, 2].first_where(asker => {
    line.contains("answers signal {asker}") or line.contains("a request from signal {asker}")
  })
}

// Delays are fixed here, so that what's sent says just when each copy has to arrive.
test "each copy of a message has one line at its receiver, as it arrives" (drawn: DrawnCorridor) {
  set_time_limit(120s)
  var corridor = drawn.scenario()
  for node, edit intersection in corridor.intersections {
    intersection.network = DrawnLink { ..drawn.signals[node].link, jitter: 0, late: 0 }.link()
  }

  // Each arrival is a time, the receiver and the follower whose exchange it is.
  var due = List<(Int, Int, Int)>(), traced = List<(Int, Int, Int)>(), is_down = [false; 3]
  var timeline = Timeline.new(corridor, only: [], shows_messages: true)
  _ = simulation.run(corridor, record => {
    (at, node) = (record.at, record.node)
    match record.event {
      :starts | :crashes => is_down[node] = record.event is :crashes
      :asks(copies) => due.grow_by(copies, (at + drawn.signals[node].link.outward, 1, node))
      :answers(asker, copies) =>
        due.grow_by(copies, (at + drawn.signals[asker].link.back, asker, asker))
      else => {}
    }

    line = timeline.line(record) else return
    follower = arrival_in(line, node) else return
    traced.push((at, node, follower))
    (from, lasts) = drawn.signals[node].outage
    expect line.ends_with(" (down)\n") == is_down[node]
    expect line.contains("  down             unknown           -  ") == is_down[node]
    expect line.ends_with(" (cut off)\n") == (from <= at < from + lasts and not is_down[node])
  })

  expect traced.sorted() == due.filter(arrival => arrival.0 < corridor.duration.units).sorted()
}

// Rare polls over a jittery link make the estimate jump, which can knock a signal out of step.
test "no rule is broken in a long run with few exchanges" (drawn: DrawnCorridor) {
  set_time_limit(120s)
  var corridor = Scenario { ..drawn.scenario(), random_crashes: none }
  corridor.duration = corridor.cycle * 60
  corridor.poll_interval = seconds(10_000 + drawn.poll * 10)
  corridor.uncertainty_limit = seconds(drawn.limit * 20)
  expect unexcused_violations(corridor) == []
}

test "once the trouble is over, any plan that's accepted gets in step" (drawn: DrawnCorridor) {
  set_time_limit(120s)
  var corridor = Scenario { ..drawn.scenario(), random_crashes: none, poll_interval: 10 }
  corridor.uncertainty_limit = seconds(200 + corridor.max_drift_ppm / 10)
  for edit intersection in corridor.intersections { intersection.network = none }
  _ = validation.parse(json.encode(corridor)) catch e {
    expect e.message.contains("corrections can cut only")
    return
  }

  // The last outage ends by 1,200 s. Corrections then net at least half of what they may change.
  plans = List.filled_by(
    corridor.intersections.size,
    node => setup.settings_for(corridor, node, corridor.numbered_schedule()).plans[0],
  )
  cycle = corridor.cycle.units
  var settled_at = 0, tolerance = 0
  for plan in plans {
    reach = plan.cut_per_cycle() + plan.max_stretch(:main) + plan.max_stretch(:side)
    settled_at = max(settled_at, 1_220_000 + cycle * (2 * cycle / reach + 4))
    tolerance =
      corridor.uncertainty_limit.units + plan.cut_needed_per_cycle(corridor.max_drift_ppm) / 2
  }

  corridor.duration = seconds(settled_at + 5 * cycle)
  var greens = 0, audit = Audit.new(corridor)
  _ = simulation.run(corridor, record => {
    audit.check(record)
    if record.at >= settled_at and record.event == :enters(:serving(:main, :walk)) {
      lateness = (record.corridor_time - plans[record.node].offset).floor_mod(cycle)
      expect record.is_coordinated and min(lateness, cycle - lateness) <= tolerance
      greens += 1
    }
  })

  expect greens >= 3 * 4
  expect audit.violations() == []
}

type Minutes = Int where 1 <= it <= 30
type PlanNumber = Int where 0 <= it <= 2

data DrawnCrossing { walk: Length?, flashing: Length? }

// A plan's turn with this crossing, and this much green to spare.
fn DrawnCrossing.retiming(self, own: TurnSeconds, spare: Seconds) -> TurnRetiming {
  TurnRetiming {
    green: seconds((@walk else own.walk.units) + (@flashing else own.flashing.units)) + spare,
    walk: if @walk is some(walk) { seconds(walk) } else { none },
    flashing: if @flashing is some(flashing) { seconds(flashing) } else { none },
  }
}

// A plan's cycle and crossings may be shorter or longer than the scenario's own.
data DrawnPlan {
  spare: Length,
  side_spares: [LengthOrZero; 3],
  offsets: [u16; 3],
  main_crossings: [DrawnCrossing; 3],
  side_crossings: [DrawnCrossing; 3],
}

// Each entry has its minutes after the one before, and the first may be at midnight.
data DrawnSchedule { plans: [DrawnPlan; 2], entries: [(Minutes, PlanNumber); 5] }

fn DrawnPlan.plan(self, name: Str, corridor: Scenario) -> NamedPlan {
  sides = List.filled_by(3, node => {
    @side_crossings[node].retiming(corridor.intersections[node].side, seconds(@side_spares[node]))
  })

  // What each signal's cycle takes, apart from main's spare green.
  taken = List.filled_by(3, node => {
    Intersection { main, side, .. } = corridor.intersections[node]
    main_turn = @main_crossings[node].retiming(main, 0).green + main.yellow + main.all_red
    main_turn + sides[node].green + side.yellow + side.all_red
  })

  cycle = (taken.max() else panic("there are three")) + 10 + seconds(@spare)
  intersections = List.filled_by(3, node => {
    own = corridor.intersections[node]
    Retiming {
      name: own.name,
      offset: seconds(Int(@offsets[node]) % cycle.units),
      main: @main_crossings[node].retiming(own.main, cycle - taken[node]),
      side: sides[node],
    }
  })

  NamedPlan { name, cycle, intersections }
}

fn DrawnSchedule.added_to(self, take corridor: Scenario) -> Scenario {
  corridor.plans = [@plans[0].plan("AM", corridor), @plans[1].plan("PM", corridor)]
  var minutes = -1
  for (gap, plan) in @entries {
    minutes += gap
    from = HourAndMinute { hour: minutes / 60, minute: minutes % 60 }
    corridor.schedule.push(NamedEntry { from, plan: corridor.plan_name(plan) })
  }

  corridor.duration = seconds((minutes + 10) * 60_000)
  corridor
}

test "no schedule breaks a rule, whatever the trouble" (drawn: DrawnCorridor, day: DrawnSchedule) {
  set_time_limit(120s)
  var corridor = day.added_to(drawn.scenario())
  corridor.poll_interval = seconds(5_000 + drawn.poll * 5)
  corridor.uncertainty_limit = seconds(drawn.limit * 10)
  expect unexcused_violations(corridor) == []
}

// This takes the pedestrian's side, and doesn't ask the audit. Someone steps off the curb as each
// walk ends, and the lights that they see then are all that they know of plans and crashes.
test "nobody is still crossing when the next green begins" (
  drawn: DrawnCorridor,
  day: DrawnSchedule,
) {
  set_time_limit(120s)
  var corridor = day.added_to(drawn.scenario())
  corridor.poll_interval = 30
  corridor.random_crashes = RandomCrashes { mean_uptime: 200, lasts: 0 }
  var running = [0; 3], across_at = [0; 3]
  _ = simulation.run(corridor, record => {
    node = record.node
    match record.event {
      :starts => running[node] = 0
      :begins(plan) => running[node] = plan
      :enters(:serving(_, :walk)) => expect record.at >= across_at[node]
      :enters(:serving(street, :flashing)) => {
        Intersection { main, side, .. } = corridor.intersections[node]
        own = if street is :main { main } else { side }
        given = if day.plans.get(running[node] - 1) is some(plan) {
          (if street is :main { plan.main_crossings } else { plan.side_crossings })[node].flashing
        } else {
          none
        }

        flashing = given else own.flashing.units
        across_at[node] = record.at + flashing + (own.yellow + own.all_red).units
      }
      else => {}
    }
  })
}

// The walks or the flashings that base and the scheduled plans ask for, by the drawn numbers.
fn DrawnSchedule.asked(
  self,
  own: DrawnSignal,
  node: Int,
  street: Street,
  is_walk: Bool,
) -> List<Int> {
  turn = if street is :main { own.main } else { own.side }
  var lengths: List<Int> = [if is_walk { turn.walk } else { turn.flashing }]
  for (_, number) in @entries {
    plan = @plans.get(number - 1) else continue
    given = (if street is :main { plan.main_crossings } else { plan.side_crossings })[node]
    if (if is_walk { given.walk } else { given.flashing }) is some(length) { lengths.push(length) }
  }

  lengths
}

// A signal that doesn't know the time can't tell who is at the curb. This doesn't ask the audit.
test "whichever plan is due, a signal with no estimate gives people all its time to cross" (
  drawn: DrawnCorridor,
  day: DrawnSchedule,
) {
  set_time_limit(120s)
  var corridor = day.added_to(drawn.scenario())
  corridor.poll_interval = 60
  corridor.random_crashes = RandomCrashes { mean_uptime: 400, lasts: 0 }

  // A slow reference cuts nothing short, but followers that catch it give up their estimates.
  if each(false, true) { corridor.intersections[1].drift_ppm = -100_000 }

  var is_owed_longest_crossings = [false; 3], since = [0; 3]
  _ = simulation.run(corridor, record => {
    node = record.node
    :enters(:serving(street, interval)) = record.event else return
    if street is :main and interval is :walk {
      is_owed_longest_crossings[node] = record.accuracy is none
    }

    if is_owed_longest_crossings[node] and interval is :flashing | :spare_green {
      asked = day.asked(drawn.signals[node], node, street, is_walk: interval is :flashing)
      expect asked.all(length => record.at - since[node] >= length)
    }

    since[node] = record.at
  })
}

test "a coordinated signal gets in step with any plan that lasts" (
  drawn: DrawnCorridor,
  plan: DrawnPlan,
) {
  set_time_limit(120s)
  var corridor = Scenario { ..drawn.scenario(), random_crashes: none, poll_interval: 10 }
  corridor.uncertainty_limit = seconds(200 + corridor.max_drift_ppm / 10)
  for edit intersection in corridor.intersections {
    intersection = Intersection { ..intersection, network: none, crashes: [], outages: [] }
  }

  corridor.plans = [plan.plan("AM", corridor)]
  corridor.schedule = [
    NamedEntry { from: HourAndMinute { hour: 0, minute: 0 }, plan: "base" },
    NamedEntry { from: HourAndMinute { hour: 0, minute: 10 }, plan: "AM" },
  ]
  if refusal_of(corridor) is some(why) {
    expect why.contains("corrections can cut only")
    return
  }

  // Each cycle nets at least half of what its greens may be stretched by.
  am = corridor.plans[0]
  cycle = am.cycle.units
  var cycles = 0
  for retiming in am.intersections {
    share = (retiming.main.green + retiming.side.green).units * drawn.max_correction / 100
    cycles = max(cycles, 2 * cycle / share + 4)
  }

  settled_at = 600_000 + 2 * corridor.cycle.units + cycles * cycle
  tolerance = corridor.uncertainty_limit.units + 31 + 4 * drawn.max_drift * cycle / 1_000_000
  corridor.duration = seconds((settled_at + 5 * cycle) * 10 / 9)
  var greens = 0, audit = Audit.new(corridor)
  _ = simulation.run(corridor, record => {
    audit.check(record)
    if record.corridor_time >= settled_at and record.event == :enters(:serving(:main, :walk)) {
      late = (record.corridor_time - am.intersections[record.node].offset.units).floor_mod(cycle)
      expect record.is_coordinated and min(late, cycle - late) <= tolerance
      greens += 1
    }
  })

  expect greens >= 3 * 4
  expect audit.violations() == []
}

// Padding takes back nearly all that this plan can cut, so it gains only 77 ms a cycle.
test "a plan that's refused for too little to cut really would be too slow to get in step" {
  oak = Intersection {
    name: "Oak",
    offset: 0,
    main: TurnSeconds { green: 10.251, walk: 0.238, flashing: 0.001, yellow: 0.001, all_red: 0 },
    side: TurnSeconds { green: 1.208, walk: 0.001, flashing: 0.001, yellow: 8.539, all_red: 0.001 },
    drift_ppm: 54_691,
  }

  corridor = Scenario {
    duration: 1_200,
    cycle: 20,
    max_drift_ppm: 54_691,
    uncertainty_limit: 0.02,
    max_correction_percent: 5,
    reference: "Oak",
    intersections: [oak],
  }

  refusal = refusal_of(corridor) else ""
  expect refusal.starts_with("Oak: corrections can cut only 0.572 s")
  expect violations_in(corridor).map(found => found.rule) == [:getting_in_step]
}

test "a signal that keeps in step with the wrong plan is reported" {
  corridor = Scenario { ..validation.parse(sample_file), duration: 900 }
  var intended = copy corridor
  intended.intersections[1].offset = 10.1
  var audit = Audit.new(intended)
  _ = simulation.run(corridor, record => audit.check(record))
  expect audit.violations().map(found => (found.node, found.rule)) == [(1, :getting_in_step)]
}

test "a corridor changes plan and back as main greens begin, with no rule broken" {
  corridor = validation.parse(scheduled_file)
  var changes = List<(Int, Int, Int)>()
  _ = simulation.run(corridor, record => {
    if record.event is :begins(plan) {
      changes.push((record.node, plan, record.corridor_time / 60_000))
    }
  })

  expect changes.sorted() == [(0, 0, 6), (0, 1, 2), (1, 0, 6), (1, 1, 2)]
  expect violations_in(corridor) == []
}

test "a signal that keeps in step with the wrong offset after a change is reported" {
  corridor = Scenario {
    ..validation.parse(scheduled_file.replace("00:06", "01:00")),
    duration: 1_500,
  }

  var intended = copy corridor
  intended.plans[0].intersections[1].offset = 55.1
  var audit = Audit.new(intended)
  _ = simulation.run(corridor, record => audit.check(record))
  expect audit.violations().map(found => (found.node, found.rule)) == [(1, :getting_in_step)]
}

test "a crossing that's a little shorter than the running plan asks is reported" {
  corridor = validation.parse(crossing_file)
  expect violations_in(corridor) == []

  (given, asked) = each((`"walk": 4}`, `"walk": 4.01}`), (`"flashing": 16`, `"flashing": 16.01`))
  var audit = Audit.new(validation.parse(crossing_file.replace(given, asked)))
  _ = simulation.run(corridor, record => audit.check(record))
  expect audit.violations().any(
    found => found.node == 1
      and found.rule is :protected_time
      and 120_000 < found.first_at < 360_000
  )
}

test "someone who steps off the curb under a plan has that plan's time to cross after a crash" {
  var corridor = validation.parse(crossing_file), stepped_off = 0
  _ = simulation.run(corridor, record => {
    is_flashing = record.node == 1 and record.event is :enters(:serving(:side, :flashing))
    if is_flashing and record.at < 360_000 { stepped_off = record.at }
  })

  // It comes back at once, and may crash again as it holds.
  corridor.intersections[1].crashes = [window((stepped_off + 1, 0))]
  if each(false, true) {
    corridor.intersections[1].crashes.push(window((stepped_off + 500, 0)))
  }

  var greens = List<Int>()
  _ = simulation.run(corridor, record => {
    if record.node == 1 and record.event is :enters(:serving(_, :walk)) { greens.push(record.at) }
  })

  expect greens.first_where(at => at > stepped_off) is some(next)
    and 21_000 <= next - stepped_off < 22_000
  expect violations_in(corridor) == []
}

test "a walk and a flashing of nearly an hour each, from two plans, are both given in full" {
  var corridor = Scenario { ..validation.parse(scheduled_file), duration: 12_000 }
  corridor.intersections[1].outages = [Window { at: 0, lasts: 8_000 }]
  var am = copy corridor.plans[0]
  am.cycle = 3_656
  am.intersections[0].side.green = 3_600
  am.intersections[0].main.green = 46
  am.intersections[1].side = TurnRetiming { green: 3_600, walk: 3_588 }
  var pm = NamedPlan { ..am, name: "PM" }
  pm.intersections[1].side = TurnRetiming { green: 3_600, flashing: 3_595 }
  corridor.plans = [am, pm]
  corridor.schedule[1].plan = "PM"
  expect refusal_of(corridor) is none and violations_in(corridor) == []

  var changes = List<Int>()
  _ = simulation.run(corridor, record => {
    if record.node == 1 and record.event is :enters(:serving(:side, _)) { changes.push(record.at) }
  })

  // The spare green is all used up, though the signal joins during the flashing.
  expect List.filled_by(3, n => (changes[n + 1] - changes[n]) / 1_000) == [3_588, 3_595, 0]
}

test "a fast clock that brings a plan in early is reported" {
  var corridor = validation.parse(scheduled_file)
  corridor.intersections[1].drift_ppm = 100_000
  corridor.intersections[1].outages = [Window { at: 1, lasts: 600 }]
  broken = violations_in(corridor).map(violation => (violation.node, violation.rule))
  expect broken.has((1, :no_early_plan)) and not broken.has((1, :scheduled_plan))
}

test "a follower isn't blamed for leaving when the reference's clock is beyond the limit" {
  var corridor = validation.parse(sample_file)
  corridor.intersections[0].drift_ppm = -20_000
  broken = violations_in(corridor).map(violation => (violation.node, violation.rule))
  expect broken.has((1, :covered_error)) and not broken.has((1, :prompt_joining))
}

test "a clock that's far beyond the limit is reported, and takes itself out of coordination" {
  var corridor = validation.parse(sample_file)
  corridor.intersections[1].drift_ppm = 20_000
  broken = violations_in(corridor).map(violation => (violation.node, violation.rule))
  expect broken.has((1, :covered_error)) and broken.has((1, :protected_time))
  expect broken.all(((node, rule)) => node == 1 and rule != :prompt_joining)

  _ = simulation.run(corridor, record => {
    if record.node == 1 and record.at > 11_000 { expect not record.is_coordinated }
  })
}

// Late in each minute, Elm's error is over its uncertainty by a fraction of a millisecond.
test "a run isn't said to keep every rule if its first minute alone breaks one" {
  instant = Delay { min: 0, max: 0 }
  var corridor = Scenario {
    ..validation.parse(sample_file),
    duration: 59.573,
    poll_interval: 60,
    network: Link { to_reference: instant, from_reference: instant },
  }

  corridor.intersections[0].drift_ppm = -100
  corridor.intersections[1].drift_ppm = 145
  expect violations_in(corridor).map(found => found.rule) == [:covered_error]

  corridor.duration = 600
  expect not summary.verdict(corridor, violations_in(corridor)).contains("Every rule held")
}
