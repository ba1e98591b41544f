import ./audit { Audit, Violation }
import ./running_plans { RunningPlans }
import ./runs { for_each_record, violations_in }
import ./samples { sample_file }
import ./scenario { Delay, Link, RandomCrashes, Seconds, Window }
import ./summary
import ./validation

const oak = 0  // The reference.
const elm = 1

// The sample corridor with perfect clocks, where a request takes 30 ms and a reply 10 ms.
fn steady_corridor() -> Scenario {
  var corridor = validation.parse(sample_file)
  corridor.network = Link {
    to_reference: Delay { min: 0.03, max: 0.03 },
    from_reference: Delay { min: 0.01, max: 0.01 },
  }

  for edit intersection in corridor.intersections { intersection.drift_ppm = 0 }
  corridor
}

fn records_of(corridor: Scenario) -> List<Record> {
  var records = List<Record>()
  for_each_record(corridor, record => records.push(record))
  records
}

// The times at which a node starts, crashes, joins and leaves.
fn history(corridor: Scenario, node: Int) -> List<(Int, Event)> {
  records_of(corridor)
    .filter(record => record.node == node and record.event is :starts | :crashes | :joins | :leaves)
    .map(record => (record.at, record.event))
}

test "a follower joins after one round trip, and is off by half the difference in the delays" {
  expect history(steady_corridor(), elm) == [(0, :starts), (40, :joins)]
  joined = records_of(steady_corridor()).first_where(r => r.node == elm and r.event is :joins)
  accuracy = joined?.accuracy else panic("it has joined")
  expect accuracy.uncertainty == 23
  expect (accuracy.error - 10 * million).abs() <= million
}

test "the greens fall into a wave" {
  greens = records_of(steady_corridor())
    .filter(record => record.at >= 480_000 and record.event == :enters(:serving(:main, :walk)))
    .map(record => (record.node, (record.at + 50) / 100))
  expect greens == [(oak, 4_800), (elm, 4_900), (oak, 5_400), (elm, 5_500)]
}

test "an outage at either end takes a follower out of coordination until it's over" {
  var corridor = steady_corridor()
  corridor.intersections[each(oak, elm)].outages = [Window { at: 5, lasts: 500 }]
  expect history(corridor, elm) is [(0, :starts), (40, :joins), (left, :leaves), (510_040, :joins)]
    and 380_000 < left < 400_000
}

type Tick = Int where 0 <= it <= 20

// The times are small, so that outages often overlap, touch, repeat or last no time.
test "a controller is cut off just while one of its outages lasts" (outages: List<(Tick, Tick)>) {
  var corridor = steady_corridor()
  corridor.intersections[elm].outages =
    outages.map(((at, lasts)) => Window { at: Seconds.units(at), lasts: Seconds.units(lasts) })
  simulation = Simulation.new(corridor)
  for now in 0..=41 {
    expect simulation.is_cut_off(elm, now) == outages.any(((at, lasts)) => at <= now < at + lasts)
    expect not simulation.is_cut_off(oak, now)
  }
}

test "a crashed follower comes back when the last of its overlapping crashes ends" {
  var corridor = steady_corridor()
  corridor.intersections[elm].crashes = [
    Window { at: 110, lasts: 5 },
    Window { at: 100, lasts: 30 },
  ]
  expect history(corridor, elm)[2..] == [(100_000, :crashes), (130_000, :starts), (130_040, :joins)]
}

test "a reply that's in flight across a restart isn't used" {
  var corridor = steady_corridor()
  corridor.intersections[elm].crashes = [Window { at: 0.02, lasts: 0 }]
  expect records_of(corridor)
    .any(r => r.at == 40 and r.event == :hears(:from_another_boot, :asked_before_restart))
  expect history(corridor, elm) == [(0, :starts), (20, :crashes), (20, :starts), (60, :joins)]
}

// When Elm hears each reply in the first ten seconds, and what that reply really is.
fn replies(corridor: Scenario) -> List<(Int, Freshness)> {
  records_of(Scenario { ..corridor, duration: 10 }).filter_map(record => {
    if record.event is :hears(_, freshness) { (record.at, freshness) } else { none }
  })
}

test "a reply is fresh only the first time that it's heard" {
  // The request arrives twice, and each of its two replies does too.
  var corridor = steady_corridor()
  corridor.network.repeat_percent = 100
  expect replies(corridor) == [(40, :fresh), (40, :heard_before), (40, :fresh), (40, :heard_before)]
}

test "if an outage swallows a reply, its later copy is fresh" (seed: Int) {
  var corridor = Scenario { ..steady_corridor(), seed }
  corridor.network.repeat_percent = 100
  corridor.network.from_reference = Delay { min: 0.01, max: 9 }
  heard = replies(corridor)
  expect heard.size == 4 and heard[0].1 == :fresh and heard[3].1 == :heard_before
  if heard[0].0 == heard[1].0 { return }

  corridor.intersections[elm].outages = [Window { at: Seconds.units(heard[0].0), lasts: 0.001 }]
  expect replies(corridor).size == 3
  expect replies(corridor).count(((_, freshness)) => freshness == :fresh) == 2
}

test "followers ride out a short crash of the reference" {
  var corridor = steady_corridor()
  corridor.intersections[oak].crashes = [Window { at: 100, lasts: 60 }]
  expect history(corridor, oak)[2..] == [(100_000, :crashes), (160_000, :starts), (160_000, :joins)]
  expect history(corridor, elm) == [(0, :starts), (40, :joins)]
}

// A verdict means little if the trouble never happens, or nobody is looking when it does.
test "a clock's rate wanders right across the limit, and never beyond it" {
  var simulation = Simulation.new(validation.parse(sample_file)), rates = List<Int>()
  for _ in 0..5_000 {
    simulation.wander()
    rates.push(simulation.nodes[elm].oscillator.drift)
  }

  expect rates.min() == -100 and rates.max() == 100
}

test "clocks start at rates across the limit, and change them as the run goes on" {
  corridor = Scenario { ..validation.parse(sample_file), max_drift_ppm: 10_000 }
  var first_gains = List<Int>(), changes = 0
  for seed in 0..40 {
    readings = records_of(Scenario { ..corridor, seed, duration: 120 })
      .filter(record => record.node == oak and (record.at + 1) % 60_000 == 0)
      .map(record => record.reading)
    first_gains.push(readings[0] - 59_999)
    if (readings[readings.size - 1] - 2 * readings[0]).abs() > 5 { changes += 1 }
  }

  // The limit is 600 ms a minute.
  expect first_gains.any(gain => gain < -450) and first_gains.any(gain => gain > 450)
  expect first_gains.all(gain => gain.abs() <= 600) and changes > 30
}

test "random crashes go on all through a run, and only the reference's clock survives them" {
  random_crashes = RandomCrashes { mean_uptime: 25, lasts: 5 }
  records = records_of(Scenario { ..steady_corridor(), duration: 3_000, random_crashes })
  node = each(oak, elm)
  starts = records.filter(record => record.node == node and record.event is :starts)
  expect 85 <= starts.size <= 115

  clock_errors = Set.of(starts.map(record => record.reading - record.at))
  expect clock_errors.size == if node == oak { 1 } else { starts.size }
}

test "an intersection's own network replaces the corridor's" {
  var corridor = steady_corridor()
  corridor.intersections[elm].network = Link {
    to_reference: Delay { min: 0.005, max: 0.005 },
    from_reference: Delay { min: 0.002, max: 0.002 },
  }

  expect history(corridor, elm) == [(0, :starts), (7, :joins)]
}

test "trouble that's asked for at any intersection either shows in the run or is refused" {
  trouble = each(
    `"drift_ppm": 5000`,
    `"crashes": [{"at": 100, "lasts": 30}]`,
    `"outages": [{"at": 100, "lasts": 30}]`,
    `"network": {"loss_percent": 100}`,
    `"network": {"repeat_percent": 100}`,
    `"network": {"straggler_percent": 100}`,
    `"network": {"to_reference": {"min": 1, "max": 1}}`,
    `"network": {"from_reference": {"min": 1, "max": 1}}`,
  )
  (reference, name) = (each("Oak", "Elm"), each("Oak", "Elm"))
  healthy = sample_file.replace(`"reference": "Oak"`, "\"reference\": \"{reference}\"")
  field = "\"name\": \"{name}\""
  troubled = validation.parse(healthy.replace(field, "{field}, {trouble}")) catch e {
    expect name == reference and trouble.starts_with(`"network"`)
    expect e.message.starts_with("{name}: ")
    return
  }

  is_ignored = records_of(troubled) == records_of(validation.parse(healthy))
  expect not is_ignored
}

test "a controller is looked at just before each thing that happens to it, and at the end" {
  var corridor = validation.parse(sample_file)
  node = each(oak, elm)
  corridor.intersections[node].crashes = [Window { at: 100, lasts: 30 }]
  var last_seen = 0
  for record in records_of(corridor).filter(record => record.node == node) {
    if record.event is not :observed { expect record.at - last_seen <= 1 }
    last_seen = record.at
  }

  expect last_seen == 599_999
}

test "a run ends at the corridor time that the reference's clock then shows" {
  var corridor = steady_corridor()
  corridor.intersections[oak].drift_ppm = 100
  expect run(corridor, _ => {}) == 600_060
}

test "a seed repeats its run, and another seed doesn't" {
  corridor = validation.parse(sample_file)
  expect records_of(corridor) == records_of(corridor)
  expect records_of(corridor) != records_of(Scenario { ..corridor, seed: 2 })
}

// A slow model of a run's audit, which looks at every controller in every millisecond.
fn violations_at_any_millisecond(corridor: Scenario) -> List<Violation> {
  var simulation = Simulation.new(corridor)
  var audit = Audit.new(corridor), plans = RunningPlans.new(corridor)
  for now in 0..corridor.duration.units {
    simulation.now = now
    while simulation.queue.peek()?.at == now and simulation.queue.pop(is_sooner) is some(next) {
      simulation.perform(next.action)
    }

    for node in 0..simulation.nodes.size { simulation.record(node, :observed) }
    for report in simulation.reports {
      if report is :record(record) { audit.check(record, plans.follow(record)) }
    }

    simulation.reports.clear()
  }

  audit.violations()
}

type Limit = Int where 0 <= it <= 20_000
type Lag = Int where 0 <= it <= 2
type Excess = Int where -1_000 <= it <= 1_000

// The lapses that are easiest to miss come from a quick link, and two clocks that part at about the
// fastest rate allowed. Either clock may be the fast one, and either may be beyond the limit.
test "if the verdict is that every rule held, it held in every millisecond" (
  seed: Int,
  limit: Limit,
  lag: Lag,
  excess: Excess,
) {
  set_time_limit(120s)
  delay = Delay { min: 0, max: Seconds.units(lag) }
  var corridor = Scenario {
    ..validation.parse(sample_file),
    seed,
    duration: 20,
    max_drift_ppm: limit,
    poll_interval: 4,
    network: Link { to_reference: delay, from_reference: delay },
  }

  sign = each(-1, 1)
  (first, second) = each((oak, elm), (elm, oak))
  corridor.intersections[first].drift_ppm = sign * (limit + excess)
  corridor.intersections[second].drift_ppm = -sign * limit

  all_held = summary.verdict(corridor, violations_in(corridor)).contains("Every rule held")
  if all_held { expect violations_at_any_millisecond(corridor) == [] }
  if (limit + excess).abs() <= limit { expect all_held }
}
