// Runs a corridor's controllers against drifting clocks, crashes and the network, and reports what
// an all-knowing observer would see. A scenario and its seed always give the same run.
import random { Rng }
import ./clock { million }
import ./controller { Controller, Receipt, Reply, Request }
import ./network { Direction, Outages }
import ./oscillator { Oscillator }
import ./scenario { Drift, Scenario }
import ./schedule { day }
import ./settings { Settings }
import ./setup
import ./signal { Phase }

// What a reply really is to the controller that hears it, whatever that controller makes of it.
pub type Freshness = fresh | heard_before | asked_before_restart

pub type Event =
  | starts
  | crashes
  | begins(plan: Int)  // A change of plan, which comes just before main's green.
  | enters(Phase)
  | joins
  | leaves
  | asks(copies: Int)  // How many copies of the request got onto the network.
  | answers(asker: Int, copies: Int)
  | hears(Receipt, Freshness)
  | observed  // Nothing happened. This is the last millisecond before something might.

// A controller's stated offset and uncertainty in milliseconds, and its true error in nanoseconds.
pub data Accuracy { offset: Int, uncertainty: Int, error: Int }

// An event at one intersection, and how things stood just after it.
pub data Record {
  at: Int,    // Real time, in milliseconds.
  node: Int,  // The intersection's position in the scenario.
  event: Event,
  corridor_time: Int,
  reading: Int,  // What the intersection's own clock shows.
  is_coordinated: Bool,
  accuracy: Accuracy?,  // This is none for a controller that's down or has no estimate.
}

pub type Message = request(asker: Int) | reply

// Why a controller missed a message. One that's both down and cut off counts as down.
pub type Absence = cut_off | down

// A message that reached a controller that couldn't take it. This is no Record, and is only for the
// trace. The controller knows nothing of it and isn't woken, so if it's due to leave coordination
// in this very millisecond, it still shows as coordinated, with too much uncertainty.
pub data Miss {
  at: Int,
  node: Int,
  message: Message,
  absence: Absence,
  is_coordinated: Bool,
  accuracy: Accuracy?,
}

pub type Report = record(Record) | miss(Miss)

// Actions carry what the simulator knows of a message beside it, so that nothing that a controller
// writes decides whether a reply is fresh. `boot` is the asker's when it asked.
type Action =
  | boot(node: Int)
  | crash(node: Int, lasts: Int)
  | crash_at_random(node: Int)
  | wake(node: Int)
  | deliver_request(from: Int, boot: Int, Request)
  | deliver_reply(to: Int, boot: Int, is_repeat: Bool, Reply)
  | wander

// `order` breaks ties, so that actions due together happen in the order they were scheduled.
type Scheduled { at: Int, order: Int, action: Action }

fn is_sooner(a: Scheduled, b: Scheduled) -> Bool { (a.at, a.order) < (b.at, b.order) }

type Node {
  settings: Settings,
  oscillator: Oscillator,
  outages: Outages,
  controller: Controller? = none,  // This is none while it's down.
  boots: Int = 0,
  down_until: Int = 0,
  wake_at: Int? = none,  // A wake that was scheduled for any other time is out of date.
  observed_until: Int = 0,
}

type Simulation {
  scenario: Scenario,
  reference: Int,
  rng: Rng,
  nodes: List<Node> = [],
  queue: Heap<Scheduled> = Heap(),
  scheduled_count: Int = 0,
  now: Int = 0,
  reports: List<Report> = [],
}

const wander_interval = 60_000

fn Simulation.new(scenario: Scenario) -> Simulation {
  reference = scenario.find(scenario.reference) else panic("parse checks the reference")
  var simulation = Simulation { scenario, reference, rng: random.new(scenario.seed) }
  schedule = scenario.numbered_schedule()
  for node, intersection in scenario.intersections {
    limit = scenario.max_drift_ppm
    drift: Drift = intersection.drift_ppm else simulation.rng.between(-limit, limit)
    outages = Outages.new(intersection.outages)
    settings = setup.settings_for(scenario, node, schedule)
    simulation.nodes.push(Node { settings, oscillator: Oscillator.new(0, 0, drift), outages })
    simulation.schedule(0, :boot(node))
    for crash in intersection.crashes {
      simulation.schedule(crash.at.units, :crash(node, crash.lasts.units))
    }

    simulation.schedule_random_crash(node)
  }

  simulation.schedule(wander_interval, :wander)
  simulation
}

fn Simulation.schedule(edit self, at: Int, take action: Action) {
  require at >= @now

  @queue.push(Scheduled { at, order: @scheduled_count, action }, is_sooner)
  @scheduled_count += 1
}

fn Simulation.schedule_random_crash(edit self, node: Int) {
  crashes = @scenario.random_crashes else return
  uptime = @rng.between(1, 2 * crashes.mean_uptime.units - 1)
  @schedule(@nodes[node].down_until + uptime, :crash_at_random(node))
}

// Every record is built here, so the call that `inline` saves is measurable.
inline fn Simulation.record_of(self, at: Int, node: Int, take event: Event) -> Record {
  corridor_clock = @nodes[@reference].oscillator
  reading = @nodes[node].oscillator.reading(at)
  var is_coordinated = false, accuracy: Accuracy? = none
  if @nodes[node].controller is some(running) {
    is_coordinated = running.is_coordinated
    accuracy = running.knowledge.estimate(reading).map(estimate => Accuracy {
      offset: estimate.offset,
      uncertainty: estimate.uncertainty,
      error: (reading + estimate.offset) * million - corridor_clock.exact(at),
    })
  }

  corridor_time = corridor_clock.reading(at)
  Record { at, node, event, corridor_time, reading, is_coordinated, accuracy }
}

fn Simulation.record_at(edit self, at: Int, node: Int, take event: Event) {
  @reports.push(:record(@record_of(at, node, event)))
}

fn Simulation.record(edit self, node: Int, take event: Event) { @record_at(@now, node, event) }

// Call this before anything changes at a node. Apart from rounding, its error and its uncertainty
// have moved in straight lines since the last change, so the last millisecond is about their worst.
fn Simulation.observe(edit self, node: Int) {
  if @nodes[node].observed_until < @now { @record_at(@now - 1, node, :observed) }
  @nodes[node].observed_until = @now
}

fn Simulation.is_cut_off(self, node: Int, at: Int) -> Bool { @nodes[node].outages.cover(at) }

// Sends a message over a follower's link, and returns how many copies of it are on their way.
// `delivery` is told whether an earlier copy will have got through.
fn Simulation.send(
  edit self,
  follower: Int,
  direction: Direction,
  delivery: fn(Bool) -> Action,
) -> Int {
  (sender, receiver) = if direction is :to_reference {
    (follower, @reference)
  } else {
    (@reference, follower)
  }

  if @is_cut_off(sender, @now) { return 0 }
  link = @scenario.intersections[follower].network else @scenario.network
  var delays = network.draw_delays(link, direction, edit @rng), is_repeat = false
  delays.sort()
  for delay in delays {
    @schedule(@now + delay, delivery(is_repeat))
    if not @is_cut_off(receiver, @now + delay) { is_repeat = true }
  }

  delays.size
}

fn Simulation.record_mode_change(edit self, node: Int, was_coordinated: Bool, is_now: Bool) {
  if is_now != was_coordinated {
    @record(node, if is_now { :joins } else { :leaves })
  }
}

// Lets a controller do whatever is due, and sets its alarm for the next thing.
fn Simulation.step(edit self, node: Int) {
  oscillator = @nodes[node].oscillator
  edit running = @nodes[node].controller else return
  was_coordinated = running.is_coordinated
  (old_plan, old_phase) = (running.plan_number, running.signal.phase)
  request = running.step(oscillator.reading(@now))
  is_coordinated = running.is_coordinated
  (plan, phase) = (running.plan_number, running.signal.phase)
  wake_at = oscillator.time_of(running.next_deadline(), from: @now)

  @record_mode_change(node, was_coordinated, is_coordinated)
  if plan != old_plan { @record(node, :begins(plan)) }
  if phase != old_phase { @record(node, :enters(phase)) }
  if request is some(asked) {
    boot = @nodes[node].boots
    copies = @send(node, :to_reference, _ => :deliver_request(node, boot, asked))
    @record(node, :asks(copies))
  }

  if @nodes[node].wake_at != wake_at { @schedule(wake_at, :wake(node)) }
  @nodes[node].wake_at = wake_at
}

fn Simulation.boot(edit self, node: Int) {
  // When crashes overlap, only the one that ends last brings the controller back.
  if @nodes[node].controller is not none or @now < @nodes[node].down_until { return }
  @observe(node)

  // The reference's clock has a battery. Any other comes up showing an arbitrary time.
  role: controller.Role = if node == @reference { :reference } else { :follower }
  edit hardware = @nodes[node]
  if role is :follower {
    hardware.oscillator = Oscillator.new(@now, @rng.below(day * million), hardware.oscillator.drift)
  }

  hardware.boots += 1
  reading = hardware.oscillator.reading(@now)
  hardware.controller = Controller.start(hardware.settings, role, hardware.boots, reading)
  @record(node, :starts)
  @step(node)
}

fn Simulation.crash(edit self, node: Int, lasts: Int) {
  @observe(node)
  @nodes[node].down_until = max(@nodes[node].down_until, @now + lasts)
  @schedule(@now + lasts, :boot(node))
  if @nodes[node].controller.take() is not none { @record(node, :crashes) }
}

fn Simulation.miss(edit self, node: Int, message: Message) {
  Record { at, is_coordinated, accuracy, .. } = @record_of(@now, node, :observed)
  absence: Absence = if @nodes[node].controller is none { :down } else { :cut_off }
  @reports.push(:miss(Miss { at, node, message, absence, is_coordinated, accuracy }))
}

fn Simulation.deliver_request(edit self, from: Int, boot: Int, request: Request) {
  if @is_cut_off(@reference, @now) { return @miss(@reference, :request(from)) }
  @observe(@reference)
  running = @nodes[@reference].controller else return @miss(@reference, :request(from))
  reply = running.answer(request, @nodes[@reference].oscillator.reading(@now))
  copies = @send(from, :from_reference, is_repeat => :deliver_reply(from, boot, is_repeat, reply))
  @record(@reference, :answers(from, copies))
}

fn Simulation.deliver_reply(edit self, node: Int, boot: Int, is_repeat: Bool, reply: Reply) {
  if @is_cut_off(node, @now) { return @miss(node, :reply) }
  @observe(node)
  reading = @nodes[node].oscillator.reading(@now)
  edit running = @nodes[node].controller else return @miss(node, :reply)
  was_coordinated = running.is_coordinated
  receipt = running.receive(reply, reading)
  is_coordinated = running.is_coordinated

  var freshness: Freshness = if is_repeat { :heard_before } else { :fresh }
  if boot != @nodes[node].boots { freshness = :asked_before_restart }
  @record(node, :hears(receipt, freshness))
  @record_mode_change(node, was_coordinated, is_coordinated)
  @step(node)
}

// Moves each clock's rate by up to a tenth of the limit, as a change of temperature would.
fn Simulation.wander(edit self) {
  for node in 0..@nodes.size { @observe(node) }

  limit = @scenario.max_drift_ppm
  for node in 0..@nodes.size {
    if @scenario.intersections[node].drift_ppm is not none { continue }
    edit oscillator = @nodes[node].oscillator
    change = @rng.between(-limit.ceil_div(10), limit.ceil_div(10))
    oscillator.set_drift(@now, (oscillator.drift + change).clamp(-limit, limit))
    @step(node)
  }

  @schedule(@now + wander_interval, :wander)
}

fn Simulation.perform(edit self, action: Action) {
  match action {
    :boot(node) => @boot(node)
    :crash(node, lasts) => @crash(node, lasts)
    :crash_at_random(node) => {
      crashes = @scenario.random_crashes else panic("only scheduled if there are random crashes")
      @crash(node, crashes.lasts.units)
      @schedule_random_crash(node)
    }
    :wake(node) => if @nodes[node].wake_at == @now {
      @nodes[node].wake_at = none
      @observe(node)
      @step(node)
    }
    :deliver_request(from, boot, request) => @deliver_request(from, boot, request)
    :deliver_reply(to, boot, is_repeat, reply) => @deliver_reply(to, boot, is_repeat, reply)
    :wander => @wander()
  }
}

// Runs the scenario to its end, and passes on each record and each miss as it's made. Returns the
// corridor time at the end.
pub fn run<E>(scenario: Scenario, handle: fn(Report) fails E) -> Int {
  var simulation = Simulation.new(scenario)
  while simulation.queue.pop(is_sooner) is some(next) and next.at < scenario.duration.units {
    simulation.now = next.at
    simulation.perform(next.action)
    for report in simulation.reports { handle(report) }
    simulation.reports.clear()
  }

  simulation.now = scenario.duration.units
  for node in 0..simulation.nodes.size { simulation.observe(node) }
  for report in simulation.reports { handle(report) }
  simulation.nodes[simulation.reference].oscillator.reading(simulation.now)
}
