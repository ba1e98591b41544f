// Checks a run against the rules in NOTES.md. It sees real time and true errors, takes its numbers
// from the scenario file and calls none of the controller's code, so it doesn't share its mistakes.
import ./changes { Changes }
import ./clock { million }
import ./pace { Pace }
import ./plan { Street }
import ./running_plans { RunningPlan }
import ./scenario { Scenario, PlanSeconds }
import ./signal { Interval, Phase }
import ./simulation { Record }

pub table Rule        | broken: Str {
  protected_time      | "a yellow, an all-red or a crossing was cut short"
  enough_padding      | "a yellow, an all-red or a crossing wasn't padded enough for the fastest clock"
  phase_order         | "the lights changed out of order"
  covered_error       | "the true error was more than the stated uncertainty"
  growing_uncertainty | "the uncertainty didn't grow enough between fresh exchanges"
  justified_mode      | "it was in coordination while too unsure of the time"
  prompt_joining      | "it was out of coordination when it could have known the time well enough"
  own_cycle           | "a green strayed from the plan while it ran its own cycle"
  restart_hold        | "it gave a green too soon after starting"
  bounded_phase       | "a phase ran longer, or a green shorter, than the plan allows"
  getting_in_step     | "it was in coordination, but didn't get in step or stay there"
  change_at_green     | "it changed plan other than as a main green began"
  scheduled_plan      | "it didn't take the plan that was due at the earliest time it could be"
  no_early_plan       | "it changed to a plan before that entry's time had come"
  entry_order         | "it went back to an earlier entry without restarting"
}

pub data Violation { node: Int, rule: Rule, first_at: Int, count: Int }

// What the audit has seen of a running controller since it started.
type Watch {
  is_reference: Bool,
  has_bad_clock: Bool,  // Whether its clock or the reference's is set to drift beyond the limit.
  changes: Changes = Changes.new(),
  phase: Phase = :starting,
  planned: Int,  // How long this phase is meant to last, before any padding or correction.
  since: Int,
  since_reading: Int,
  is_coordinated: Bool = false,
  pace: Pace? = none,                 // This is none while it runs its own cycle.
  was_steered: Bool = false,          // Whether it has been in coordination during this phase.
  last_exchange: (Int, Int)? = none,  // The time of the latest, and the uncertainty that it left.
  uncertainty: Int = 0,               // As last stated.
}

pub type Audit {
  scenario: Scenario,
  reference: Int,
  watches: List<Watch?>,
  found: Map<(Int, Rule), Violation> = Map(),
}

pub fn Audit.new(scenario: Scenario) -> Audit {
  reference = scenario.find(scenario.reference) else panic("parse checks the reference")
  watches: List<Watch?> = List.filled(scenario.intersections.size, none)
  Audit { scenario, reference, watches }
}

// Returns each rule that an intersection broke, in the order that they were first broken.
pub fn Audit.violations(self) -> List<Violation> { @found.values() }

fn phase_after(phase: Phase) -> Phase {
  :serving(street, interval) = phase else return :serving(:main, :walk)
  if Interval.all.get(Int(interval) + 1) is some(next) { return :serving(street, next) }
  :serving(if street is :main { Street.side } else { Street.main }, :walk)
}

// Returns how long an intersection has to hold all red as it starts. It may have crashed during
// either street's crossing, under base or any plan in the schedule.
fn restart_hold(running: RunningPlan) -> Int {
  clearing = [Interval.flashing, :yellow, :all_red]
  max(
    clearing.sum(interval => running.longest_crossings.planned_ms(running.plan, :main, interval)),
    clearing.sum(interval => running.longest_crossings.planned_ms(running.plan, :side, interval)),
  )
}

// The least and the most real time that a phase may take, and the rule that says so.
type Allowance { least: Int, most: Int, too_short: Rule, too_long: Rule = :bounded_phase }

fn allowance(scenario: Scenario, plan: PlanSeconds, watch: Watch) -> Allowance {
  planned = watch.planned
  :serving(street, :spare_green) = watch.phase else {
    too_short: Rule = if watch.phase is :starting { :restart_hold } else { :protected_time }
    return Allowance { least: planned, most: planned + slack(scenario, planned), too_short }
  }

  green = (if street is :main { plan.main } else { plan.side }).green.units
  change = if watch.was_steered { green * scenario.max_correction_percent / 100 } else { 0 }
  rule: Rule = if watch.was_steered { :bounded_phase } else { :own_cycle }
  leeway = change + slack(scenario, planned + change)
  Allowance { least: planned - leeway, most: planned + leeway, too_short: rule, too_long: rule }
}

// How far padding, a drifting clock and whole-millisecond readings can move a timed span.
fn slack(scenario: Scenario, span: Int) -> Int { 3 * scenario.max_drift_ppm * span / million + 5 }

// The simulator acts on whole milliseconds, which would hide a phase that's short by less than one.
// So this takes the worst that the same readings allow: a phase that began just before its clock
// ticked and ended just as it did, on the fastest clock. It compares nanoseconds of that clock.
fn surely_lasts(scenario: Scenario, ticks: Int, span: Int) -> Bool {
  (ticks - 1) * million >= span * (million + scenario.max_drift_ppm)
}

fn check_lights(
  scenario: Scenario,
  plan: PlanSeconds,
  edit watch: Watch,
  record: Record,
  broke: fn(Rule),
) {
  if record.is_coordinated { watch.was_steered = true }
  allowed = allowance(scenario, plan, watch)
  lasted = record.at - watch.since
  if lasted > allowed.most { broke(allowed.too_long) }

  :enters(phase) = record.event else return
  if lasted < allowed.least { broke(allowed.too_short) }
  is_protected = watch.phase is not :serving(_, :spare_green)
  if is_protected
      and not surely_lasts(scenario, record.reading - watch.since_reading, allowed.least) {
    broke(:enough_padding)
  }

  if phase != phase_after(watch.phase) { broke(:phase_order) }
  watch = Watch {
    ..watch,
    phase,
    since: record.at,
    since_reading: record.reading,
    was_steered: record.is_coordinated,
  }
}

fn check_mode(scenario: Scenario, edit watch: Watch, record: Record, broke: fn(Rule)) {
  was_coordinated = replace(edit watch.is_coordinated, record.is_coordinated)
  accuracy = record.accuracy else {
    if record.is_coordinated { broke(:justified_mode) }

    // Only a bad clock excuses having no estimate after an exchange.
    has_exchanged = watch.last_exchange is not none or record.event is :hears(_, :fresh)
    if has_exchanged and not watch.has_bad_clock { broke(:prompt_joining) }
    return
  }

  limit = scenario.uncertainty_limit.units
  bar = if was_coordinated {
    limit
  } else {
    scenario.rejoin_uncertainty?.units else (limit * 80 / 100)
  }

  if record.is_coordinated {
    if accuracy.uncertainty > bar { broke(:justified_mode) }
  } else if accuracy.uncertainty <= bar and record.event is not :starts {
    broke(:prompt_joining)
  }
}

fn check_clock(scenario: Scenario, edit watch: Watch, record: Record, broke: fn(Rule)) {
  accuracy = record.accuracy else return
  if accuracy.error.abs() > accuracy.uncertainty * million { broke(:covered_error) }
  if watch.is_reference { return }

  // Only the simulator knows whether a reply is fresh, so the controller's receipt is ignored.
  if record.event is :hears(_, :fresh) {
    watch.last_exchange = (record.at, accuracy.uncertainty)
  } else if accuracy.uncertainty < watch.uncertainty {
    broke(:growing_uncertainty)
  }

  watch.uncertainty = accuracy.uncertainty
  some((exchanged_at, uncertainty_then)) = watch.last_exchange else {
    if record.is_coordinated { broke(:justified_mode) }
    return
  }

  // Its own clock and the reference's may drift opposite ways. A millisecond is left for rounding.
  drifted = 2 * (record.at - exchanged_at) * scenario.max_drift_ppm / million
  if accuracy.uncertainty < uncertainty_then + max(drifted - 1, 0) { broke(:growing_uncertainty) }
}

fn check_pace(
  scenario: Scenario,
  plan: PlanSeconds,
  edit watch: Watch,
  record: Record,
  broke: fn(Rule),
) {
  if record.is_coordinated and record.accuracy is some(accuracy) {
    var pace = watch.pace else Pace.new(accuracy)
    if not pace.check(scenario, plan, record, accuracy) { broke(:getting_in_step) }
    watch.pace = pace
  } else {
    watch.pace = none
  }
}

// Pass this every record of a run, in order.
pub fn Audit.check(edit self, record: Record, running: RunningPlan) {
  node = record.node
  if record.event is :starts {
    has_bad_clock = [node, @reference].any(owner => @scenario.drift_beyond_limit(owner) is not none)
    @watches[node] = Watch {
      is_reference: node == @reference,
      has_bad_clock,
      planned: restart_hold(running),
      since: record.at,
      since_reading: record.reading,
    }
  }

  if record.event is :crashes { @watches[node] = none }
  edit watch = @watches[node] else return

  // A new plan has its own place in the cycle, so getting in step starts again.
  if record.event is :begins(_) { watch.pace = none }

  var broken = List<Rule>()
  check_lights(@scenario, running.plan, edit watch, record, rule => broken.push(rule))
  check_mode(@scenario, edit watch, record, rule => broken.push(rule))
  check_clock(@scenario, edit watch, record, rule => broken.push(rule))
  check_pace(@scenario, running.plan, edit watch, record, rule => broken.push(rule))
  watch.changes.check(@scenario, running.number, record, rule => broken.push(rule))
  if record.event is :enters(:serving(street, interval)) {
    watch.planned = running.planned_ms(street, interval)
  }

  for rule in broken {
    first = Violation { node, rule, first_at: record.at, count: 0 }
    @found.get_or_insert((node, rule), first).count += 1
  }
}
