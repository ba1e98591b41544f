// The audit's check that a coordinated signal gets back in step, and stays there. Like the rest of
// the audit, it takes its numbers from the scenario, and doesn't care which way a correction goes.
import ./clock { million }
import ./plan { Street }
import ./scenario { Scenario, PlanSeconds }
import ./simulation { Accuracy, Record }

// What the audit has seen of a controller since it last joined coordination or changed plan.
pub type Pace {
  offset: Int,            // Its estimate, as last stated.
  moved: Int = 0,         // How far that has moved, there and back, since main's green last began.
  calm_cycles: Int = 0,   // How many cycles in a row have slipped little enough to win back.
  turns_astray: Int = 0,  // How many greens in a row have ended far from the plan.
}

pub fn Pace.new(accuracy: Accuracy) -> Pace { Pace { offset: accuracy.offset } }

// How much a cycle's corrections may cut from its greens, and how much they may add.
type Reach { cut: Int, stretch: Int }

fn reach_of(scenario: Scenario, plan: PlanSeconds) -> Reach {
  var reach = Reach { cut: 0, stretch: 0 }
  for turn in [plan.main, plan.side] {
    share = turn.green.units * scenario.max_correction_percent / 100
    reach.cut += min(share, (turn.green - turn.walk - turn.flashing).units)
    reach.stretch += share
  }

  reach
}

// Cutting and stretching between them have a whole cycle to cover, and slips may undo half of each.
// Three more allow for joining partway through a cycle, and for setting off the wrong way.
fn cycles_allowed(plan: PlanSeconds, reach: Reach) -> Int {
  (2 * plan.cycle.units).ceil_div(max(reach.cut + reach.stretch, 1)) + 3
}

// How far a corridor time is from this point in the intersection's cycle, either way.
fn distance(plan: PlanSeconds, point: Int, time: Int) -> Int {
  late = (time - plan.offset.units - point).floor_mod(plan.cycle.units)
  min(late, plan.cycle.units - late)
}

// What a cycle loses at this rate of drift, and at up to 3 ms for each of its ten intervals.
fn loss(plan: PlanSeconds, drift_ppm: Int) -> Int {
  drift_ppm * plan.cycle.units / million + 10 * 3
}

// However its estimate jumps about, a signal has to come back to the plan in true corridor time.
fn Pace.end_green(
  edit self,
  scenario: Scenario,
  plan: PlanSeconds,
  record: Record,
  street: Street,
) -> Bool {
  (main, side) = (plan.main, plan.side)
  due = if street is :main {
    main.green
  } else {
    main.green + main.yellow + main.all_red + side.green
  }

  // A cycle loses its padding, and up to half as much again as two clocks can part in its time.
  limit = scenario.uncertainty_limit.units
  tolerance = limit + loss(plan, 5 * scenario.max_drift_ppm)
  is_near = distance(plan, due.units, record.corridor_time) <= tolerance
  @turns_astray = if is_near { 0 } else { @turns_astray + 1 }

  // The estimate may be as far out as the limit, and finding that out takes some cutting too.
  reach = reach_of(scenario, plan)
  @turns_astray <= 2 * (cycles_allowed(plan, reach) + (2 * limit).ceil_div(max(reach.cut, 1)))
}

// Once its estimate has been calm for long enough, every main green has to begin on time by that
// estimate, give or take what the last cycle slipped. The estimate's own error is checked apart.
fn Pace.begin_cycle(edit self, scenario: Scenario, plan: PlanSeconds, record: Record) -> Bool {
  reach = reach_of(scenario, plan)
  slip = loss(plan, scenario.max_drift_ppm) + replace(edit @moved, 0)
  @calm_cycles = if 2 * slip <= reach.cut { @calm_cycles + 1 } else { 0 }

  @calm_cycles < cycles_allowed(plan, reach) or distance(plan, 0, record.reading + @offset) <= slip
}

// Pass this every record of a coordinated controller. Returns false if it has been out of step for
// too long.
pub fn Pace.check(
  edit self,
  scenario: Scenario,
  plan: PlanSeconds,
  record: Record,
  accuracy: Accuracy,
) -> Bool {
  @moved += (accuracy.offset - @offset).abs()
  @offset = accuracy.offset
  match record.event {
    :enters(:serving(street, :yellow)) => @end_green(scenario, plan, record, street)
    :enters(:serving(:main, :walk)) => @begin_cycle(scenario, plan, record)
    else => true
  }
}
