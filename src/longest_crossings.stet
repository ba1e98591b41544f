// What's planned for a cycle that begins with no estimate. The audit and the trace go by this,
// which is worked out from the scenario and apart from what the controllers are given.
import ./plan { Street, base }
import ./scenario { Scenario, PlanSeconds }
import ./signal { Interval }

// In milliseconds.
type Crossing { walk: Int = 0, flashing: Int = 0 }

// The longest walks and flashings that base or any scheduled plan has at one intersection.
pub type LongestCrossings { main: Crossing = Crossing {}, side: Crossing = Crossing {} }

// Returns those of each intersection.
pub fn of_each_intersection(scenario: Scenario) -> List<LongestCrossings> {
  scheduled = Set.of(scenario.schedule.map(entry => entry.plan))
  var found = List.filled(scenario.intersections.size, LongestCrossings {})
  for number in 0..=scenario.plans.size {
    if number != base and not scheduled.has(scenario.plan_name(number)) { continue }
    for node, edit longest in found {
      plan = scenario.plan_seconds(node, number)
      for street in Street.all {
        edit crossing = if street is :main { longest.main } else { longest.side }
        crossing.walk = max(crossing.walk, plan.planned_ms(street, :walk))
        crossing.flashing = max(crossing.flashing, plan.planned_ms(street, :flashing))
      }
    }
  }

  found
}

// What's planned for an interval of `plan`, if it has these crossings in place of its own. They
// take up spare green, as far as there is any.
pub fn LongestCrossings.planned_ms(
  self,
  plan: PlanSeconds,
  street: Street,
  interval: Interval,
) -> Int {
  (turn, crossing) = if street is :main { (plan.main, @main) } else { (plan.side, @side) }
  match interval {
    :walk => crossing.walk
    :flashing => crossing.flashing
    :spare_green => max(turn.green.units - crossing.walk - crossing.flashing, 0)
    :yellow | :all_red => plan.planned_ms(street, interval)
  }
}
