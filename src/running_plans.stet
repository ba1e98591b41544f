// Follows which plan each intersection is running, for the audit, the summary and the trace. It
// goes by the records and the scenario alone, so the audit can rely on it.
import ./longest_crossings { LongestCrossings }
import ./plan { Street, base }
import ./scenario { PlanSeconds, Scenario }
import ./signal { Interval }
import ./simulation { Record }

pub type RunningPlan {
  pub readonly number: Int = base,
  pub readonly plan: PlanSeconds,
  pub readonly longest_crossings: LongestCrossings,
  has_longest_crossings: Bool = false,  // Whether this cycle began with no estimate.
}

// What's planned for an interval in this cycle, before any padding or correction.
pub fn RunningPlan.planned_ms(self, street: Street, interval: Interval) -> Int {
  if @has_longest_crossings {
    @longest_crossings.planned_ms(@plan, street, interval)
  } else {
    @plan.planned_ms(street, interval)
  }
}

fn RunningPlan.change_to(edit self, scenario: Scenario, node: Int, number: Int) {
  @number = number
  @plan = scenario.plan_seconds(node, number)
}

pub type RunningPlans { scenario: read Scenario, by_node: List<RunningPlan> }

pub fn RunningPlans.new(scenario: Scenario) -> RunningPlans {
  longest = longest_crossings.of_each_intersection(scenario)
  by_node = List.filled_by(longest.size, node => RunningPlan {
    plan: scenario.plan_seconds(node, base),
    longest_crossings: longest[node],
  })

  RunningPlans { scenario, by_node }
}

// Pass this every record of a run, in order. Returns what that intersection is running just after
// it, which the readers take along with the record.
pub fn RunningPlans.follow(edit self, record: Record) -> read RunningPlan {
  edit running = @by_node[record.node]
  match record.event {
    :starts => running.change_to(@scenario, record.node, base)
    :begins(number) => running.change_to(@scenario, record.node, number)
    :enters(:serving(:main, :walk)) => running.has_longest_crossings = record.accuracy is none
    else => {}
  }

  @by_node[record.node]
}
