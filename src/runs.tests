// Ways to run a whole corridor in a test.
import json
import ./audit { Audit, Violation }
import ./running_plans { RunningPlans }
import ./scenario { Scenario }
import ./simulation { Record }
import ./validation

pub fn for_each_record(corridor: Scenario, handle: fn(Record)) {
  _ = simulation.run(corridor, report => if report is :record(record) { handle(record) })
}

// Runs `corridor`, and audits it as a run of `intended`.
pub fn violations_against(intended: Scenario, corridor: Scenario) -> List<Violation> {
  var audit = Audit.new(intended), plans = RunningPlans.new(intended)
  for_each_record(corridor, record => audit.check(record, plans.follow(record)))
  audit.violations()
}

pub fn violations_in(corridor: Scenario) -> List<Violation> {
  violations_against(corridor, corridor)
}

pub fn refusal_of(corridor: Scenario) -> Text? {
  _ = validation.parse(json.encode(corridor)) catch e { return e.message }
  none
}
