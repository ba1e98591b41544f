// Turns what the engineer wrote, in seconds, into what each controller is told, in milliseconds.
import ./plan { PlanMs, Street, TurnMs }
import ./scenario { PlanSeconds, Scenario, TurnSeconds }
import ./schedule { Schedule }
import ./settings { Settings }
import ./signal { Interval, time_owed }

fn turn_ms(turn: TurnSeconds) -> TurnMs {
  TurnMs {
    green: turn.green.units,
    walk: turn.walk.units,
    flashing: turn.flashing.units,
    yellow: turn.yellow.units,
    all_red: turn.all_red.units,
  }
}

// One plan at one intersection, as its controller is given it.
pub fn plan_ms(scenario: Scenario, asked: PlanSeconds) -> PlanMs {
  // What's proved of a controller is about these, so they have to be the engineer's own numbers.
  claim every street: Street, interval: Interval {
    if interval is :spare_green {
      result.turn(street).spare_green() == asked.planned_ms(street, interval)
    } else {
      time_owed(result, :serving(street, interval)) == asked.planned_ms(street, interval)
    }
  }

  claim result.offset == asked.offset.units
    and result.max_correction == scenario.max_correction_percent

  PlanMs {
    main: turn_ms(asked.main),
    side: turn_ms(asked.side),
    offset: asked.offset.units,
    max_correction: scenario.max_correction_percent,
  }
}

// What this intersection's controller is told. It knows nothing of the simulated trouble. Pass
// `scenario.numbered_schedule()`, which all the controllers share.
pub fn settings_for(scenario: Scenario, node: Int, schedule: Schedule) -> Settings {
  claim result.plans.size == scenario.plans.size + 1 and result.schedule == schedule
  claim every plan in 0..=scenario.plans.size {
    result.plans[plan] == plan_ms(scenario, scenario.plan_seconds(node, plan))
  }

  claim result.max_drift == scenario.max_drift_ppm
    and result.uncertainty_limit == scenario.uncertainty_limit.units
  claim result.rejoin_uncertainty
    == (scenario.rejoin_uncertainty?.units else (scenario.uncertainty_limit.units * 80 / 100))
  claim result.poll_interval == scenario.poll_interval.units

  limit = scenario.uncertainty_limit.units
  Settings.new(
    List.filled_by(scenario.plans.size + 1, plan => {
      plan_ms(scenario, scenario.plan_seconds(node, plan))
    }),
    schedule,
    max_drift: scenario.max_drift_ppm,
    uncertainty_limit: limit,
    rejoin_uncertainty: scenario.rejoin_uncertainty?.units else (limit * 4 / 5),
    poll_interval: scenario.poll_interval.units,
  )
}
