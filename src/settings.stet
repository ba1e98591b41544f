// What a controller is told as it's installed, and what follows from that for a controller that
// doesn't know which plan is due.
import ./clock { MaxDrift, SpanMs }
import ./plan { IntervalMs, PlanMs, Street, base }
import ./schedule { Schedule }
import ./signal { clearance, time_owed }

must only panic explicitly

pub type Settings {
  pub readonly plans: Frozen<List<PlanMs>>,  // By their numbers.
  pub readonly schedule: Schedule,
  pub readonly longest_crossings_plan: PlanMs,
  pub readonly max_drift: MaxDrift,
  pub readonly uncertainty_limit: SpanMs,
  pub readonly rejoin_uncertainty: SpanMs,  // A lower bar keeps a controller from flapping.
  pub readonly poll_interval: IntervalMs,
}
  where rejoin_uncertainty <= uncertainty_limit,
    base < plans.size,
    every entry in schedule.entries.value { entry.plan < plans.size }
  claim share_yellows_and_all_reds(@plans.value)
  claim @longest_crossings_plan == longest_crossings_plan_for(@plans.value, @schedule)

pub spec fn share_yellows_and_all_reds(plans: [PlanMs]) -> Bool {
  every number in 0..plans.size {
    (plan, own) = (plans[number], plans[base])
    (plan.main.yellow, plan.main.all_red) == (own.main.yellow, own.main.all_red)
      and (plan.side.yellow, plan.side.all_red) == (own.side.yellow, own.side.all_red)
  }
}

pub fn Settings.new(
  take plans: List<PlanMs>,
  take schedule: Schedule,
  max_drift: MaxDrift,
  uncertainty_limit: SpanMs,
  rejoin_uncertainty: SpanMs,
  poll_interval: IntervalMs,
) -> Settings {
  require rejoin_uncertainty <= uncertainty_limit, base < plans.size
  require every entry in schedule.entries.value { entry.plan < plans.size }
  proved require share_yellows_and_all_reds(plans)

  longest_crossings_plan = longest_crossings_plan_for(plans, schedule)
  Settings {
    plans: Frozen.of(plans),
    schedule,
    longest_crossings_plan,
    max_drift,
    uncertainty_limit,
    rejoin_uncertainty,
    poll_interval,
  }
}

// Returns the timings for a cycle that begins with no estimate. Any plan may be due then, so
// they're base's with the longest walks and flashings of all that can run.
fn longest_crossings_plan_for(plans: [PlanMs], schedule: Schedule) -> PlanMs {
  require base < plans.size
  claim every plan in 0..plans.size {
    if schedule.may_run(plan) { result.has_crossings_for(plans[plan]) }
  }

  // Each is some such plan's, and base changes no more than it must to make room.
  claim every street: Street {
    any plan in 0..plans.size {
      schedule.may_run(plan) and result.turn(street).walk == plans[plan].turn(street).walk
    }
  }

  claim every street: Street {
    any plan in 0..plans.size {
      schedule.may_run(plan) and result.turn(street).flashing == plans[plan].turn(street).flashing
    }
  }

  claim result.is_made_from(plans[base])

  var longest = plans[base]
  for number, plan in plans {
    main = longest.main.lengthened_for(plan.main)
    side = longest.side.lengthened_for(plan.side)
    longer = PlanMs { ..longest, main, side }

    // `may_run` searches the schedule, so it's asked only of a plan that would change the answer.
    if longer != longest and schedule.may_run(number) { longest = longer }
  }

  longest
}

// Returns how long to hold all red at a start. A controller that has crashed doesn't know which
// plan it was on, so it allows for the longest crossings.
pub fn Settings.restart_hold(self) -> SpanMs {
  claim result == time_owed(@longest_crossings_plan, :starting)
  claim every plan in 0..@plans.size {
    if @schedule.may_run(plan) { result >= time_owed(@plans[plan], :starting) }
  }

  // It keeps the streets waiting no longer than one of those plans needs.
  claim any plan in 0..@plans.size {
    @schedule.may_run(plan) and result == time_owed(@plans[plan], :starting)
  }

  clearance(@longest_crossings_plan)
}
