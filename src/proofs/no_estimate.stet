// That a cycle which begins with no estimate has the longest crossings, so that people have time to
// cross whichever plan is truly due.
part of controller

// Whether the cycle that it's running has time for anyone to cross, whichever plan is truly due.
pub spec fn Controller.allows_for_every_plan(self) -> Bool {
  every number in 0..@settings.plans.size {
    if @settings.schedule.may_run(number) { @plan().has_crossings_for(@settings.plans[number]) }
  }
}

// The next two go by induction over one cycle. One that begins with no estimate allows for every
// plan, and nothing undoes that before the next begins, not even joining coordination.
pub proof fn with_no_estimate_it_allows_for_every_plan(
  controller: Controller,
  reply: Reply,
  now: Time,
) {
  require now >= controller.now

  spec after = after_stepping(controller, now)
  claim if after.begins_cycle(controller) {
    if controller.knowledge.estimate(now) is none { after.allows_for_every_plan() }
  } else {
    if controller.allows_for_every_plan() { after.allows_for_every_plan() }
  }

  claim if controller.allows_for_every_plan() and not controller.is_reference() {
    after_receiving(controller, reply, now).allows_for_every_plan()
  }
}

// And in such a cycle, no walk or flashing ends before it has had the real time that base or any
// scheduled plan asks.
pub proof fn people_get_every_plans_time_to_cross(
  controller: Controller,
  number: Size,
  now: Time,
  start: Instant,
  end: Instant,
) {
  spec settings = controller.settings
  spec phase = controller.signal.phase

  require controller.allows_for_every_plan(), phase is :serving(_, :walk | :flashing)
  require number < settings.plans.size, settings.schedule.may_run(number)
  require now >= controller.now, can_follow(start, end, settings.max_drift)
  require reads(start.local, controller.signal.since), reads(end.local, now)

  claim if after_stepping(controller, now).signal.phase != phase {
    end.real - start.real >= time_owed(settings.plans[number], phase) * million
  }
}
