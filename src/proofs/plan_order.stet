// That a controller never takes a plan before its entry's time, and never goes back to an earlier
// entry. `step` claims that it changes plan only as main's green begins, to that of `entry_due`.
part of controller

// Its estimate of corridor time, less its stated uncertainty.
pub spec fn Controller.earliest(self) -> Int? {
  @knowledge.estimate(@now).map(known => @now + known.offset - known.uncertainty)
}

pub spec fn Controller.entry_due(self) -> Due? { @settings.schedule.due_at(try @earliest()) }

pub spec fn Controller.begins_cycle(self, before: Controller) -> Bool {
  @signal.phase is :serving(:main, :walk) and before.signal.phase is not :serving(:main, :walk)
}

// Every change is to the plan of an entry whose time has truly come.
pub proof fn it_never_changes_early(controller: Controller, now: Time, at: Instant) {
  require now >= controller.now, controller.is_right_at(at), reads(at.local, now)

  spec after = after_stepping(controller, now)
  claim if after.plan_number != controller.plan_number {
    after.entry_due() is some(due)
      and due.plan == after.plan_number
      and due.since * million <= at.reference
  }

  its_uncertainty_covers_its_error(controller, now, at)
}

// Main's next green can't begin before this reading, since a padded interval takes 2 ms or more.
pub spec fn Controller.soonest_green(self) -> Int {
  match @signal.phase {
    :serving(:main, :walk) => @signal.since + 4
    :serving(:main, :flashing) => @signal.since + 2
    else => @signal.since
  }
}

// Whether `earliest` will be at least this time at every main green from now on. Rounding lets a
// reply take it back by up to 3 ms, but a walk and a flashing don't-walk outlast that.
pub spec fn Controller.has_reached(self, time: Int) -> Bool {
  match @knowledge {
    :exact => time < @soonest_green()
    :bounded(bounds) => bounds.are_past(time, @soonest_green())
    :nothing | :discredited => false
  }
}

// The next three go by induction over one boot. A controller has reached the time that it chose an
// entry by. Nothing undoes that, short of a clock beyond the limit. And so no later choice is of an
// earlier entry.
pub proof fn it_reaches_the_time_it_goes_by(controller: Controller, now: Time) {
  require now >= controller.now

  spec after = after_stepping(controller, now)
  claim if after.begins_cycle(controller) and after.earliest() is some(time) {
    after.has_reached(time)
  }

  if controller.knowledge is :bounded(bounds) { estimate.the_earliest_is_soon_past(bounds, now) }
}

pub proof fn a_time_stays_reached(controller: Controller, time: Int, reply: Reply, now: Time) {
  require now >= controller.now, controller.has_reached(time)

  claim after_stepping(controller, now).has_reached(time)
  claim if not controller.is_reference() {
    after = after_receiving(controller, reply, now)
    after.has_reached(time) or after.knowledge is :discredited
  }

  if controller.knowledge is :bounded(bounds) {
    spec next_green = after_stepping(controller, now).soonest_green()
    estimate.a_time_stays_past(bounds, time, controller.soonest_green(), next_green)
  }
}

pub proof fn it_never_goes_back(controller: Controller, time: Int, now: Time) {
  require now >= controller.now, controller.has_reached(time), time >= min_lookup_time

  spec after = after_stepping(controller, now)
  claim if after.begins_cycle(controller)
      and controller.settings.schedule.due_at(time) is some(last) {
    after.entry_due() is some(due) and due.since >= last.since
  }

  if controller.knowledge is :bounded(bounds) {
    estimate.a_time_stays_past(bounds, time, controller.signal.since, now)

    // However the estimate is rounded, its earliest time is no sooner than one that's past.
    estimate.the_earliest_is_no_sooner(bounds, time, now)
  }

  if after.earliest() is some(earliest) and earliest >= time {
    // And a later time never has an earlier entry.
    schedule.entries_come_in_order(controller.settings.schedule, time, earliest)
  }
}
