// The audit's check on a controller's changes of plan. It goes by the names and times in the
// scenario, and looks entries up for itself.
import ./audit { Rule }
import ./plan { base }
import ./scenario { Scenario }
import ./schedule { day }
import ./simulation { Record }

// What the audit has seen of a controller's plans since it started.
pub type Changes {
  changed_at: Int? = none,  // The real time of a change whose main green hasn't begun yet.
  reached: Int? = none,     // The corridor time of the latest entry that it has gone by.
}

pub fn Changes.new() -> Changes { Changes {} }

// Returns the plan that's due at this corridor time, and when its entry's time came.
fn due_at(scenario: Scenario, time: Int) -> (Str, Int)? {
  time_of_day = time.floor_mod(day)
  entry = scenario.schedule.last_where(entry => entry.from.since_midnight() <= time_of_day)
    else try scenario.schedule.last()
  (entry.plan, time - (time - entry.from.since_midnight()).floor_mod(day))
}

// A plan comes round every day, so its name doesn't say which entry a controller means. Its stated
// accuracy does, and that entry is then held against the true time.
fn Changes.begin_cycle(edit self, scenario: Scenario, plan: Int, record: Record, broke: fn(Rule)) {
  entry = if record.accuracy is some(stated) {
    due_at(scenario, record.reading + stated.offset - stated.uncertainty)
  } else {
    none
  }

  some((due, since)) = entry else {
    if plan != base { broke(:scheduled_plan) }
    return
  }

  reached = @reached else since
  if scenario.plan_name(plan) != due {
    broke(:scheduled_plan)
  } else if @changed_at is not none {
    if since > record.corridor_time { broke(:no_early_plan) }
    if since < reached { broke(:entry_order) }
  }

  @reached = max(reached, since)
}

// Pass this every record of a running controller, with the number of the plan that it's on.
pub fn Changes.check(edit self, scenario: Scenario, plan: Int, record: Record, broke: fn(Rule)) {
  is_main_green = record.event is :enters(:serving(:main, :walk))
  if is_main_green { @begin_cycle(scenario, plan, record, broke) }
  if @changed_at.take() is some(at) and not (is_main_green and record.at == at) {
    broke(:change_at_green)
  }

  if record.event is :begins(_) { @changed_at = record.at }
}
