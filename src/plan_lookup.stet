// Finds a scenario's plans by name or by number, and works out what each asks of an intersection.
part of scenario

// All that one plan asks of one intersection's lights. Its controller is given this as a `PlanMs`.
pub data PlanSeconds {
  cycle: SpanSeconds,
  offset: SpanSeconds,
  main: TurnSeconds,
  side: TurnSeconds,
}

// Plans are numbered from `base`, and the others follow in the file's order.
pub fn Scenario.plan_name(self, plan: Int) -> Str {
  if plan == base { "base" } else { @plans[plan - 1].name }
}

pub fn Scenario.find_plan(self, name: Str) -> Size? {
  if name == "base" { return base }
  (try @plans.find_where(named => named.name == name)) + 1
}

// The schedule in milliseconds and plans' numbers.
pub fn Scenario.numbered_schedule(self) -> Schedule {
  claim result.entries.size == @schedule.size
  claim every i in 0..@schedule.size {
    result.entries[i].from == @schedule[i].from.hour * 3_600_000 + @schedule[i].from.minute * 60_000
      and @plan_name(result.entries[i].plan) == @schedule[i].plan
  }

  entries = @schedule.map(entry => Entry {
    from: entry.from.since_midnight(),
    plan: @find_plan(entry.plan) else panic("parse checks the schedule"),
  })

  Schedule { entries: Frozen.of(entries) }
}

pub fn TurnRetiming.has_room(self, own: TurnSeconds) -> Bool {
  (@walk else own.walk) + (@flashing else own.flashing) <= @green
}

fn TurnRetiming.applied_to(self, own: TurnSeconds) -> TurnSeconds {
  require @has_room(own)

  TurnSeconds {
    ..own,
    green: @green,
    walk: @walk else own.walk,
    flashing: @flashing else own.flashing,
  }
}

// `node` is the intersection's position in the scenario.
pub fn Scenario.plan_seconds(self, node: Int, plan: Int) -> PlanSeconds {
  // No plan changes a yellow or an all-red.
  spec asked = @intersections[node]
  claim (result.main.yellow, result.main.all_red) == (asked.main.yellow, asked.main.all_red)
  claim (result.side.yellow, result.side.all_red) == (asked.side.yellow, asked.side.all_red)

  // Each crossing time is the plan's if it gives one, and otherwise the intersection's own.
  claim if plan == base {
    result.main == asked.main and result.side == asked.side
  } else {
    listed = @plans[plan - 1].intersections[node]
    result.main.walk == (listed.main.walk else asked.main.walk)
      and result.main.flashing == (listed.main.flashing else asked.main.flashing)
      and result.side.walk == (listed.side.walk else asked.side.walk)
      and result.side.flashing == (listed.side.flashing else asked.side.flashing)
  }

  spec changeable = (result.cycle, result.offset, result.main.green, result.side.green)
  claim if plan == base {
    changeable == (@cycle, asked.offset, asked.main.green, asked.side.green)
  } else {
    listed = @plans[plan - 1].intersections[node]
    changeable == (@plans[plan - 1].cycle, listed.offset, listed.main.green, listed.side.green)
  }

  own = @intersections[node]
  if plan == base {
    return PlanSeconds { cycle: @cycle, offset: own.offset, main: own.main, side: own.side }
  }

  named = @plans[plan - 1]
  retiming = named.intersections[node]
  PlanSeconds {
    cycle: named.cycle,
    offset: retiming.offset,
    main: retiming.main.applied_to(own.main),
    side: retiming.side.applied_to(own.side),
  }
}

// The milliseconds that the engineer asked for.
pub fn PlanSeconds.planned_ms(self, street: Street, interval: Interval) -> Int {
  turn = if street is :main { @main } else { @side }
  match interval {
    :walk => turn.walk.units
    :flashing => turn.flashing.units
    :spare_green => (turn.green - turn.walk - turn.flashing).units
    :yellow => turn.yellow.units
    :all_red => turn.all_red.units
  }
}

// Returns how late main's green is if it begins at this corridor time, or how early if negative.
pub fn PlanSeconds.green_lateness_ms(self, corridor_time: Int) -> Int {
  cycle = @cycle.units
  lateness = (corridor_time - @offset.units).floor_mod(cycle)
  if lateness * 2 > cycle { lateness - cycle } else { lateness }
}
