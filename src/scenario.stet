// The file that a traffic engineer writes: the corridor's asked and limits, and the trouble to
// simulate. Its times are in seconds, and a value's `units` are milliseconds.
import json { Json }
import ./clock { MaxDrift }
import ./plan { CorrectionPercent, Street, base }
import ./schedule { Entry, Schedule, TimeOfDay }
import ./signal { Interval }

pub type Seconds = Decimal(3)
pub type IntervalSeconds = Seconds where 0.001 <= it <= 3_600
pub type AllRedSeconds = Seconds where 0 <= it <= 3_600
pub type SpanSeconds = Seconds where 0 <= it <= 86_400     // A day.
pub type RunSeconds = Seconds where 0 <= it <= 31_622_400  // A leap year.
pub type Percent = Decimal(2) where 0 <= it <= 100
pub type Drift = Int where -100_000 <= it <= 100_000

pub type Name = Text
  where not it.is_blank() and not it.chars.any(c => c.is_unsafe_to_print()),
    "must be printable, and not blank"

// One street's turn, as the engineer writes it. A controller is given it as a `TurnMs`.
pub data TurnSeconds {
  green: IntervalSeconds,
  walk: IntervalSeconds,
  flashing: IntervalSeconds,
  yellow: IntervalSeconds,
  all_red: AllRedSeconds,
} where walk + flashing <= green, "walk and flashing have to fit in the green"

pub data Delay { min: SpanSeconds, max: SpanSeconds } where min <= max, "min is above max"

// The path between one controller and the reference.
pub data Link {
  to_reference: Delay = Delay { min: 0.01, max: 0.05 },
  from_reference: Delay = Delay { min: 0.01, max: 0.05 },
  loss_percent: Percent = 0,
  repeat_percent: Percent = 0,
  straggler_percent: Percent = 0,  // A straggler is held up for as much as `straggler_delay` more.
  straggler_delay: SpanSeconds = 60,
}

pub data Window { at: RunSeconds, lasts: RunSeconds }

pub data RandomCrashes { mean_uptime: RunSeconds, lasts: RunSeconds }
  where mean_uptime > 0, "mean_uptime has to be above 0"

pub data Intersection {
  name: Name,
  offset: SpanSeconds,
  main: TurnSeconds,
  side: TurnSeconds,
  drift_ppm: Drift? = none,  // Fixes the clock's rate, even beyond the limit. Otherwise it wanders.
  network: Link? = none,
  crashes: List<Window> = [],
  outages: List<Window> = [],
}

// What a plan changes in one street's turn. A crossing time that's left out stays as it is.
pub data TurnRetiming {
  green: IntervalSeconds,
  walk: IntervalSeconds? = none,
  flashing: IntervalSeconds? = none,
}

pub fn TurnRetiming.has_room(self, own: TurnSeconds) -> Bool {
  (@walk else own.walk) + (@flashing else own.flashing) <= @green
}

fn TurnRetiming.applied_to(self, own: TurnSeconds) -> TurnSeconds {
  require @has_room(own)

  TurnSeconds {
    ..own,
    green: @green,
    walk: @walk else own.walk,
    flashing: @flashing else own.flashing,
  }
}

// What a plan changes at one intersection.
pub data Retiming { name: Name, offset: SpanSeconds, main: TurnRetiming, side: TurnRetiming }

// `parse` puts a plan's intersections in the order of the scenario's own.
pub data NamedPlan { name: Name, cycle: SpanSeconds, intersections: List<Retiming> }

// A time of day, which is written as HH:MM.
pub data HourAndMinute { hour: Int, minute: Int } where 0 <= hour < 24, 0 <= minute < 60

pub HourAndMinute is Shown {
  fn text(self) -> Text { "{@hour.zero_pad(2)}:{@minute.zero_pad(2)}" }
}

pub HourAndMinute is FromText {
  misfit = "must be HH:MM, from 00:00 to 23:59"

  fn read(text: Str) -> HourAndMinute? {
    (hours, some(minutes)) = text.cut(':') else return none
    if hours.size != 2 or minutes.size != 2 { return none }
    (hour, minute) = (try hours.parse_digits(10), try minutes.parse_digits(10))
    if hour < 24 and minute < 60 {
      HourAndMinute { hour: Int(hour), minute: Int(minute) }
    } else {
      none
    }
  }
}

pub fn HourAndMinute.since_midnight(self) -> TimeOfDay { (@hour * 60 + @minute) * 60_000 }

pub data NamedEntry { from: HourAndMinute, plan: Name }

pub data Scenario {
  duration: RunSeconds,
  seed: Int = 1,
  cycle: SpanSeconds,
  max_drift_ppm: MaxDrift,
  uncertainty_limit: SpanSeconds,
  rejoin_uncertainty: SpanSeconds? = none,
  poll_interval: IntervalSeconds = 10,
  max_correction_percent: CorrectionPercent = 20,
  reference: Name,
  network: Link = Link {},
  random_crashes: RandomCrashes? = none,
  intersections: List<Intersection>,
  plans: List<NamedPlan> = [],
  schedule: List<NamedEntry> = [],
}
  where (rejoin_uncertainty else 0) <= uncertainty_limit,
    "rejoin_uncertainty is above uncertainty_limit"

pub Scenario is Json

// All that one plan asks of one intersection's lights. Its controller is given this as a `PlanMs`.
pub data PlanSeconds {
  cycle: SpanSeconds,
  offset: SpanSeconds,
  main: TurnSeconds,
  side: TurnSeconds,
}

// Plans are numbered from `base`, and the others follow in the file's order.
pub fn Scenario.plan_name(self, plan: Int) -> Str {
  if plan == base { "base" } else { @plans[plan - 1].name }
}

pub fn Scenario.find_plan(self, name: Str) -> Size? {
  if name == "base" { return base }
  (try @plans.find_where(named => named.name == name)) + 1
}

// The schedule in milliseconds and plans' numbers.
pub fn Scenario.numbered_schedule(self) -> Schedule {
  claim result.entries.size == @schedule.size
  claim every i in 0..@schedule.size {
    result.entries[i].from == @schedule[i].from.hour * 3_600_000 + @schedule[i].from.minute * 60_000
      and @plan_name(result.entries[i].plan) == @schedule[i].plan
  }

  entries = @schedule.map(entry => Entry {
    from: entry.from.since_midnight(),
    plan: @find_plan(entry.plan) else panic("parse checks the schedule"),
  })

  Schedule { entries: Frozen.of(entries) }
}

// `node` is the intersection's position in the scenario.
pub fn Scenario.plan_seconds(self, node: Int, plan: Int) -> PlanSeconds {
  // No plan changes a yellow or an all-red.
  spec asked = @intersections[node]
  claim (result.main.yellow, result.main.all_red) == (asked.main.yellow, asked.main.all_red)
  claim (result.side.yellow, result.side.all_red) == (asked.side.yellow, asked.side.all_red)

  // Each crossing time is the plan's if it gives one, and otherwise the intersection's own.
  claim if plan == base {
    result.main == asked.main and result.side == asked.side
  } else {
    listed = @plans[plan - 1].intersections[node]
    result.main.walk == (listed.main.walk else asked.main.walk)
      and result.main.flashing == (listed.main.flashing else asked.main.flashing)
      and result.side.walk == (listed.side.walk else asked.side.walk)
      and result.side.flashing == (listed.side.flashing else asked.side.flashing)
  }

  spec changeable = (result.cycle, result.offset, result.main.green, result.side.green)
  claim if plan == base {
    changeable == (@cycle, asked.offset, asked.main.green, asked.side.green)
  } else {
    listed = @plans[plan - 1].intersections[node]
    changeable == (@plans[plan - 1].cycle, listed.offset, listed.main.green, listed.side.green)
  }

  own = @intersections[node]
  if plan == base {
    return PlanSeconds { cycle: @cycle, offset: own.offset, main: own.main, side: own.side }
  }

  named = @plans[plan - 1]
  retiming = named.intersections[node]
  PlanSeconds {
    cycle: named.cycle,
    offset: retiming.offset,
    main: retiming.main.applied_to(own.main),
    side: retiming.side.applied_to(own.side),
  }
}

// The milliseconds that the engineer asked for.
pub fn PlanSeconds.planned_ms(self, street: Street, interval: Interval) -> Int {
  turn = if street is :main { @main } else { @side }
  match interval {
    :walk => turn.walk.units
    :flashing => turn.flashing.units
    :spare_green => (turn.green - turn.walk - turn.flashing).units
    :yellow => turn.yellow.units
    :all_red => turn.all_red.units
  }
}

// Returns the position of the intersection with this name.
pub fn Scenario.find(self, name: Str) -> Int? {
  @intersections.find_where(intersection => intersection.name == name)
}
