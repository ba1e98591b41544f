// The file that a traffic engineer writes: the corridor's asked and limits, and the trouble to
// simulate. Its times are in seconds, and a value's `units` are milliseconds.
import json { Json }
import ./clock { MaxDrift }
import ./plan { CorrectionPercent, Street, base }
import ./schedule { Entry, Schedule, TimeOfDay }
import ./signal { Interval }

part plan_lookup

pub type Seconds = Decimal(3)
pub type IntervalSeconds = Seconds where 0.001 <= it <= 3_600
pub type AllRedSeconds = Seconds where 0 <= it <= 3_600
pub type SpanSeconds = Seconds where 0 <= it <= 86_400     // A day.
pub type RunSeconds = Seconds where 0 <= it <= 31_622_400  // A leap year.
pub type Percent = Decimal(2) where 0 <= it <= 100
pub type Drift = Int where -100_000 <= it <= 100_000

pub type Name = Text
  where not it.is_blank() and not it.chars.any(c => c.is_unsafe_to_print()),
    "must be printable, and not blank"

// One street's turn, as the engineer writes it. A controller is given it as a `TurnMs`.
pub data TurnSeconds {
  green: IntervalSeconds,
  walk: IntervalSeconds,
  flashing: IntervalSeconds,
  yellow: IntervalSeconds,
  all_red: AllRedSeconds,
} where walk + flashing <= green, "walk and flashing have to fit in the green"

pub data Delay { min: SpanSeconds, max: SpanSeconds } where min <= max, "min is above max"

// The path between one controller and the reference.
pub data Link {
  to_reference: Delay = Delay { min: 0.01, max: 0.05 },
  from_reference: Delay = Delay { min: 0.01, max: 0.05 },
  loss_percent: Percent = 0,
  repeat_percent: Percent = 0,
  straggler_percent: Percent = 0,  // A straggler is held up for as much as `straggler_delay` more.
  straggler_delay: SpanSeconds = 60,
}

pub data Window { at: RunSeconds, lasts: RunSeconds }

pub data RandomCrashes { mean_uptime: RunSeconds, lasts: RunSeconds }
  where mean_uptime > 0, "mean_uptime has to be above 0"

pub data Intersection {
  name: Name,
  offset: SpanSeconds,
  main: TurnSeconds,
  side: TurnSeconds,
  drift_ppm: Drift? = none,  // Fixes the clock's rate, even beyond the limit. Otherwise it wanders.
  network: Link? = none,
  crashes: List<Window> = [],
  outages: List<Window> = [],
}

// What a plan changes in one street's turn. A crossing time that's left out stays as it is.
pub data TurnRetiming {
  green: IntervalSeconds,
  walk: IntervalSeconds? = none,
  flashing: IntervalSeconds? = none,
}

// What a plan changes at one intersection.
pub data Retiming { name: Name, offset: SpanSeconds, main: TurnRetiming, side: TurnRetiming }

// `validation.parse` puts a plan's intersections in the order of the scenario's own.
pub data NamedPlan { name: Name, cycle: SpanSeconds, intersections: List<Retiming> }

// A time of day, which is written as HH:MM.
pub data HourAndMinute { hour: Int, minute: Int } where 0 <= hour < 24, 0 <= minute < 60

pub HourAndMinute is Shown {
  fn text(self) -> Text { "{@hour.zero_pad(2)}:{@minute.zero_pad(2)}" }
}

pub HourAndMinute is FromText {
  misfit = "must be HH:MM, from 00:00 to 23:59"

  fn read(text: Str) -> HourAndMinute? {
    (hours, some(minutes)) = text.cut(':') else return none
    if hours.size != 2 or minutes.size != 2 { return none }
    (hour, minute) = (try hours.parse_digits(10), try minutes.parse_digits(10))
    if hour < 24 and minute < 60 {
      HourAndMinute { hour: Int(hour), minute: Int(minute) }
    } else {
      none
    }
  }
}

pub fn HourAndMinute.since_midnight(self) -> TimeOfDay { (@hour * 60 + @minute) * 60_000 }

pub data NamedEntry { from: HourAndMinute, plan: Name }

pub data Scenario {
  duration: RunSeconds,
  seed: Int = 1,
  cycle: SpanSeconds,
  max_drift_ppm: MaxDrift,
  uncertainty_limit: SpanSeconds,
  rejoin_uncertainty: SpanSeconds? = none,
  poll_interval: IntervalSeconds = 10,
  max_correction_percent: CorrectionPercent = 20,
  reference: Name,
  network: Link = Link {},
  random_crashes: RandomCrashes? = none,
  intersections: List<Intersection>,
  plans: List<NamedPlan> = [],
  schedule: List<NamedEntry> = [],
}
  where (rejoin_uncertainty else 0) <= uncertainty_limit,
    "rejoin_uncertainty is above uncertainty_limit"

pub Scenario is Json

// Returns the position of the intersection with this name.
pub fn Scenario.find(self, name: Str) -> Int? {
  @intersections.find_where(intersection => intersection.name == name)
}

// Returns the rate that this intersection's clock is set to, if that's beyond the drift limit.
pub fn Scenario.drift_beyond_limit(self, node: Int) -> Drift? {
  drift = try @intersections[node].drift_ppm
  if drift.abs() > @max_drift_ppm { drift } else { none }
}
