// Values that several modules' tests share.
import ./plan { PlanMs, TurnMs }
import ./scenario { Seconds, Window }
import ./schedule { Entry, Schedule }
import ./settings { Settings }
import ./validation

pub fn seconds(milliseconds: Int) -> Seconds { Seconds.units(milliseconds) }

pub fn window(times: (Int, Int)) -> Window {
  Window { at: seconds(times.0), lasts: seconds(times.1) }
}

// A 60-second cycle. Main's spare green is due from 27 s to 40 s of each minute, and side's from
// 62 s to 65 s.
pub const sample_plan = PlanMs {
  main: TurnMs { green: 30_000, walk: 7_000, flashing: 10_000, yellow: 4_000, all_red: 1_000 },
  side: TurnMs { green: 20_000, walk: 5_000, flashing: 12_000, yellow: 3_000, all_red: 2_000 },
  offset: 10_000,
  max_correction: 20,
}

// The same with these times on the side street.
pub fn with_side(green: Int, walk: Int, flashing: Int) -> PlanMs {
  PlanMs { ..sample_plan, side: TurnMs { ..sample_plan.side, green, walk, flashing } }
}

// Elm's settings in `sample_file`, but with these plans and this schedule.
pub fn sample_settings(plans: [PlanMs] = [sample_plan], entries: [Entry] = []) -> Settings {
  Settings.new(
    copy plans,
    Schedule { entries: Frozen.of(copy entries) },
    max_drift: 100,
    uncertainty_limit: 100,
    rejoin_uncertainty: 80,
    poll_interval: 10_000,
  )
}

// A scenario file with a quiet network. Elm has `sample_plan`.
pub const sample_file = """
  \{
    "duration": 600, "cycle": 60, "max_drift_ppm": 100, "uncertainty_limit": 0.1,
    "reference": "Oak",
    "intersections": [
      \{
        "name": "Oak", "offset": 0,
        "main": \{"green": 32, "walk": 7, "flashing": 11, "yellow": 4.5, "all_red": 1.5},
        "side": \{"green": 18, "walk": 6, "flashing": 12, "yellow": 3.5, "all_red": 0.5}
      },
      \{
        "name": "Elm", "offset": 10,
        "main": \{"green": 30, "walk": 7, "flashing": 10, "yellow": 4, "all_red": 1},
        "side": \{"green": 20, "walk": 5, "flashing": 12, "yellow": 3, "all_red": 2}
      }
    ]
  }
  """

// The same with an 80-second plan, which lists the intersections the other way round.
pub const planned_file = sample_file.replace(
  `"intersections"`,
  """
    "plans": [\{"name": "AM", "cycle": 80, "intersections": [
      \{"name": "Elm", "offset": 55, "main": \{"green": 46}, "side": \{"green": 24}},
      \{"name": "Oak", "offset": 40, "main": \{"green": 44}, "side": \{"green": 26}}
    ]}],
    "intersections"
    """,
)

// The same again, with that plan due for four of the run's ten minutes.
pub const scheduled_file = planned_file.replace(
  `"plans"`,
  `"schedule": [{"from": "00:02", "plan": "AM"}, {"from": "00:06", "plan": "base"}], "plans"`,
)

// The same, with crossing times of the plan's own at Elm. Main's walk is shorter than usual, and
// side's flashing is longer, so that side takes 21 s to clear in place of 17 s.
pub const crossing_file = scheduled_file
  .replace(`"green": 46`, `"green": 46, "walk": 4`)
  .replace(`"green": 24`, `"green": 24, "flashing": 16`)

// Returns what's wrong with a sample file after one replacement.
pub fn problem_after(original: Str, replacement: Str, file: Str = sample_file) -> Text {
  _ = validation.parse(file.replace(original, replacement)) catch e { return e.message }
  "nothing"
}

pub fn plan_problem(original: Str, replacement: Str) -> Text {
  problem_after(original, replacement, planned_file)
}
