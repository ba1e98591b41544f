import ./samples { sample_file, sample_plan }
import ./validation { parse }

test "a controller's settings are the file's, in milliseconds, with defaults for the rest" {
  scenario = parse(sample_file)
  expect settings_for(scenario, 1, scenario.numbered_schedule()) == Settings {
    plans: Frozen.of([sample_plan]),
    schedule: Schedule { entries: Frozen.of([]) },
    restart_hold: 17_000,
    longest_crossings_plan: sample_plan,
    max_drift: 100,
    uncertainty_limit: 100,
    rejoin_uncertainty: 80,
    poll_interval: 10_000,
  }
}
