import ./samples { sample_file, sample_plan, sample_settings }
import ./validation { parse }

test "a controller's settings are the file's, in milliseconds, with defaults for the rest" {
  scenario = parse(sample_file)
  settings = settings_for(scenario, 1, scenario.numbered_schedule())
  expect settings == sample_settings()
  expect settings.restart_hold() == 17_000 and settings.longest_crossings_plan == sample_plan
}
