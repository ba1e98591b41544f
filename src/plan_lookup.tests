import ./samples { crossing_file, planned_file, sample_file, scheduled_file }
import ./validation { parse }

test "a plan has its own cycle, offsets and greens, and keeps the rest" {
  scenario = parse(planned_file)
  expect scenario.plan_seconds(1, base) == parse(sample_file).plan_seconds(1, base)
  expect scenario.plan_seconds(0, 1).offset == 40
  expect scenario.plan_seconds(1, 1) == PlanSeconds {
    cycle: 80,
    offset: 55,
    main: TurnSeconds { green: 46, walk: 7, flashing: 10, yellow: 4, all_red: 1 },
    side: TurnSeconds { green: 24, walk: 5, flashing: 12, yellow: 3, all_red: 2 },
  }
}

test "a plan may have its own walk or flashing, and any that's left out is the intersection's" {
  scenario = parse(crossing_file)
  expect scenario.plan_seconds(1, 1) == PlanSeconds {
    cycle: 80,
    offset: 55,
    main: TurnSeconds { green: 46, walk: 4, flashing: 10, yellow: 4, all_red: 1 },
    side: TurnSeconds { green: 24, walk: 5, flashing: 16, yellow: 3, all_red: 2 },
  }

  (node, plan) = each((0, base), (0, 1), (1, base))
  expect scenario.plan_seconds(node, plan) == parse(scheduled_file).plan_seconds(node, plan)
}

test "a schedule is read as milliseconds and plans' numbers" {
  file = scheduled_file.replace("00:02", "00:00").replace("00:06", "23:59")
  expect parse(file).numbered_schedule().entries.value
    == [Entry { from: 0, plan: 1 }, Entry { from: 86_340_000, plan: base }]
  expect parse(planned_file).numbered_schedule().entries.is_empty()
}
