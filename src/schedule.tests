const hour = 3_600_000

fn schedule_of(entries: [Entry]) -> Schedule { Schedule { entries: Frozen.of(copy entries) } }

test "an entry is due from its time until the next, and the last covers the early hours" {
  schedule = schedule_of([Entry { from: 6 * hour, plan: 1 }, Entry { from: 9 * hour, plan: 2 }])
  midnight = each(-1, 0, 1, 365) * day
  overnight = Due { plan: 2, since: midnight - 15 * hour }
  morning = Due { plan: 1, since: midnight + 6 * hour }
  expect schedule.due_at(midnight + each(-1, 0, 6 * hour - 1)) == overnight
  expect schedule.due_at(midnight + each(6 * hour, 9 * hour - 1)) == morning
  expect schedule.due_at(midnight + 9 * hour) == Due { plan: 2, since: midnight + 9 * hour }
}

test "a lone entry is always due, and with no entries nothing is" {
  lone = schedule_of([Entry { from: 0, plan: 1 }])
  expect lone.due_at(day - 1) == Due { plan: 1, since: 0 }
  expect lone.due_at(day) == Due { plan: 1, since: day }
  expect schedule_of([]).due_at(0) is none
}
