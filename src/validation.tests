import ./samples {
  crossing_file, plan_problem, planned_file, problem_after, sample_file, scheduled_file,
}

test "a corridor that couldn't be coordinated is refused" {
  expect problem_after(`"reference": "Oak"`, `"reference": "Ash"`)
    == "the reference, Ash, isn't one of the intersections"
  expect problem_after("Elm", "Oak") == "two intersections are named Oak"
  expect problem_after(`"green": 30`, `"green": 31`)
    == "Elm: its timings add up to 61.000 s, but the cycle is 60.000 s"
  expect problem_after(`"offset": 10`, `"offset": 60`)
    == "Elm: its offset has to be less than the cycle"
  expect problem_after(`"flashing": 11`, `"flashing": 25`).starts_with(
    "Oak: corrections can cut only 0.000 s of green a cycle, and keeping in step takes 0.108 s"
  )
}

test "even an empty network on the reference is refused, but a null counts as left out" {
  oak = `"name": "Oak"`
  expect problem_after(oak, oak + `, "network": {}`).starts_with("Oak: the reference can't have")
  expect parse(sample_file.replace(oak, oak + `, "network": null`)) == parse(sample_file)
}

test "a plan is refused for whatever the scenario's own timings would be" {
  expect plan_problem(`"green": 46`, `"green": 47`)
    == "plan AM: Elm: its timings add up to 81.000 s, but the cycle is 80.000 s"
  expect plan_problem(`"offset": 55`, `"offset": 79.999`) == "nothing"
  expect plan_problem(`"offset": 55`, `"offset": 80`)
    == "plan AM: Elm: its offset has to be less than the cycle"
  expect plan_problem(each(`"green": 46`, `"green": 24`), `"green": 16.999`)
    == "plan AM: Elm: walk and flashing have to fit in the green"

  // With no spare green, Oak's timings add up to 46 s.
  tight = planned_file.replace(`"green": 44`, `"green": 18`).replace(`"green": 26`, `"green": 18`)
  expect problem_after(`"cycle": 80`, `"cycle": 46`, tight)
    .starts_with("plan AM: Oak: corrections can cut only 0.000 s")
}

test "it's the plan's own crossing that has to fit in its green" {
  // Elm's own walk and flashing are 5 s and 12 s on the side street, and 7 s and 10 s on main.
  (green, fits, too_long) = each(
    (`"green": 24`, `"walk": 12`, `"walk": 12.001`),
    (`"green": 24`, `"flashing": 19`, `"flashing": 19.001`),
    (`"green": 46`, `"walk": 1, "flashing": 45`, `"walk": 1.001, "flashing": 45`),
  )
  expect plan_problem(green, "{green}, {fits}") == "nothing"
  expect plan_problem(green, "{green}, {too_long}")
    == "plan AM: Elm: walk and flashing have to fit in the green"

  longer_main = planned_file.replace(`"green": 46`, `"green": 60`)
  expect problem_after(`"green": 24`, `"green": 10, "flashing": 5`, longer_main) == "nothing"
}

test "a plan's crossings have to leave enough to cut" {
  full_side = planned_file.replace(`"green": 24`, `"green": 24, "walk": 12`)
  expect problem_after(`"green": 46`, `"green": 46, "walk": 35.876`, full_side) == "nothing"
  expect problem_after(`"green": 46`, `"green": 46, "walk": 35.877`, full_side).starts_with(
    "plan AM: Elm: corrections can cut only 0.123 s of green a cycle, and keeping in step takes 0.124 s"
  )
}

test "a plan's crossing times have the usual limits, and it can't give a yellow or an all-red" {
  field = each("walk", "flashing")
  with_field = `"green": 26, "` + field + `": `
  expect plan_problem(`"green": 26`, with_field + "0.001") == "nothing"
  expect plan_problem(`"green": 26`, with_field + each("0", "-1", "3600.001"))
    == `plan AM: Oak: "plans[0].intersections[1].side.` + field + `": must be 0.001 to 3600`

  fixed = each(`"yellow"`, `"all_red"`)
  expect plan_problem(`"green": 26`, with_field + "5, {fixed}: 3").starts_with("plan AM: Oak: ")
  expect parse(planned_file.replace(`"green": 26`, with_field + "null")) == parse(planned_file)
}

test "a plan has to list each intersection once" {
  elm = `{"name": "Elm", "offset": 55, "main": {"green": 46}, "side": {"green": 24}},`
  expect plan_problem(elm, "") == "plan AM: Elm: it's left out"
  expect plan_problem(elm, elm + elm) == "plan AM: Elm: it's listed twice"
  expect plan_problem(elm, elm + elm.replace("Elm", "Ash"))
    == "plan AM: Ash: it isn't one of the intersections"
}

test "a plan needs a name of its own" {
  expect plan_problem(`"AM"`, each(`""`, `" "`, `"A\nM"`))
    == `"plans[0].name": must be printable, and not blank`
  expect plan_problem(`"AM"`, `"base"`)
    == "no plan may be named base, since that's the scenario's own timings"

  var twice = parse(planned_file)
  twice.plans += twice.plans
  expect parse(json.encode(twice)) fails Invalid { message: "two plans are named AM" }
}

test "an entry needs a known plan, and a time that's later than the last" {
  expect problem_after(`"plan": "AM"`, `"plan": "am"`, scheduled_file)
    == "schedule: 00:02: no plan is named am"
  expect problem_after(`"plan": "AM"`, `"plan": "AM", "to": "00:06"`, scheduled_file)
    .starts_with("schedule: ")

  early = each("00:01", "00:02")
  expect problem_after("00:06", early, scheduled_file)
    == "schedule: {early} isn't later than the entry before, 00:02"
}

test "an entry's time has to be HH:MM" {
  time = each("24:00", "06:60", "6:30", "06:3", "0630", "06:30:00", "+6:30", "-0:30", " 6:30", "")
  expect problem_after("00:06", time, scheduled_file)
    == `schedule: "schedule[1].from": must be HH:MM, from 00:00 to 23:59`
}

// Each fault is a replacement in the sample file, and has a message that starts this way.
test "a file with two faults is refused for the one that's checked first" {
  faults = [
    (`"yellow": 3,`, `"yellow": 0,`, `"intersections[1].side.yellow": must be`),
    (`"reference": "Oak"`, `"reference": "Ash"`, "the reference, Ash,"),
    (`"offset": 0,`, `"offset": 60,`, "Oak: its offset"),
    (`"Elm", "offset": 10`, `"Oak", "offset": 10`, "two intersections are named Oak"),
    (`"green": 30`, `"green": 31`, "Elm: its timings add up"),
    ("\n]}]", `]}, {"name": "base", "cycle": 80, "intersections": []}]`, "no plan may be named"),
    (`"offset": 40`, `"offset": 80`, "plan AM: Oak: its offset"),
    (`"offset": 55`, `"offset": 80`, "plan AM: Elm: its offset"),
    (`"plan": "AM"`, `"plan": "PM"`, "schedule: 00:02: no plan"),
    (`"main": {"green": 32`, `"network": {}, "main": {"green": 32`, "Oak: the reference can't"),
  ]
  first = each(0..faults.size)
  (original, replacement, message) = faults[first]
  expect problem_after(original, replacement, scheduled_file).starts_with(message)
  for (later_original, later_replacement, _) in faults[first + 1..] {
    file = scheduled_file.replace(later_original, later_replacement)
    expect problem_after(original, replacement, file).starts_with(message)
  }
}

test "a damaged file is read or refused, and never crashes" (position: u16, new_byte: u8?) {
  var source = copy each(sample_file, scheduled_file, crossing_file).bytes
  index = Int(position) % source.size
  if new_byte is some(byte) { source[index] = byte } else { source.truncate(index) }
  _ = parse(source) catch e { expect not e.message.is_empty() }
}
