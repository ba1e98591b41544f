import ./samples { crossing_file, plan_problem, planned_file, problem_after }

test "a value that makes no sense is refused, with its place" {
  expect problem_after(`"yellow": 3,`, `"yellow": 0,`)
    == `"intersections[1].side.yellow": must be 0.001 to 3600`
  expect problem_after(`"yellow": 3,`, `"yellow": 3.0004,`)
    == `"intersections[1].side.yellow": must have at most 3 digits after the point`
  expect problem_after(`"walk": 5`, `"walk": 9`)
    == `"intersections[1].side": walk and flashing have to fit in the green`
  expect problem_after("Elm", " ") == `"intersections[1].name": must be printable, and not blank`
  expect problem_after(`"duration"`, `"rejoin_uncertainty": 0.2, "duration"`)
    == `rejoin_uncertainty is above uncertainty_limit`
  expect problem_after(`"duration"`, `"pol_interval": 5, "duration"`)
    == "line 2: pol_interval isn't allowed here. Did you mean poll_interval?"
}

test "a value in a plan that makes no sense is refused, with the names of its place" {
  expect plan_problem(`"green": 26`, each(`"green": 0`, `"green": 3601`))
    == `plan AM: Oak: "plans[0].intersections[1].side.green": must be 0.001 to 3600`
  expect plan_problem(`"offset": 55`, each(`"offset": -1`, `"offset": 0.0001`, `"ofset": 55`))
    .starts_with("plan AM: Elm: ")
  expect plan_problem(`"green": 46`, `"green": 46, "yellow": 3`).starts_with("plan AM: Elm: ")
  expect plan_problem(`"cycle": 80`, `"cycle": -80`)
    == `plan AM: "plans[0].cycle": must be 0 to 86400`
}

test "any field that's given twice in a plan is refused with the names of its place" {
  (field, names, path) = each(
    (`"name": "AM"`, "", "name"),
    (`"cycle": 80`, "", "cycle"),
    (`"name": "Elm", "offset": 55`, "Elm: ", "intersections[0].name"),
    (`"offset": 40`, "Oak: ", "intersections[1].offset"),
    (`"main": {"green": 44}`, "Oak: ", "intersections[1].main"),
    (`"side": {"green": 26}`, "Oak: ", "intersections[1].side"),
    (`"green": 26`, "Oak: ", "intersections[1].side.green"),
    (`"walk": 4`, "Elm: ", "intersections[0].main.walk"),
    (`"flashing": 16`, "Elm: ", "intersections[0].side.flashing"),
  )
  expect problem_after(field, "{field}, {field}", crossing_file)
    == "plan AM: {names}\"plans[0].{path}\": appears twice"
  expect plan_problem(`"cycle": 80`, `"intersections": [], "cycle": 80`)
    == `plan AM: "plans[0].intersections": appears twice`
}

test "a fault in a plan has its own names, whatever is doubled or too deep further on" {
  others = `[{"name": "X", "intersections": [{"name": "Y"}, {"name": "Z"}]}, {"name": "Z"}]`
  (after, added) = each(
    (`"green": 26}`, `"name": "Z"`),
    (`"green": 26}}` + "\n]", `"name": "X"`),
    (`"green": 26}}` + "\n]", `"intersections": ` + others),
    ("\n]}]", `"plans": ` + others),
    ("\n]}]", `"cycle": 60`),
    ("\n]}]", `"seed": ` + "[".repeat(200) + "]".repeat(200)),
  )
  expect planned_file.count(after) == 1
  file = planned_file.replace(after, "{after}, {added}")
  expect problem_after(`"offset": 40`, `"offset": 40, "offset": 40`, file)
    == `plan AM: Oak: "plans[0].intersections[1].offset": appears twice`
  expect problem_after(`"offset": 40`, `"offset": -1`, file)
    == `plan AM: Oak: "plans[0].intersections[1].offset": must be 0 to 86400`
}
