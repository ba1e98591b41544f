import ./samples { sample_file, sample_plan }

// Returns what's wrong with the sample file after one replacement.
fn problem_after(original: Str, replacement: Str) -> Text {
  _ = parse(sample_file.replace(original, replacement)) catch e { return e.message }
  "nothing"
}

test "a controller's settings are the file's, in milliseconds, with defaults for the rest" {
  scenario = parse(sample_file)
  expect scenario.settings(1) == Settings {
    plan: sample_plan,
    max_drift: 100,
    uncertainty_limit: 100,
    rejoin_uncertainty: 80,
    poll_interval: 10_000,
  }
}

test "a corridor that couldn't be coordinated is refused" {
  expect problem_after(`"reference": "Oak"`, `"reference": "Ash"`)
    == "the reference, Ash, isn't one of the intersections"
  expect problem_after("Elm", "Oak") == "two intersections are named Oak"
  expect problem_after(`"green": 30`, `"green": 31`)
    == "Elm: its timings add up to 61.000 s, but the cycle is 60.000 s"
  expect problem_after(`"offset": 10`, `"offset": 60`)
    == "Elm: its offset has to be less than the cycle"
  expect problem_after(`"flashing": 11`, `"flashing": 25`).starts_with(
    "Oak: corrections can cut only 0.000 s of green a cycle, and keeping in step takes 0.108 s"
  )
}

test "a value that makes no sense is refused, with its place" {
  expect problem_after(`"yellow": 3,`, `"yellow": 0,`)
    == `"intersections[1].side.yellow": must be 0.001 to 3600`
  expect problem_after(`"yellow": 3,`, `"yellow": 3.0004,`)
    == `"intersections[1].side.yellow": must have at most 3 digits after the point`
  expect problem_after(`"walk": 5`, `"walk": 9`)
    == `"intersections[1].side": walk and flashing have to fit in the green`
  expect problem_after("Elm", " ") == `"intersections[1].name": must be printable, and not blank`
  expect problem_after(`"duration"`, `"rejoin_uncertainty": 0.2, "duration"`)
    == `rejoin_uncertainty is above uncertainty_limit`
  expect problem_after(`"duration"`, `"pol_interval": 5, "duration"`)
    == "line 2: pol_interval isn't allowed here. Did you mean poll_interval?"
}

test "a damaged file is read or refused, and never crashes" (position: u16, new_byte: u8?) {
  var source = copy sample_file.bytes
  index = Int(position) % source.size
  if new_byte is some(byte) { source[index] = byte } else { source.truncate(index) }
  _ = parse(source) catch e { expect not e.message.is_empty() }
}
