// These tests run the real main on a simulated machine.
import server/scenarios { CommandResult, run_command, start_command }
import ./samples { planned_file, sample_file }

// Runs a test's commands on a machine that has the sample scenario, and two variations on it.
fn with_tool(scene: fn()) {
  bad_file = sample_file.replace(`"cycle": 60`, `"cycle": 70`)
  fast_file = sample_file.replace(`"offset": 10`, `"offset": 10, "drift_ppm": 900`)
  scenarios.run(
    main,
    autostart: false,
    files: [("sample.json", sample_file), ("bad.json", bad_file), ("fast.json", fast_file)],
    scene,
  )
}

fn refusal(message: Str) -> CommandResult {
  CommandResult { exit_code: 2, stderr: "corridor: {message}\n" }
}

test "the options choose what's traced" with scenarios {
  with_tool(() => {
    whole = run_command("sample.json")
    expect whole.exit_code == 0 and whole.stdout.count("JOINS") == 2
    expect not whole.stdout.contains("asks the time")
    expect run_command("sample.json --only Elm").stdout.count("JOINS") == 1
    expect run_command("sample.json --messages").stdout.count("asks the time") == 60
    expect run_command("sample.json --seed 1") == whole
    expect run_command("sample.json --seed 2") != whole
  })
}

test "a run ends with a summary and a verdict, which can be had alone" with scenarios {
  with_tool(() => {
    alone = run_command("sample.json --summary")
    expect alone.exit_code == 0 and alone.stdout.starts_with("where  crashes")
    expect alone.stdout.ends_with("\n\nEvery rule held.\n")
    expect run_command("sample.json").stdout.ends_with("\n\n{alone.stdout}")
  })
}

test "a broken rule is reported and exits with 1, even where it isn't traced" with scenarios {
  with_tool(() => {
    result = run_command("fast.json --only Oak")
    expect result.exit_code == 1
    expect result.stdout.contains(
      "BROKEN at Elm: the true error was more than the stated uncertainty"
    )
    expect result.stdout.ends_with(
      "Elm's clock drifts by 900 ppm, and the rules count on at most 100.\n"
    )
  })
}

test "bad input is refused before anything is printed" with scenarios {
  with_tool(() => {
    expect run_command("x") == refusal(`"x": no such file or folder`)
    expect run_command("bad.json")
      == refusal("Oak: its timings add up to 60.000 s, but the cycle is 70.000 s")
    expect run_command("sample.json --only Ash") == refusal("no intersection is named Ash")
    expect run_command("").exit_code == 2
  })
}

test "a reader that goes away ends the tool with 141" with scenarios {
  with_tool(() => {
    process = start_command("sample.json")
    process.close_output()
    expect process.wait_for_exit(1m) == 141
  })
}

// Whole scenarios, most of them the owner's. Each that's accepted has a NAME.out, with all that it
// should print.
const cases = embed "../test/cases/"

fn run_case(name: Str, options: Str = "") -> CommandResult {
  scenarios.write_file("s.json", case_file("{name}.json"))
  run_command("s.json {options}")
}

fn case_file(name: Str) -> Text {
  (_, contents) = cases.first_where(file => file.0 == name) else panic("no such case")
  contents.utf8_lossy()
}

test "each case prints just what its .out file has" with scenarios {
  (name, options) = each(
    // A run with a schedule prints its changes, its waits and its verdict.
    ("first-change", "--only Oak"),
    ("unsure-follower", "--only Elm"),
    ("restart", "--only Elm"),
    ("two-days", "--summary"),
    ("brief-entry", "--summary"),

    // A plan's own crossing times run from the main green at which it begins.
    ("school", "--only Oak"),
    ("left-out-crossing", "--only Oak"),
    ("short-crossings", "--only Elm"),
    ("school-summary", "--summary"),

    // A cycle that begins with no estimate has the longest crossings.
    ("school-restart", "--only Elm"),
    ("never-told", "--only Elm"),
    ("joins-in-longest-crossings", "--only Elm"),

    // A signal that leaves coordination in a spare green keeps only the stretch that has run.
    ("leaves-in-green", "--only Elm"),

    // A controller is down until its last crash ends, and then ignores replies from before it.
    ("overlapping-crashes", "--only Oak"),
    ("stale-replies", "--messages"),

    // The verdict names a clock that's beyond the limit, whether or not a rule was seen broken.
    ("fast-reference", "--summary"),
    ("slow-reference", "--summary"),

    // The last --seed counts.
    ("last-seed", "--seed 3 --seed 7 --summary"),

    // Each --only counts, and a repeated name counts once.
    ("three-signals", "--only Pine --only Oak --only Pine"),

    // A message that reaches a controller that's cut off or down has a line there.
    ("missed-messages", "--messages"),

    // One that's missed in the very millisecond that a controller leaves isn't held against it, in
    // the verdict or in the worst figures.
    ("missed-as-it-leaves", "--only Elm --messages"),
  )
  with_tool(() => {
    stdout = case_file("{name}.out")
    exit_code = if stdout.contains("BROKEN") { 1 } else { 0 }
    expect run_case(name, options) == CommandResult { exit_code, stdout }
  })
}

test "a bad plan or schedule is refused by name, even if the plan isn't scheduled" with scenarios {
  with_tool(() => {
    expect run_case("short-green")
      == refusal("plan Night: Elm: walk and flashing have to fit in the green")
    expect run_case("left-out") == refusal("plan AM: Elm: it's left out")
    expect run_case("out-of-order")
      == refusal("schedule: 06:30 isn't later than the entry before, 09:00")
  })
}

test "bad crossing times are refused by plan and intersection, and so is a yellow" with scenarios {
  (name, reason) = each(
    ("long-walk", "walk and flashing have to fit in the green"),
    ("no-spare-green", "corrections can cut only 0.000 s"),
    ("no-flashing", "must be 0.001 to 3600"),
    ("plan-yellow", "isn't allowed here"),
  )
  with_tool(() => {
    result = run_case(name)
    expect result.exit_code == 2 and result.stdout.is_empty()
    expect result.stderr.starts_with("corridor: plan School: Elm: ")
    expect result.stderr.contains(reason)
  })
}

test "a plan's fault is reported ahead of the schedule's and the reference's" with scenarios {
  with_tool(() => {
    expect run_case("three-faults")
      == refusal("plan School: Elm: its offset has to be less than the cycle")
  })
}

test "plans change nothing with no schedule, or an empty one" with scenarios {
  with_tool(() => {
    empty = planned_file.replace(`"plans"`, `"schedule": [], "plans"`)
    scenarios.write_file("s.json", each(planned_file, empty))
    expect run_command("s.json --messages") == run_command("sample.json --messages")
  })
}

test "a plan's longer flashing changes nothing if the plan isn't scheduled" with scenarios {
  with_tool(() => {
    scenarios.write_file(
      "s.json",
      planned_file.replace(`"green": 24`, `"green": 24, "flashing": 16`),
    )
    expect run_command("s.json --messages") == run_command("sample.json --messages")
  })
}

test "a network on the reference is refused, with a pointer to outages" with scenarios {
  with_tool(() => {
    expect run_case("reference-network", "--summary") == refusal(
      "Oak: the reference can't have a network, since it has no link of its own: "
        + "use outages to cut it off"
    )
  })
}

test "an unknown name is refused, even if a later --only has a known one" with scenarios {
  with_tool(() => {
    expect run_case("three-signals", "--only Ash --only Elm")
      == refusal("no intersection is named Ash")
  })
}

test "any names pick their lines out of the full trace, unless one is unknown" with scenarios {
  names = List.filled_by(each(1..=3), _ => each("Oak", "Elm", "Pine", "Ash"))
  with_tool(() => {
    result = run_case("three-signals", names.map(name => "--only {name}").join(" ") + " --messages")
    if names.has("Ash") {
      expect result == refusal("no intersection is named Ash")
      return
    }

    // The lines of the trace are those that begin with a time.
    whole = run_case("three-signals", "--messages").stdout.lines()
    expect result.exit_code == 0
    expect result.stdout.lines() == whole.filter(line => {
      not line.starts_with("0:") or names.any(name => line.words().get(1) == name)
    })
  })
}

test "a missed message is traced only with --messages" with scenarios {
  with_tool(() => {
    expect not run_case("missed-messages").stdout.contains("misses")
  })
}

test "a field that's given twice in a plan is refused by plan and intersection" with scenarios {
  with_tool(() => {
    expect run_case("doubled-walk")
      == refusal(`plan School: Elm: "plans[0].intersections[1].side.walk": appears twice`)
  })
}
