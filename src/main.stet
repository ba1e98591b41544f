// corridor SCENARIO
//
// Simulates the signals in a scenario file, and prints a trace of what each one does. It exits
// with 1 if it sees a rule broken, and with 2 if the scenario or the command line is refused.
import cli
import io
import system
import ./audit { Audit }
import ./running_plans { RunningPlans }
import ./scenario { Scenario }
import ./simulation
import ./summary { Summary }
import ./timeline { Timeline }
import ./validation { Invalid }

// Simulates traffic signals that keep their clocks in step over an unreliable network.
data Options {
  file: cli.File,         // a JSON file with the corridor's timings, limits and faults
  seed: Int?,             // use this seed in place of the file's
  only: List<Text> = [],  // trace just this intersection, and any others named this way
  messages: Bool,         // trace the timestamp exchanges too
  summary: Bool,          // leave out the trace
}

Options is cli.Cli { file as "SCENARIO", only as "--only NAME" }

fn load(options: Options) -> Scenario {
  source = io.read(options.file.path()) catch e { fail Invalid { message: "{e}" } }
  var corridor = validation.parse(source)
  if options.seed is some(seed) { corridor.seed = seed }
  known = Set.of(corridor.intersections.map(intersection => intersection.name))
  if options.only.first_where(name => not known.has(name)) is some(unknown) {
    fail Invalid { message: "no intersection is named {unknown}" }
  }

  corridor
}

// Returns false if a rule was seen to be broken.
fn simulate_and_print(corridor: Scenario, options: Options, add: fn([u8]) fails io.Error) -> Bool {
  var lines = Timeline.new(corridor, options.only, options.messages)
  var plans = RunningPlans.new(corridor)
  var audit = Audit.new(corridor)
  var totals = Summary.new(corridor)
  if not options.summary { add(lines.header()) }
  end = simulation.run(corridor, report => match report {
    :record(record) => {
      running = plans.follow(record)
      audit.check(record, running)
      totals.add(record, running)
      if not options.summary and lines.line(record, running) is some(line) { add(line) }
    }
    :miss(miss) => if not options.summary and lines.miss_line(miss) is some(line) { add(line) }
  })

  totals.finish(end)
  if not options.summary { add("\n") }
  violations = audit.violations()
  add("{totals.table_text()}\n{summary.verdict(corridor, violations)}")
  violations.is_empty()
}

fn main() -> u8 {
  options = cli.read<Options>("corridor") catch e { return cli.report(e) }
  corridor = load(options) catch e {
    return io.report(2, "corridor: {system.unquoted_line(e.message)}")
  }

  var has_passed = false
  io.with_stdout(add => has_passed = simulate_and_print(corridor, options, add)) catch e {
    return io.report(101, "corridor: the output is incomplete: {e}")
  }

  if has_passed { 0 } else { 1 }
}
