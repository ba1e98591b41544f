// corridor SCENARIO
//
// Simulates the signals in a scenario file, and prints a trace of what each one does.
import cli
import io
import system
import ./scenario { Invalid, Scenario }
import ./simulation
import ./timeline { Timeline }

// Simulates traffic signals that keep their clocks in step over an unreliable network.
data Options {
  file: cli.File,  // a JSON file with the corridor's timings, limits and faults
  seed: Int?,      // use this seed in place of the file's
  only: Text?,     // trace just this intersection
  messages: Bool,  // trace the timestamp exchanges too
}

Options is cli.Cli { file as "SCENARIO", only as "--only NAME" }

fn load(options: Options) -> Scenario {
  source = io.read(options.file.path()) catch e { fail Invalid { message: "{e}" } }
  var corridor = scenario.parse(source)
  if options.seed is some(seed) { corridor.seed = seed }
  if options.only is some(name) and corridor.find(name) is none {
    fail Invalid { message: "no intersection is named {name}" }
  }

  corridor
}

fn simulate_and_print(corridor: Scenario, options: Options, add: fn([u8]) fails io.Error) {
  only = if options.only is some(name) { corridor.find(name) } else { none }
  var lines = Timeline.new(corridor, only, options.messages)
  add(lines.header())
  simulation.run(corridor, record => {
    if lines.line(record) is some(line) { add(line) }
  })
}

fn main() -> u8 {
  options = cli.read<Options>("corridor") catch e { return cli.report(e) }
  corridor = load(options) catch e {
    return io.report(2, "corridor: {system.unquoted_line(e.message)}")
  }

  io.with_stdout(add => simulate_and_print(corridor, options, add)) catch e {
    return io.report(101, "corridor: the output is incomplete: {e}")
  }

  0
}
