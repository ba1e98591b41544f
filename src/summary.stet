// The tables and the verdict that end a run.
import unicode
import ./audit { Violation }
import ./figures { error_text, percent_text, time_text }
import ./running_plans { RunningPlan }
import ./scenario { Scenario }
import ./simulation { Record }
import ./waits { Waits }

// A green that's this close to its place in the cycle, in milliseconds, counts as on time if
// its plan is due.
const on_time = 1_000

type Tally {
  crashes: Int = 0,
  departures: Int = 0,
  coordinated_time: Int = 0,
  worst_error: Int? = none,  // In coordination, as is the worst uncertainty.
  worst_uncertainty: Int? = none,
  greens: Int = 0,
  greens_on_time: Int = 0,
  is_coordinated: Bool = false,
  counted_until: Int = 0,
}

fn Tally.coordinated_by(self, at: Int) -> Int {
  @coordinated_time + if @is_coordinated { at - @counted_until } else { 0 }
}

pub type Summary { scenario: Scenario, tallies: List<Tally>, waits: Waits }

pub fn Summary.new(scenario: Scenario) -> Summary {
  tallies = List.filled(scenario.intersections.size, Tally {})
  Summary { scenario, tallies, waits: Waits.new(scenario) }
}

// Pass this every record of a run, in order.
pub fn Summary.add(edit self, record: Record, running: RunningPlan) {
  edit tally = @tallies[record.node]
  tally.coordinated_time = tally.coordinated_by(record.at)
  tally.counted_until = record.at
  tally.is_coordinated = record.is_coordinated

  if record.event is :crashes { tally.crashes += 1 }
  if record.event is :leaves { tally.departures += 1 }
  if record.event is :enters(:serving(:main, :walk)) {
    tally.greens += 1
    if running.plan.green_lateness_ms(record.corridor_time).abs() <= on_time
        and @waits.count_green(record.node, running.number, record.corridor_time) {
      tally.greens_on_time += 1
    }
  }

  if record.is_coordinated and record.accuracy is some(accuracy) {
    tally.worst_error = max(tally.worst_error else 0, accuracy.error.abs())
    tally.worst_uncertainty = max(tally.worst_uncertainty else 0, accuracy.uncertainty)
  }
}

// Call this after the last record, with the corridor time at which the run ended.
pub fn Summary.finish(edit self, end: Int) { @waits.finish(end) }

pub fn Summary.table_text(self) -> Text {
  duration = @scenario.duration.units
  var rows: List<List<Text>> = [
    [
      "where", "crashes", "left", "coordinated", "worst uncertainty", "worst error",
      "greens on time",
    ],
  ]
  for node, tally in @tallies {
    rows.push([
      @scenario.intersections[node].name,
      "{tally.crashes}",
      "{tally.departures}",
      percent_text(tally.coordinated_by(duration), duration),
      tally.worst_uncertainty.map(worst => "{worst} ms") else "-",
      tally.worst_error.map(worst => error_text(worst)) else "-",
      "{tally.greens_on_time} of {tally.greens}",
    ])
  }

  signals = unicode.format_table(rows, [:left, :right, :right, :right, :right, :right, :right])
  if @scenario.schedule.is_empty() { signals } else { "{signals}\n{@waits.table_text(@scenario)}" }
}

// The audit leaves the moments between events to the proofs, which count on the drift limit. So
// with a clock beyond it, seeing no broken rule doesn't show that every rule held.
pub fn verdict(scenario: Scenario, violations: [Violation]) -> Text {
  var bad_clocks = ""
  for node, intersection in scenario.intersections {
    if scenario.drift_beyond_limit(node) is some(drift) {
      bad_clocks += "{intersection.name}'s clock drifts by {drift} ppm, "
      bad_clocks += "and the rules count on at most {scenario.max_drift_ppm}.\n"
    }
  }

  if violations.is_empty() {
    if bad_clocks.is_empty() { return "Every rule held.\n" }
    return "No broken rule was seen, but a small lapse may have been missed.\n{bad_clocks}"
  }

  var text = ""
  for violation in violations {
    name = scenario.intersections[violation.node].name
    text += "BROKEN at {name}: {violation.rule.broken}, "
    text += "first seen at {time_text(violation.first_at)} "
    text += "({violation.count.with_noun("time", "times")} in all)\n"
  }

  text + bad_clocks
}
