// The trace that an engineer reads: one line for each thing that happens at an intersection.
import unicode
import ./controller { Receipt }
import ./figures { error_text, seconds_text, time_text }
import ./plan { Street }
import ./running_plans { RunningPlan }
import ./scenario { Scenario }
import ./signal { Interval, Phase }
import ./simulation { Absence, Accuracy, Miss, Record }

table interval_name(interval: Interval) -> Str {
  :walk        => "walk"
  :flashing    => "flashing don't-walk"
  :spare_green => "spare green"
  :yellow      => "yellow"
  :all_red     => "all-red"
}

fn lights(phase: Phase) -> Text {
  match phase {
    :starting | :serving(_, :all_red) => "all red"
    :serving(street, :walk) => "{street.name} green, walk"
    :serving(street, :flashing) => "{street.name} green, flashing don't-walk"
    :serving(street, :spare_green) => "{street.name} green, don't walk"
    :serving(street, :yellow) => "{street.name} yellow"
  }
}

table receipt_text(receipt: Receipt) -> Str {
  :used              => "uses a reply"
  :nothing_new       => "learns nothing from a reply"
  :from_another_boot => "ignores a reply from before its restart"
  :contradictory     => "gets a reply that shows a clock is beyond the drift limit"
}

table fate_text(copies: Int) -> Str {
  0    => " (lost)"
  1    => ""
  else => " (repeated)"
}

table absence_text(absence: Absence) -> Str {
  :cut_off => "(cut off)"
  :down    => "(down)"
}

table mode_text(is_down: Bool, is_coordinated: Bool) -> Str {
  true  | _     => "down"
  false | true  => "coordinated"
  false | false => "own cycle"
}

type Showing { phase: Phase = :starting, since: Int = 0 }

pub type Timeline {
  scenario: Scenario,
  is_traced: List<Bool>,  // For each intersection.
  shows_messages: Bool,
  time_width: Int,
  name_width: Int,
  showing: List<Showing>,
}

// `only` names the intersections to trace. If it's empty, they all are.
pub fn Timeline.new(scenario: Scenario, only: [Text], shows_messages: Bool) -> Timeline {
  named = Set.of(only)
  var name_width = "where".size
  for intersection in scenario.intersections {
    name_width = max(name_width, unicode.display_width(intersection.name))
  }

  Timeline {
    scenario,
    is_traced: scenario.intersections.map(own => named.is_empty() or named.has(own.name)),
    shows_messages,
    time_width: time_text(scenario.duration.units).size,
    name_width,
    showing: List.filled(scenario.intersections.size, Showing {}),
  }
}

fn Timeline.row(self, time: Str, name: Str, mode: Str, bound: Str, error: Str, what: Str) -> Text {
  cells = [
    time.pad_start(@time_width),
    unicode.pad_end(name, @name_width),
    mode.pad_end(11),
    bound.pad_start(11),
    error.pad_start(10),
    Text(what),
  ]
  cells.join("  ") + "\n"
}

pub fn Timeline.header(self) -> Text {
  @row("time", "where", "mode", "uncertainty", "true error", "event")
}

fn Timeline.event_row(self, at: Int, node: Int, mode: Str, accuracy: Accuracy?, what: Str) -> Text {
  (bound, error) = match accuracy {
    some(known) => ("{known.uncertainty} ms", error_text(known.error))
    none => (Text("unknown"), Text("-"))
  }

  @row(time_text(at), @scenario.intersections[node].name, mode, bound, error, what)
}

// Describes a change of the lights, with how long the last phase took beside its planned time.
fn Timeline.describe_change(self, record: Record, running: RunningPlan, phase: Phase) -> Text {
  last = @showing[record.node]
  lasted = seconds_text(record.at - last.since)
  var text = lights(phase)
  if phase == :serving(Street.main, :walk) {
    late = running.plan.green_lateness_ms(record.corridor_time)
    text += ", {seconds_text(late.abs())} {if late < 0 { "early" } else { "late" }}"
  }

  :serving(street, interval) = last.phase else return "{text} (held all red {lasted})"

  // A main green may have brought in new timings, but the all-red before it is the same in them
  // all.
  planned = seconds_text(running.planned_ms(street, interval))
  "{text} ({interval_name(interval)} took {lasted} of {planned})"
}

// Returns none for an event that isn't shown.
fn Timeline.describe(self, record: Record, running: RunningPlan) -> Text? {
  match record.event {
    :starts => "STARTS, all red"
    :crashes => "CRASHES, flashing red"
    :begins(plan) => "BEGINS plan {@scenario.plan_name(plan)}"
    :enters(phase) => @describe_change(record, running, phase)
    :joins => "JOINS coordination"
    :leaves => "LEAVES coordination"
    :hears(:contradictory, _) => receipt_text(:contradictory)
    :hears(receipt, _) if @shows_messages => receipt_text(receipt)
    :asks(copies) if @shows_messages => "asks the time{fate_text(copies)}"
    :answers(asker, copies) if @shows_messages =>
      "answers {@scenario.intersections[asker].name}{fate_text(copies)}"
    :hears(_, _) | :asks(_) | :answers(_, _) | :observed => none
  }
}

// Returns the line for this record, if it has one. Pass it every record, in order.
pub fn Timeline.line(edit self, record: Record, running: RunningPlan) -> Text? {
  if not @is_traced[record.node] { return none }
  what = try @describe(record, running)
  edit showing = @showing[record.node]
  if record.event is :starts { showing = Showing { since: record.at } }
  if record.event is :enters(phase) { showing = Showing { phase, since: record.at } }

  mode = mode_text(is_down: record.event is :crashes, is_coordinated: record.is_coordinated)
  @event_row(record.at, record.node, mode, record.accuracy, what)
}

// Returns the line for a missed message, if it's shown.
pub fn Timeline.miss_line(self, miss: Miss) -> Text? {
  if not @shows_messages or not @is_traced[miss.node] { return none }
  message: Text = match miss.message {
    :request(asker) => "a request from {@scenario.intersections[asker].name}"
    :reply => "a reply"
  }

  mode = mode_text(is_down: miss.absence is :down, is_coordinated: miss.is_coordinated)
  what = "misses {message} {absence_text(miss.absence)}"
  @event_row(miss.at, miss.node, mode, miss.accuracy, what)
}
