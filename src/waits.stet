// What each entry in the schedule costs: how long signals wait for a green that's on time. All
// times here are corridor time.
import unicode
import ./figures { seconds_text }
import ./plan { base }
import ./scenario { Scenario }
import ./schedule { Entry, day }

type Wait { length: Int, node: Int }

// One entry, over every signal and every day.
type Row { longest: Wait? = none, missed: Int = 0 }

fn Row.add(edit self, wait: Wait) {
  if @longest is some(known) and (known.length, -known.node) >= (wait.length, -wait.node) { return }
  @longest = wait
}

pub type Waits {
  entries: List<Entry>,
  rows: List<Row>,

  // Each entry has one occurrence a day, and they're counted from 0. The one before that is due as
  // the run begins, but its time never came, so nobody waits for it.
  occurrence: Int = -1,
  is_waiting: List<Bool>,  // For each signal, in this occurrence.
}

pub fn Waits.new(scenario: Scenario) -> Waits {
  Waits {
    entries: scenario.numbered_schedule().entries.value,
    rows: List.filled(scenario.schedule.size, Row {}),
    is_waiting: List.filled(scenario.intersections.size, false),
  }
}

fn Waits.position(self) -> Int { @occurrence.floor_mod(@entries.size) }

fn Waits.start_of(self, occurrence: Int) -> Int {
  occurrence.floor_div(@entries.size) * day + @entries[occurrence.floor_mod(@entries.size)].from
}

fn Waits.end_wait(edit self, node: Int, time: Int) {
  if not replace(edit @is_waiting[node], false) { return }
  wait = Wait { length: time - @start_of(@occurrence), node }
  @rows[@position()].add(wait)
}

// Begins each occurrence whose time has come. Time mustn't go back from one call to the next.
fn Waits.advance(edit self, time: Int) {
  while not @entries.is_empty() and @start_of(@occurrence + 1) <= time {
    next_start = @start_of(@occurrence + 1)
    @rows[@position()].missed += @is_waiting.count(is_waiting => is_waiting)
    for node in 0..@is_waiting.size {
      @end_wait(node, next_start)
      @is_waiting[node] = true
    }

    @occurrence += 1
  }
}

// Takes a main green that's at its place in this plan's cycle, and returns whether it's on time,
// which it is if that plan is due.
pub fn Waits.count_green(edit self, node: Int, plan: Int, time: Int) -> Bool {
  if @entries.is_empty() { return plan == base }
  @advance(time)
  if plan != @entries[@position()].plan { return false }
  @end_wait(node, time)
  true
}

// The run stops just short of `end`, so an entry at that very time never comes.
pub fn Waits.finish(edit self, end: Int) {
  @advance(end - 1)
  for node in 0..@is_waiting.size { @end_wait(node, end) }
}

pub fn Waits.table_text(self, scenario: Scenario) -> Text {
  var lines: List<List<Text>> = [["from", "plan", "longest wait", "where", "missed"]]
  for position, row in @rows {
    entry = scenario.schedule[position]
    lines.push([
      "{entry.from}",
      entry.plan,
      row.longest.map(wait => seconds_text(wait.length)) else "-",
      row.longest.map(wait => Text(scenario.intersections[wait.node].name)) else "-",
      "{row.missed}",
    ])
  }

  unicode.format_table(lines, [:left, :right, :right, :right, :right])
}
