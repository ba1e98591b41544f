// AM is due from 120 s to 360 s of each day, and base at all other times.
import ./samples { scheduled_file }
import ./validation

const oak = 0
const elm = 1
const am = 1

// A main green that's at its place in its plan's cycle.
data MainGreen { node: Int, plan: Int, time: Int }

fn waits_after(greens: [MainGreen], end: Int) -> Waits {
  var waits = Waits.new(validation.parse(scheduled_file))
  for green in greens { _ = waits.count_green(green.node, green.plan, green.time) }
  waits.finish(end)
  waits
}

fn table_after(greens: [(Int, Int, Int)], end: Int) -> List<Text> {
  waits = waits_after(greens.map(((node, plan, time)) => MainGreen { node, plan, time }), end)
  waits.table_text(validation.parse(scheduled_file)).lines().map(line => Text(line))
}

test "a wait ends at a green on time, at the next entry or at the end of the run" {
  greens = [(oak, am, 130_000), (elm, base, 140_000), (oak, am, 210_000), (oak, base, 370_000)]
  expect table_after(greens, 400_000) == [
    "from   plan  longest wait  where  missed",
    "00:02    AM     240.000 s    Elm       1",
    "00:06  base      40.000 s    Elm       0",
  ]
}

test "an entry at the very end of the run never came, and ends no wait with a miss" {
  expect table_after([], 360_000)[1..]
    == ["00:02    AM     240.000 s    Oak       0", "00:06  base             -      -       0"]
  expect table_after([], 360_001)[1..]
    == ["00:02    AM     240.000 s    Oak       2", "00:06  base       0.001 s    Oak       0"]
}

test "a tie names the first intersection, even if it's from a later day" {
  greens = [
    (oak, am, 120_000),
    (elm, am, 150_000),
    (elm, am, day + 120_000),
    (oak, am, day + 150_000),
  ]
  expect table_after(greens, day + 200_000)[1] == "00:02    AM      30.000 s    Oak       0"
}

// A slow model from the rule's words, which finds each signal's wait on each day by itself.
fn model_row(greens: [MainGreen], end: Int, plan: Int, from: Int, until: Int) -> Row {
  var row = Row {}
  for node in [oak, elm] {
    for midnight in 0..end by day {
      (start, next) = (midnight + from, midnight + until)
      if start >= end { continue }
      green = greens.first_where(g => g.node == node and g.plan == plan and start <= g.time < next)
      if green is none and next < end { row.missed += 1 }
      length = (green?.time else min(next, end)) - start
      if length > (row.longest?.length else -1) { row.longest = Wait { length, node } }
    }
  }

  row
}

// Whole minutes early in a day, so that greens, entries and the end often coincide.
data Minute { days: Int, minutes: Int } where 0 <= days <= 3, 0 <= minutes <= 8

fn Minute.time(self) -> Int { @days * day + @minutes * 60_000 }

test "the rows match a slow model" (drawn: List<(Bool, Bool, Minute)>, last: Minute) {
  end = last.time()
  greens = drawn
    .map(((is_elm, is_am, at)) => MainGreen {
      node: Int(is_elm),
      plan: Int(is_am),
      time: at.time(),
    })
    .filter(green => green.time < end)
    .sorted_by(green => green.time)
  expect waits_after(greens, end).rows == [
    model_row(greens, end, am, 120_000, 360_000),
    model_row(greens, end, base, 360_000, day + 120_000),
  ]
}
