// An intersection's timing plan, and the rule that spreads a clock correction over its greens.
// All times are in milliseconds.
import ./clock { MaxDrift, SpanMs, million }

part proofs/plan

must only panic explicitly

pub type Street = main | side

pub fn Street.other(self) -> Street {
  if self is :main { :side } else { :main }
}

// No interval is longer than an hour, but a green may have to hold two that long.
pub type IntervalMs = Int where 1 <= it <= 3_600_000
pub type AllRedMs = Int where 0 <= it <= 3_600_000
type GreenMs = Int where 1 <= it <= 7_200_000

// One street's turn. Its green begins with the walk and the flashing don't-walk of the crosswalk
// beside it. What's left is the spare green, which is all that a correction may change.
pub data TurnMs {
  green: GreenMs,
  walk: IntervalMs,
  flashing: IntervalMs,
  yellow: IntervalMs,
  all_red: AllRedMs,
} where walk + flashing <= green

pub fn TurnMs.spare_green(self) -> Int { @green - @walk - @flashing }

pub fn TurnMs.total(self) -> Int { @green + @yellow + @all_red }

// Returns this turn with the other's walk and flashing, each where it's longer. They take up spare
// green first.
pub fn TurnMs.lengthened_for(self, other: TurnMs) -> TurnMs {
  (walk, flashing) = (max(@walk, other.walk), max(@flashing, other.flashing))
  TurnMs { ..self, walk, flashing, green: max(@green, walk + flashing) }
}

pub type CorrectionPercent = Int where 1 <= it <= 50

// The number of the plan that a controller starts on.
pub const base = 0

pub data PlanMs {
  main: TurnMs,
  side: TurnMs,
  // In coordination, main's green begins this long into each cycle of corridor time.
  offset: SpanMs,
  max_correction: CorrectionPercent,  // How much of a green one correction may add or take.
}

pub fn PlanMs.turn(self, street: Street) -> TurnMs {
  if street is :main { @main } else { @side }
}

// Whether each of its walks and flashings is at least as long as the other plan's.
pub spec fn PlanMs.has_crossings_for(self, other: PlanMs) -> Bool {
  @main.walk >= other.main.walk
    and @main.flashing >= other.main.flashing
    and @side.walk >= other.side.walk
    and @side.flashing >= other.side.flashing
}

// Whether it's the other plan, but for its crossings and for any green that they don't fit in.
pub spec fn PlanMs.is_made_from(self, other: PlanMs) -> Bool {
  (@offset, @max_correction) == (other.offset, other.max_correction) and every street: Street {
    (ours, theirs) = (@turn(street), other.turn(street))
    (ours.yellow, ours.all_red) == (theirs.yellow, theirs.all_red)
      and ours.green == max(theirs.green, ours.walk + ours.flashing)
  }
}

pub fn PlanMs.cycle(self) -> Int {
  claim result
    == @main.green + @main.yellow + @main.all_red + @side.green + @side.yellow + @side.all_red

  @main.total() + @side.total()
}

pub fn PlanMs.max_stretch(self, street: Street) -> Int {
  // It's the whole share, to the millisecond.
  claim result * 100 <= @turn(street).green * @max_correction < (result + 1) * 100

  @turn(street).green * @max_correction / 100
}

pub fn PlanMs.max_cut(self, street: Street) -> Int {
  // It's the whole share too, unless that would reach into the crossing.
  spec turn = @turn(street)
  claim 0 <= result <= @max_stretch(street) and turn.green - result >= turn.walk + turn.flashing
  claim result == @max_stretch(street) or turn.green - result == turn.walk + turn.flashing

  min(@max_stretch(street), @turn(street).spare_green())
}

pub fn PlanMs.cut_per_cycle(self) -> Int { @max_cut(:main) + @max_cut(:side) }

pub fn PlanMs.stretch_per_cycle(self) -> Int { @max_stretch(:main) + @max_stretch(:side) }

// Padding and a slow clock make a cycle run long, and coordination has to win that time back. This
// is twice what a cycle can lose, so that a late signal gains on the plan at a useful pace.
pub fn PlanMs.cut_needed_per_cycle(self, max_drift: MaxDrift) -> Int {
  rounding = 10 * 3  // A cycle has ten intervals, and each can lose up to 3 ms to whole readings.
  2 * (rounding + (4 * max_drift * @cycle()).ceil_div(million))
}

// The corridor time at which a street's spare green is due in the first cycle.
pub spec fn PlanMs.spare_green_due(self, street: Street) -> Int {
  match street {
    :main => @offset + @main.walk + @main.flashing
    :side => @offset + @main.green + @main.yellow + @main.all_red + @side.walk + @side.flashing
  }
}

// Returns how far behind the plan a street's spare green is if it begins at this corridor time.
// Being a little early is the same as being almost a whole cycle late.
pub fn PlanMs.lateness(self, street: Street, corridor_time: Int) -> Int {
  require corridor_time >= -2_000_000_000_000  // No reading plus an offset is less.
  claim 0 <= result < @cycle()

  // Had it begun this much sooner, it would have been due, give or take whole cycles.
  claim (corridor_time - result - @spare_green_due(street)).floor_mod(@cycle()) == 0

  turn_starts = @offset + if street is :main { 0 } else { @main.total() }
  turn = @turn(street)
  (corridor_time - turn_starts - turn.walk - turn.flashing).floor_mod(@cycle())
}

// Returns what to add to a spare green that began this late. The signal either cuts greens to catch
// up or stretches them to wait for the next cycle, whichever takes fewer cycles.
pub fn PlanMs.correction(self, street: Street, lateness: Int) -> Int {
  require 0 <= lateness < @cycle()
  claim -@turn(street).spare_green() <= result
  claim result.abs() * 100 <= @turn(street).green * @max_correction

  // It never overshoots, and it does all that it may to arrive.
  claim 0 <= lateness + result <= @cycle()
  claim lateness + result == 0
    or lateness + result == @cycle()
    or result == -@max_cut(street)
    or result == @max_stretch(street)
  claim if lateness == 0 { result == 0 }

  earliness = @cycle() - lateness
  if lateness * @stretch_per_cycle() <= earliness * @cut_per_cycle() {
    -min(lateness, @max_cut(street))
  } else {
    min(earliness, @max_stretch(street))
  }
}
