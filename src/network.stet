// The simulated network's treatment of one message. It loses, delays, reorders and repeats
// messages, but never alters one or gives it to the wrong controller.
import random { Rng }
import ./scenario { Link, Percent, Window }

pub type Direction = to_reference | from_reference

fn happens(chance: Percent, edit rng: Rng) -> Bool { rng.below(10_000) < chance.units }

fn draw_delay(link: Link, direction: Direction, edit rng: Rng) -> Int {
  range = match direction {
    :to_reference => link.to_reference
    :from_reference => link.from_reference
  }

  delay = rng.between(range.min.units, range.max.units)
  if not happens(link.straggler_percent, edit rng) { return delay }
  delay + rng.between(0, link.straggler_delay.units)
}

// Returns the delay in milliseconds of each copy of a message that arrives, so a lost one has none.
pub fn draw_delays(link: Link, direction: Direction, edit rng: Rng) -> List<Int> {
  if happens(link.loss_percent, edit rng) { return [] }
  var delays: List<Int> = [draw_delay(link, direction, edit rng)]
  if happens(link.repeat_percent, edit rng) { delays.push(draw_delay(link, direction, edit rng)) }
  delays
}

// When one controller's outages begin and end. Each list is sorted, since every message searches
// it.
pub type Outages { starts: List<Int>, ends: List<Int> }

pub fn Outages.new(windows: [Window]) -> Outages {
  Outages {
    starts: windows.map(window => window.at.units).sorted(),
    ends: windows.map(window => window.at.units + window.lasts.units).sorted(),
  }
}

// Whether it can neither send nor receive at this real time: more outages have begun than ended.
pub fn Outages.cover(self, at: Int) -> Bool {
  @starts.partition_point(start => start <= at) > @ends.partition_point(end => end <= at)
}
