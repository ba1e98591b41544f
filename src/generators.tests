// Types that tests draw at random, and the scenarios that are made from them.
import ./plan { Street }
import ./samples { seconds, window }
import ./scenario {
  Delay, HourAndMinute, Intersection, Link, NamedEntry, NamedPlan, Percent, RandomCrashes, Retiming,
  Scenario, Seconds, TurnRetiming, TurnSeconds,
}

// The bounds keep a run short. Times are in milliseconds.
pub type Length = Int where 1 <= it <= 20_000
pub type LengthOrZero = Int where 0 <= it <= 20_000
pub type Lag = Int where 0 <= it <= 2_000
pub type When = Int where 0 <= it <= 600_000

// Clocks at the very edge of the limit are the ones most likely to break a bound.
pub type ClockRate = wandering | fastest | slowest

pub data DrawnTurn {
  walk: Length,
  flashing: Length,
  spare: LengthOrZero,
  yellow: Length,
  all_red: Lag,
}

pub data DrawnLink {
  outward: Lag,
  back: Lag,
  jitter: Lag,
  loss: Percent,
  repeat: Percent,
  late: Percent,
}

pub data DrawnSignal {
  offset: u16,
  main: DrawnTurn,
  side: DrawnTurn,
  clock: ClockRate,
  link: DrawnLink,
  crashes: [(When, LengthOrZero); 2],
  outage: (When, When),
}

pub data DrawnCorridor {
  seed: Int,
  max_drift: Int,
  limit: Lag,
  poll: Length,
  max_correction: Int,
  crashes_at_random: Bool,
  signals: [DrawnSignal; 3],
} where 0 <= max_drift <= 100_000, 1 <= max_correction <= 50

fn DrawnTurn.total(self) -> Int { @walk + @flashing + @spare + @yellow + @all_red }

fn DrawnTurn.turn(self, more_green: Int) -> TurnSeconds {
  TurnSeconds {
    green: seconds(@walk + @flashing + @spare + more_green),
    walk: seconds(@walk),
    flashing: seconds(@flashing),
    yellow: seconds(@yellow),
    all_red: seconds(@all_red),
  }
}

pub fn DrawnLink.link(self) -> Link {
  Link {
    to_reference: Delay { min: seconds(@outward), max: seconds(@outward + @jitter) },
    from_reference: Delay { min: seconds(@back), max: seconds(@back + @jitter) },
    loss_percent: @loss,
    repeat_percent: @repeat,
    straggler_percent: @late,
  }
}

// Main's green takes up whatever each signal needs to fill the common cycle.
pub fn DrawnCorridor.scenario(self) -> Scenario {
  var cycle = 20_000
  for signal in @signals {
    cycle = max(cycle, signal.main.total() + signal.side.total() + 1_000)
  }

  var intersections = List<Intersection>()
  for index, signal in @signals {
    intersections.push(Intersection {
      name: "signal {index}",
      offset: seconds(Int(signal.offset) % cycle),
      main: signal.main.turn(cycle - signal.main.total() - signal.side.total()),
      side: signal.side.turn(0),
      drift_ppm: match signal.clock {
        :wandering => none
        :fastest => @max_drift
        :slowest => -@max_drift
      },
      network: signal.link.link(),
      crashes: signal.crashes.map(((at, lasts)) => window((at, lasts))),
      outages: [window((signal.outage.0, signal.outage.1))],
    })
  }

  Scenario {
    duration: 600,
    seed: @seed,
    cycle: seconds(cycle),
    max_drift_ppm: @max_drift,
    uncertainty_limit: seconds(@limit),
    poll_interval: seconds(@poll + 500),
    max_correction_percent: @max_correction,
    reference: "signal 1",
    random_crashes: if @crashes_at_random {
      RandomCrashes { mean_uptime: 150, lasts: 1 }
    } else {
      none
    },
    intersections,
  }
}

pub type Minutes = Int where 1 <= it <= 30
pub type PlanNumber = Int where 0 <= it <= 2

pub data DrawnCrossing { walk: Length?, flashing: Length? }

// A plan's turn with this crossing, and this much green to spare.
fn DrawnCrossing.retiming(self, own: TurnSeconds, spare: Seconds) -> TurnRetiming {
  TurnRetiming {
    green: seconds((@walk else own.walk.units) + (@flashing else own.flashing.units)) + spare,
    walk: if @walk is some(walk) { seconds(walk) } else { none },
    flashing: if @flashing is some(flashing) { seconds(flashing) } else { none },
  }
}

// A plan's cycle and crossings may be shorter or longer than the scenario's own.
pub data DrawnPlan {
  spare: Length,
  side_spares: [LengthOrZero; 3],
  offsets: [u16; 3],
  main_crossings: [DrawnCrossing; 3],
  side_crossings: [DrawnCrossing; 3],
}

// Each entry has its minutes after the one before, and the first may be at midnight.
pub data DrawnSchedule { plans: [DrawnPlan; 2], entries: [(Minutes, PlanNumber); 5] }

pub fn DrawnPlan.plan(self, name: Str, corridor: Scenario) -> NamedPlan {
  sides = List.filled_by(3, node => {
    @side_crossings[node].retiming(corridor.intersections[node].side, seconds(@side_spares[node]))
  })

  // What each signal's cycle takes, apart from main's spare green.
  taken = List.filled_by(3, node => {
    Intersection { main, side, .. } = corridor.intersections[node]
    main_turn = @main_crossings[node].retiming(main, 0).green + main.yellow + main.all_red
    main_turn + sides[node].green + side.yellow + side.all_red
  })

  cycle = (taken.max() else panic("there are three")) + 10 + seconds(@spare)
  intersections = List.filled_by(3, node => {
    own = corridor.intersections[node]
    Retiming {
      name: own.name,
      offset: seconds(Int(@offsets[node]) % cycle.units),
      main: @main_crossings[node].retiming(own.main, cycle - taken[node]),
      side: sides[node],
    }
  })

  NamedPlan { name, cycle, intersections }
}

pub fn DrawnSchedule.added_to(self, take corridor: Scenario) -> Scenario {
  corridor.plans = [@plans[0].plan("AM", corridor), @plans[1].plan("PM", corridor)]
  var minutes = -1
  for (gap, plan) in @entries {
    minutes += gap
    from = HourAndMinute { hour: minutes / 60, minute: minutes % 60 }
    corridor.schedule.push(NamedEntry { from, plan: corridor.plan_name(plan) })
  }

  corridor.duration = seconds((minutes + 10) * 60_000)
  corridor
}

// The walks or the flashings that base and the scheduled plans ask for, by the drawn numbers.
pub fn DrawnSchedule.asked(
  self,
  own: DrawnSignal,
  node: Int,
  street: Street,
  is_walk: Bool,
) -> List<Int> {
  turn = if street is :main { own.main } else { own.side }
  var lengths: List<Int> = [if is_walk { turn.walk } else { turn.flashing }]
  for (_, number) in @entries {
    plan = @plans.get(number - 1) else continue
    given = (if street is :main { plan.main_crossings } else { plan.side_crossings })[node]
    if (if is_walk { given.walk } else { given.flashing }) is some(length) { lengths.push(length) }
  }

  lengths
}
