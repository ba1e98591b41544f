// The lights of one intersection. Every interval is timed on the controller's own clock, which is
// never adjusted. Corridor time only chooses how long a spare green is, so no correction can reach
// a yellow or a crossing.
import ./clock { Instant, MaxDrift, Offset, SpanMs, Time, can_follow, million, padded, reads }
import ./plan { PlanMs, Slips, Street, TurnMs, it_arrives, it_stays_on_course }

part proofs/signal

must only panic explicitly

// The parts of a street's turn, in order. The first three are green for its traffic.
pub type Interval = walk | flashing | spare_green | yellow | all_red

// Only one street is served at a time, and the other has a red. While starting, both have.
pub type Phase = starting | serving(Street, Interval)

pub table Phase.next(self) -> Phase {
  :starting                      => :serving(:main, :walk)
  :serving(street, :walk)        => :serving(street, :flashing)
  :serving(street, :flashing)    => :serving(street, :spare_green)
  :serving(street, :spare_green) => :serving(street, :yellow)
  :serving(street, :yellow)      => :serving(street, :all_red)
  :serving(street, :all_red)     => :serving(street.other(), :walk)
}

// Nothing that warns or clears the street is ever skipped.
pub proof fn no_warning_is_skipped(phase: Phase) {
  claim if phase is :starting { phase.next() is :serving(_, :walk) }
  claim if phase is :serving(street, :walk) { phase.next() == :serving(street, :flashing) }
  claim if phase is :serving(street, :flashing | :spare_green) {
    phase.next() is :serving(same, :spare_green | :yellow) and same == street
  }

  claim if phase is :serving(street, :yellow) { phase.next() == :serving(street, :all_red) }
  claim if phase is :serving(street, :all_red) {
    phase.next() is :serving(other, :walk) and other != street
  }
}

// The real time that people are owed in a phase, in the words of the rules and not of the code.
pub spec fn time_owed(plan: PlanMs, phase: Phase) -> Int {
  match phase {
    // Someone may have stepped off either curb just as the controller crashed.
    :starting => max(
      plan.main.flashing + plan.main.yellow + plan.main.all_red,
      plan.side.flashing + plan.side.yellow + plan.side.all_red,
    )
    :serving(:main, :walk) => plan.main.walk
    :serving(:side, :walk) => plan.side.walk
    :serving(:main, :flashing) => plan.main.flashing
    :serving(:side, :flashing) => plan.side.flashing
    :serving(:main, :yellow) => plan.main.yellow
    :serving(:side, :yellow) => plan.side.yellow
    :serving(:main, :all_red) => plan.main.all_red
    :serving(:side, :all_red) => plan.side.all_red
    :serving(_, :spare_green) => 0
  }
}

// Returns how long it takes to clear the intersection after a crash under this plan.
pub fn clearance(plan: PlanMs) -> SpanMs {
  claim result == time_owed(plan, :starting)

  (main, side) = (plan.main, plan.side)
  max(main.flashing + main.yellow + main.all_red, side.flashing + side.yellow + side.all_red)
}

pub type Signal {
  pub readonly phase: Phase,
  pub readonly since: Time,           // The local clock's reading when the phase began.
  pub readonly restart_hold: SpanMs,  // How long it stays all red as it starts.
}

pub fn Signal.new(now: Time, restart_hold: SpanMs) -> Signal {
  claim result.phase == :starting and result.since == now and result.restart_hold == restart_hold

  Signal { phase: :starting, since: now, restart_hold }
}

// What's owed at a start is left over from before the crash, so the running plan has no say in it.
pub spec fn Signal.owes(self, plan: PlanMs) -> Int {
  if @phase is :starting { @restart_hold } else { time_owed(plan, @phase) }
}

// Returns how long the phase lasts on the local clock. `offset` is how far corridor time is ahead
// of that clock, or none for a controller that's running its own cycle.
pub fn Signal.length(self, plan: PlanMs, max_drift: MaxDrift, offset: Offset?) -> Int {
  claim if @phase is :serving(street, :spare_green) {
    turn = plan.turn(street)
    change = turn.walk + turn.flashing + result - turn.green
    result >= 0
      and change.abs() * 100 <= turn.green * plan.max_correction
      and if offset is none { change == 0 }
  } else {
    result == padded(@owes(plan), max_drift)
  }

  // In coordination, a green is corrected for how late it is by the offset that was passed in.
  claim if @phase is :serving(street, :spare_green) and offset is some(ahead) {
    lateness = (@since + ahead - plan.spare_green_due(street)).floor_mod(plan.cycle())
    result == plan.turn(street).spare_green() + plan.correction(street, lateness)
  }

  :serving(street, interval) = @phase else return padded(@restart_hold, max_drift)

  turn = plan.turn(street)
  match interval {
    :walk => padded(turn.walk, max_drift)
    :flashing => padded(turn.flashing, max_drift)
    :yellow => padded(turn.yellow, max_drift)
    :all_red => padded(turn.all_red, max_drift)
    :spare_green => {
      ahead = offset else return turn.spare_green()
      turn.spare_green() + plan.correction(street, plan.lateness(street, @since + ahead))
    }
  }
}

// Whether the phase has had all the real time that it's owed when the local clock reads `now`,
// however that clock has drifted within the limit.
pub spec fn Signal.has_paid(self, plan: PlanMs, max_drift: Int, now: Int) -> Bool {
  every start: Instant, end: Instant {
    if can_follow(start, end, max_drift) and reads(start.local, @since) and reads(end.local, now) {
      end.real - start.real >= @owes(plan) * million
    }
  }
}

// Moves to the next phase if this one is over. That phase is timed from `now`, so a late call
// lengthens one phase and takes nothing from the next.
pub fn Signal.advance(edit self, plan: PlanMs, max_drift: MaxDrift, offset: Offset?, now: Time) {
  spec before = old self
  claim @restart_hold == before.restart_hold
  claim if now - before.since >= before.length(plan, max_drift, offset) {
    @phase == before.phase.next() and @since == now and before.has_paid(plan, max_drift, now)
  } else {
    self == before
  }

  if now - @since < @length(plan, max_drift, offset) { return }
  @phase = @phase.next()
  @since = now
}
