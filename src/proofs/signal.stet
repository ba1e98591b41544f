// That a coordinated signal gets into step with the plan, and stays there. This follows the real
// phases through each cycle, to show that they move it as src/proofs/plan.stet supposes.
part of signal

// One phase of a coordinated signal, and the offset that it was steering by as that phase ended.
pub spec data Steered { signal: Signal, offset: Offset }

pub spec data SteeredTurn {
  walk: Steered,
  flashing: Steered,
  spare_green: Steered,
  yellow: Steered,
  all_red: Steered,
}

pub spec data Cycle { main: SteeredTurn, side: SteeredTurn }

// The corridor time at which the phase began, by the controller's estimate.
pub spec fn Steered.start(self) -> Int { @signal.since + @offset }

pub spec fn Steered.overrun(self, next: Steered, plan: PlanMs, max_drift: MaxDrift) -> Int {
  next.signal.since - @signal.since - @signal.length(plan, max_drift, @offset)
}

// Whether `advance` can take this phase to the next one, going by its claim.
pub spec fn Steered.leads_to(self, next: Steered, plan: PlanMs, max_drift: MaxDrift) -> Bool {
  next.signal.phase == @signal.phase.next() and @overrun(next, plan, max_drift) >= 0
}

// How much the phase overran, plus how far the estimate moved before the next one ended.
pub spec fn Steered.upset(self, next: Steered, plan: PlanMs, max_drift: MaxDrift) -> Int {
  @overrun(next, plan, max_drift) + (next.offset - @offset).abs()
}

pub spec fn SteeredTurn.leads_to(self, next: Steered, plan: PlanMs, max_drift: MaxDrift) -> Bool {
  @walk.leads_to(@flashing, plan, max_drift)
    and @flashing.leads_to(@spare_green, plan, max_drift)
    and @spare_green.leads_to(@yellow, plan, max_drift)
    and @yellow.leads_to(@all_red, plan, max_drift)
    and @all_red.leads_to(next, plan, max_drift)
}

pub spec fn SteeredTurn.upset(self, next: Steered, plan: PlanMs, max_drift: MaxDrift) -> Int {
  @walk.upset(@flashing, plan, max_drift)
    + @flashing.upset(@spare_green, plan, max_drift)
    + @spare_green.upset(@yellow, plan, max_drift)
    + @yellow.upset(@all_red, plan, max_drift)
    + @all_red.upset(next, plan, max_drift)
}

// Whether a signal can run this cycle and then `next`, while being upset by at most `max_upset`.
pub spec fn Cycle.leads_to(
  self,
  next: Cycle,
  plan: PlanMs,
  max_drift: MaxDrift,
  max_upset: Int,
) -> Bool {
  upset = @main.upset(@side.walk, plan, max_drift) + @side.upset(next.main.walk, plan, max_drift)
  @main.leads_to(@side.walk, plan, max_drift)
    and @side.leads_to(next.main.walk, plan, max_drift)
    and upset <= max_upset
}

pub spec fn Cycle.starts_with_main(self) -> Bool {
  @main.walk.signal.phase == :serving(:main, :walk)
}

// How long after the engineer's offset main's green began.
pub spec fn Cycle.lateness(self, plan: PlanMs) -> Int {
  (@main.walk.start() - plan.offset).floor_mod(plan.cycle())
}

// The most that padding adds to a cycle, whose eight protected intervals are each rounded up.
pub spec fn cycle_padding(plan: PlanMs, max_drift: MaxDrift) -> Int {
  plan.cycle() * max_drift / million + 8 * 2
}

// However far out it began, after enough cycles every main green begins on time, give or take what
// one cycle slips.
pub proof fn it_gets_in_step(run: [Cycle], plan: PlanMs, max_drift: MaxDrift, max_upset: Int) {
  spec max_slip = cycle_padding(plan, max_drift) + max_upset

  require max_upset >= 0, 2 * max_slip <= plan.cut_per_cycle()
  require run.size > 0, run[0].starts_with_main()
  require every n in 1..run.size { run[n - 1].leads_to(run[n], plan, max_drift, max_upset) }

  claim every n in 0..run.size {
    if plan.are_enough(n) { plan.is_in_step(run[n].lateness(plan), max_slip) }
  } by {
    if plan.are_enough(n) {
      it_is_on_course(run, n, n, plan, max_drift, max_upset)

      // On course with no cycles left to go is in step.
      it_arrives(plan, run[n].lateness(plan), max_slip)
    }
  }
}

proof fn it_is_on_course(
  run: [Cycle],
  done: Int,
  cycles: Int,
  plan: PlanMs,
  max_drift: MaxDrift,
  max_upset: Int,
) {
  spec max_slip = cycle_padding(plan, max_drift) + max_upset

  require max_upset >= 0, 2 * max_slip <= plan.cut_per_cycle(), plan.are_enough(cycles)
  require 0 <= done < run.size, run[0].starts_with_main()
  require every n in 1..run.size { run[n - 1].leads_to(run[n], plan, max_drift, max_upset) }

  claim run[done].starts_with_main()
  claim plan.is_on_course(run[done].lateness(plan), max_slip, cycles - done)

  if done > 0 {
    spec last = run[done - 1]
    it_is_on_course(run, done - 1, cycles, plan, max_drift, max_upset)
    a_cycle_slips(last, run[done], plan, max_drift, max_upset)
    spec slips = last.slips(run[done], plan, max_drift)
    it_stays_on_course(plan, last.lateness(plan), slips, max_slip, cycles - done + 1)
  }
}

// How much a turn loses on the plan before its spare green.
spec fn SteeredTurn.slip_before(self, planned: TurnMs) -> Int {
  @spare_green.start() - @walk.start() - planned.walk - planned.flashing
}

// How much it loses from then on, apart from the correction.
spec fn SteeredTurn.slip_after(
  self,
  next: Steered,
  planned: TurnMs,
  plan: PlanMs,
  max_drift: MaxDrift,
) -> Int {
  corrected = @spare_green.signal.length(plan, max_drift, @spare_green.offset)
  next.start() - @spare_green.start() - corrected - planned.yellow - planned.all_red
}

spec fn Cycle.slips(self, next: Cycle, plan: PlanMs, max_drift: MaxDrift) -> Slips {
  Slips {
    before_main: @main.slip_before(plan.main),
    before_side: @main.slip_after(@side.walk, plan.main, plan, max_drift)
      + @side.slip_before(plan.side),
    after_side: @side.slip_after(next.main.walk, plan.side, plan, max_drift),
  }
}

proof fn a_turn_slips(
  turn: SteeredTurn,
  next: Steered,
  street: Street,
  plan: PlanMs,
  max_drift: MaxDrift,
) {
  require turn.walk.signal.phase == :serving(street, :walk), turn.leads_to(next, plan, max_drift)

  spec planned = plan.turn(street)
  spec slip =
    turn.slip_before(planned).abs() + turn.slip_after(next, planned, plan, max_drift).abs()
  claim turn.spare_green.signal.phase == :serving(street, :spare_green)
  claim next.signal.phase == :serving(street.other(), :walk)
  claim (slip - turn.upset(next, plan, max_drift) - 4 * 2) * million <= planned.total() * max_drift

  mul_nonnegative(planned.spare_green(), max_drift)
}

proof fn a_cycle_slips(
  cycle: Cycle,
  next: Cycle,
  plan: PlanMs,
  max_drift: MaxDrift,
  max_upset: Int,
) {
  require cycle.starts_with_main(), cycle.leads_to(next, plan, max_drift, max_upset)

  spec slips = cycle.slips(next, plan, max_drift)
  claim next.starts_with_main()
  claim slips.total() <= cycle_padding(plan, max_drift) + max_upset
  claim next.lateness(plan) == plan.after_cycle(cycle.lateness(plan), slips)

  a_turn_slips(cycle.main, cycle.side.walk, :main, plan, max_drift)
  a_turn_slips(cycle.side, next.main.walk, :side, plan, max_drift)

  // Follow the lateness from main's walk, through both spare greens, to main's next walk.
  spec length = plan.cycle()
  spec at_main = cycle.main.spare_green.start() - plan.spare_green_due(:main)
  spec at_side = cycle.side.spare_green.start() - plan.spare_green_due(:side)
  spec main_change = plan.correction(:main, at_main.floor_mod(length)) + slips.before_side
  spec side_change = plan.correction(:side, at_side.floor_mod(length)) + slips.after_side

  // Each stretch of the cycle adds just its correction and its slip.
  prove at_side == at_main + main_change
  prove next.main.walk.start() - plan.offset == at_side + side_change + length
  whole_cycles_drop_out(cycle.main.walk.start() - plan.offset, slips.before_main, length)
  whole_cycles_drop_out(at_main, main_change, length)
  whole_cycles_drop_out(at_side, 0, length)
  whole_cycles_drop_out(at_side, side_change, length)
}

proof fn whole_cycles_drop_out(time: Int, change: Int, cycle: Int) {
  require cycle > 0

  claim (time.floor_mod(cycle) + change).floor_mod(cycle) == (time + change).floor_mod(cycle)
  claim (time + change + cycle).floor_mod(cycle) == (time + change).floor_mod(cycle)
}
