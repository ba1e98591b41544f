// Why corrections bring a signal into step. Up to a tipping point, a late signal cuts its greens,
// and beyond it the signal stretches them. Either takes it further from that point, so a slip that
// pushes it across can't hold it there. From then on, each cycle gains more than slips can lose.
part of plan

// What makes a signal later in one cycle, apart from corrections: padding, waking late and changes
// to its estimate. They're counted between the start of main's green and each spare green.
pub spec data Slips { before_main: Int, before_side: Int, after_side: Int }

pub spec fn Slips.total(self) -> Int { @before_main.abs() + @before_side.abs() + @after_side.abs() }

pub spec fn PlanMs.after_spare_green(self, street: Street, lateness: Int, slip: Int) -> Int {
  late = lateness.floor_mod(@cycle())
  (late + @correction(street, late) + slip).floor_mod(@cycle())
}

// How late main's next green begins, if this one begins `lateness` late.
pub spec fn PlanMs.after_cycle(self, lateness: Int, slips: Slips) -> Int {
  at_side = @after_spare_green(:main, lateness + slips.before_main, slips.before_side)
  @after_spare_green(:side, at_side, slips.after_side)
}

// Whether a signal that's this late is within `tolerance` of the plan, either way.
pub spec fn PlanMs.is_in_step(self, lateness: Int, tolerance: Int) -> Bool {
  lateness <= tolerance or lateness >= @cycle() - tolerance
}

// Whether this many cycles get a signal into step from anywhere.
pub spec fn PlanMs.are_enough(self, cycles: Int) -> Bool {
  (cycles - 1) * (@cut_per_cycle() + @stretch_per_cycle()) >= 2 * @cycle()
}

spec fn PlanMs.tipping_point(self) -> Int {
  @cycle() * @cut_per_cycle() / max(@cut_per_cycle() + @stretch_per_cycle(), 1)
}

// Whether a signal will be in step after this many more cycles, if none slips more than `max_slip`.
pub spec fn PlanMs.is_on_course(self, lateness: Int, max_slip: Int, cycles: Int) -> Bool {
  @is_in_step(lateness, max_slip)
    or @are_enough(cycles)
    or (lateness + max_slip <= @tipping_point() and 2 * lateness <= cycles * @cut_per_cycle())
    or (lateness - max_slip > @tipping_point()
      and 2 * (@cycle() - lateness) <= cycles * @stretch_per_cycle())
}

proof fn where_it_tips(plan: PlanMs, street: Street, lateness: Int) {
  require plan.cut_per_cycle() > 0, 0 <= lateness < plan.cycle()

  claim plan.cut_per_cycle() <= plan.tipping_point() < plan.cycle() - plan.stretch_per_cycle()
  claim plan.correction(street, lateness)
    == if lateness <= plan.tipping_point() {
      -min(lateness, plan.max_cut(street))
    } else {
      min(plan.cycle() - lateness, plan.max_stretch(street))
    }
}

spec fn wrapped(time: Int, cycle: Int) -> Int {
  if time < 0 { time + cycle } else if time >= cycle { time - cycle } else { time }
}

proof fn wraps_once(time: Int, cycle: Int) {
  require -cycle <= time < 2 * cycle

  claim time.floor_mod(cycle) == wrapped(time, cycle)
}

proof fn a_cycle_gains(plan: PlanMs, lateness: Int, slips: Slips, max_slip: Int) {
  spec cut = plan.cut_per_cycle()

  require 0 <= lateness < plan.cycle(), slips.total() <= max_slip, 2 * max_slip <= cut, cut > 0

  spec next = plan.after_cycle(lateness, slips)
  spec tip = plan.tipping_point()
  claim 0 <= next < plan.cycle()
  claim if not plan.is_in_step(next, max_slip) {
    not plan.is_in_step(lateness, max_slip)
      and (next + max_slip <= tip or next - max_slip > tip)
      and (if lateness + max_slip <= tip { next <= lateness - cut + max_slip })
      and (if lateness - max_slip > tip { next >= lateness + plan.stretch_per_cycle() - max_slip })
  }

  spec cycle = plan.cycle()
  wraps_once(lateness + slips.before_main, cycle)
  spec at_main = wrapped(lateness + slips.before_main, cycle)
  where_it_tips(plan, :main, at_main)
  wraps_once(at_main + plan.correction(:main, at_main) + slips.before_side, cycle)
  spec at_side = wrapped(at_main + plan.correction(:main, at_main) + slips.before_side, cycle)
  wraps_once(at_side, cycle)
  where_it_tips(plan, :side, at_side)
  wraps_once(at_side + plan.correction(:side, at_side) + slips.after_side, cycle)
}

// Each cycle leaves one fewer to go, and a signal that's in step stays so.
pub proof fn it_stays_on_course(
  plan: PlanMs,
  lateness: Int,
  slips: Slips,
  max_slip: Int,
  cycles: Int,
) {
  require 0 <= lateness < plan.cycle(), slips.total() <= max_slip
  require 2 * max_slip <= plan.cut_per_cycle(), plan.cut_per_cycle() > 0
  require plan.is_on_course(lateness, max_slip, cycles)

  claim plan.is_on_course(plan.after_cycle(lateness, slips), max_slip, cycles - 1)

  a_cycle_gains(plan, lateness, slips, max_slip)
  if plan.are_enough(cycles) { enough_to_go_either_way(plan, cycles - 1) }
}

proof fn enough_to_go_either_way(plan: PlanMs, cycles: Int) {
  require plan.cut_per_cycle() > 0, plan.are_enough(cycles + 1)

  claim 2 * plan.tipping_point() <= cycles * plan.cut_per_cycle()
  claim 2 * (plan.cycle() - plan.tipping_point() - 1) <= cycles * plan.stretch_per_cycle()

  spec reach = plan.cut_per_cycle() + plan.stretch_per_cycle()
  mul_monotonic(2 * plan.cycle(), cycles * reach, plan.cut_per_cycle())
}

pub proof fn it_arrives(plan: PlanMs, lateness: Int, max_slip: Int) {
  require 0 <= lateness < plan.cycle(), max_slip >= 0, plan.is_on_course(lateness, max_slip, 0)

  claim plan.is_in_step(lateness, max_slip)
}
