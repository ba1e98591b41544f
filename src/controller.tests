import ./samples { sample_plan, sample_settings, with_side }
import ./schedule { Entry }

fn follower() -> Controller {
  Controller.start(sample_settings(), :follower, boot: 2, now: 0)
}

// The reply of a reference that's 5 seconds ahead, to a request that took `outward` to reach it.
fn reply_to(sent: Time, outward: Time) -> Reply {
  Reply { request: Request { boot: 2, sent }, stamp: sent + 5_000 + outward }
}

fn joined_follower() -> Controller {
  var controller = follower()
  expect controller.receive(reply_to(0, 20), 40) == :used
  expect controller.is_coordinated
  controller
}

test "a follower asks the time at once, and then at each poll interval" {
  var controller = follower()
  expect controller.step(0) == Request { boot: 2, sent: 0 }
  expect controller.next_deadline() == 10_000
  expect controller.step(9_999) is none
  expect controller.step(10_000) == Request { boot: 2, sent: 10_000 }
  expect not controller.is_coordinated
}

test "the reference asks nobody, and joins on its first step" {
  var reference = Controller.start(sample_settings(), :reference, boot: 1, now: 700)
  expect not reference.is_coordinated
  expect reference.step(700) is none
  expect reference.is_coordinated and reference.signal.phase == :starting
  request = Request { boot: 2, sent: 3 }
  expect reference.answer(request, 900) == Reply { request, stamp: 900 }
}

test "a reply to a request from before the restart is ignored" {
  var controller = follower()
  stale = Reply { request: Request { boot: 1, sent: 30 }, stamp: 77_000 }
  expect controller.receive(stale, 40) == :from_another_boot
  expect controller.knowledge == :nothing and not controller.is_coordinated
}

test "a silent follower wakes to leave coordination just as it passes the limit" {
  var controller = joined_follower()
  while controller.is_coordinated { _ = controller.step(controller.next_deadline()) }

  expect controller.knowledge.estimate(controller.now - 1)?.uncertainty == 100
  expect controller.knowledge.estimate(controller.now)?.uncertainty == 101
}

test "a repeated reply doesn't bring a follower back" {
  var controller = joined_follower()
  expect controller.receive(reply_to(0, 20), 500_000) == :nothing_new
  expect not controller.is_coordinated
}

test "rejoining takes more than getting back under the limit" {
  var controller = joined_follower()
  _ = controller.step(900_000)
  expect controller.receive(reply_to(900_000, 90), 900_180) == :used
  expect controller.knowledge.estimate(900_180)?.uncertainty == 93
  expect not controller.is_coordinated

  expect controller.receive(reply_to(910_000, 70), 910_140) == :used
  expect controller.is_coordinated
}

test "a follower that catches a clock breaking the drift limit stays out" {
  var controller = joined_follower()
  expect controller.receive(reply_to(10_000, 300), 10_040) == :contradictory
  expect not controller.is_coordinated
  expect controller.receive(reply_to(20_000, 20), 20_040) == :nothing_new
  expect not controller.is_coordinated
}

// Plan 1 has 20 s more of main's green, and is due from this corridor time.
fn scheduled(role: Role, from: schedule.TimeOfDay) -> Controller {
  longer = PlanMs { ..sample_plan, main: plan.TurnMs { ..sample_plan.main, green: 50_000 } }
  entries = [Entry { from: 0, plan: base }, Entry { from, plan: 1 }]
  Controller.start(sample_settings([sample_plan, longer], entries), role, boot: 2, now: 0)
}

fn Controller.run_until(edit self, phase: signal.Phase) {
  while @signal.phase != phase { _ = @step(@next_deadline()) }
}

// Runs through the next such phase, and returns how long it lasted.
fn Controller.time_in(edit self, phase: signal.Phase) -> Int {
  @run_until(phase)
  began = @now
  @run_until(phase.next())
  @now - began
}

test "a controller takes a plan only if the earliest time it could be has reached the entry" {
  // The first green is at 17,003 ms, and the reference is unsure by a millisecond.
  (from, expected) = each((17_002, 1), (17_003, base))
  var reference = scheduled(:reference, from)
  expect reference.plan_number == base
  reference.run_until(:serving(:main, :walk))
  expect reference.now == 17_003 and reference.plan_number == expected
}

test "a plan that comes due in a cycle waits for the next main green" {
  var reference = scheduled(:reference, 18_000)
  reference.run_until(:serving(:main, :walk))
  _ = reference.step(20_000)
  reference.run_until(:serving(:side, :all_red))
  expect reference.plan_number == base
  reference.run_until(:serving(:main, :walk))
  expect reference.plan_number == 1
}

test "out of coordination it follows the schedule uncorrected, unless it has no estimate" {
  var controller = scheduled(:follower, 1_000)
  controller.run_until(:serving(:main, :flashing))
  expect controller.plan_number == base

  _ = controller.receive(reply_to(20_000, 500), 25_000)
  controller.run_until(:serving(:main, :walk))
  expect controller.plan_number == 1 and not controller.is_coordinated
  controller.run_until(:serving(:main, :spare_green))
  began = controller.now
  controller.run_until(:serving(:main, :yellow))
  expect controller.now - began == 33_000

  expect controller.receive(reply_to(controller.now, 60_000), controller.now) == :contradictory
  controller.run_until(:serving(:main, :walk))
  expect controller.plan_number == base
}

// Base is due for all of a test, and this plan is due from noon.
fn with_afternoon_plan(plan: PlanMs) -> Settings {
  entries = [Entry { from: 0, plan: base }, Entry { from: 43_200_000, plan: 1 }]
  sample_settings([sample_plan, plan], entries)
}

test "a controller holds all red for the longest crossings, though it starts on base" {
  told = with_afternoon_plan(with_side(20_000, 5_000, 15_000))
  var controller = Controller.start(told, each(Role.all), boot: 2, now: 0)
  controller.run_until(:serving(:main, :walk))
  expect controller.now == 20_003 and controller.plan_number == base
}

test "joining keeps a cycle's longer crossings, and corrections begin with the next cycle" {
  // With no longer crossing to give, there's nothing to wait for.
  (plan, spare, walk) =
    each((with_side(21_000, 7_000, 14_000), 13_000, 7_002), (sample_plan, 7_000, 5_002))
  var controller = Controller.start(with_afternoon_plan(plan), :follower, 2, now: 0)
  controller.run_until(:serving(:main, :flashing))
  expect controller.receive(reply_to(27_000, 20), 27_040) == :used and controller.is_coordinated
  expect controller.time_in(:serving(:main, :spare_green)) == spare
  expect controller.time_in(:serving(:side, :walk)) == walk
  expect controller.time_in(:serving(:main, :spare_green)) < 13_000
  expect controller.time_in(:serving(:side, :walk)) == 5_002
}
