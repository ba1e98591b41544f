import ./samples { sample_plan }
import ./schedule { Entry }

fn settings() -> Settings {
  Settings {
    plans: Frozen.of([sample_plan]),
    schedule: Schedule { entries: Frozen.of([]) },
    restart_hold: 17_000,
    longest_crossings_plan: sample_plan,
    max_drift: 100,
    uncertainty_limit: 100,
    rejoin_uncertainty: 80,
    poll_interval: 10_000,
  }
}

fn follower() -> Controller { Controller.start(settings(), :follower, boot: 2, now: 0) }

// The reply of a reference that's 5 seconds ahead, to a request that took `outward` to reach it.
fn reply_to(sent: Time, outward: Time) -> Reply {
  Reply { request: Request { boot: 2, sent }, stamp: sent + 5_000 + outward }
}

fn joined_follower() -> Controller {
  var controller = follower()
  expect controller.receive(reply_to(0, 20), 40) == :used
  expect controller.is_coordinated
  controller
}

test "a follower asks the time at once, and then at each poll interval" {
  var controller = follower()
  expect controller.step(0) == Request { boot: 2, sent: 0 }
  expect controller.next_deadline() == 10_000
  expect controller.step(9_999) is none
  expect controller.step(10_000) == Request { boot: 2, sent: 10_000 }
  expect not controller.is_coordinated
}

test "the reference asks nobody, and joins on its first step" {
  var reference = Controller.start(settings(), :reference, boot: 1, now: 700)
  expect not reference.is_coordinated
  expect reference.step(700) is none
  expect reference.is_coordinated and reference.signal.phase == :starting
  request = Request { boot: 2, sent: 3 }
  expect reference.answer(request, 900) == Reply { request, stamp: 900 }
}

test "a reply to a request from before the restart is ignored" {
  var controller = follower()
  stale = Reply { request: Request { boot: 1, sent: 30 }, stamp: 77_000 }
  expect controller.receive(stale, 40) == :from_another_boot
  expect controller.knowledge == :nothing and not controller.is_coordinated
}

test "a silent follower wakes to leave coordination just as it passes the limit" {
  var controller = joined_follower()
  while controller.is_coordinated { _ = controller.step(controller.next_deadline()) }

  expect controller.knowledge.estimate(controller.now - 1)?.uncertainty == 100
  expect controller.knowledge.estimate(controller.now)?.uncertainty == 101
}

test "a repeated reply doesn't bring a follower back" {
  var controller = joined_follower()
  expect controller.receive(reply_to(0, 20), 500_000) == :nothing_new
  expect not controller.is_coordinated
}

test "rejoining takes more than getting back under the limit" {
  var controller = joined_follower()
  _ = controller.step(900_000)
  expect controller.receive(reply_to(900_000, 90), 900_180) == :used
  expect controller.knowledge.estimate(900_180)?.uncertainty == 93
  expect not controller.is_coordinated

  expect controller.receive(reply_to(910_000, 70), 910_140) == :used
  expect controller.is_coordinated
}

test "a follower that catches a clock breaking the drift limit stays out" {
  var controller = joined_follower()
  expect controller.receive(reply_to(10_000, 300), 10_040) == :contradictory
  expect not controller.is_coordinated
  expect controller.receive(reply_to(20_000, 20), 20_040) == :nothing_new
  expect not controller.is_coordinated
}

// Plan 1 has 20 s more of main's green, and is due from this corridor time.
fn scheduled(role: Role, from: schedule.TimeOfDay) -> Controller {
  longer = PlanMs { ..sample_plan, main: plan.TurnMs { ..sample_plan.main, green: 50_000 } }
  entries: List<Entry> = [Entry { from: 0, plan: base }, Entry { from, plan: 1 }]
  with_schedule = Settings {
    ..settings(),
    plans: Frozen.of([sample_plan, longer]),
    schedule: Schedule { entries: Frozen.of(entries) },
  }

  Controller.start(with_schedule, role, boot: 2, now: 0)
}

fn Controller.run_until(edit self, phase: signal.Phase) {
  while @signal.phase != phase { _ = @step(@next_deadline()) }
}

// Runs through the next such phase, and returns how long it lasted.
fn Controller.time_in(edit self, phase: signal.Phase) -> Int {
  @run_until(phase)
  began = @now
  @run_until(phase.next())
  @now - began
}

test "a controller takes a plan only if the earliest time it could be has reached the entry" {
  // The first green is at 17,003 ms, and the reference is unsure by a millisecond.
  (from, expected) = each((17_002, 1), (17_003, base))
  var reference = scheduled(:reference, from)
  expect reference.plan_number == base
  reference.run_until(:serving(:main, :walk))
  expect reference.now == 17_003 and reference.plan_number == expected
}

test "a plan that comes due in a cycle waits for the next main green" {
  var reference = scheduled(:reference, 18_000)
  reference.run_until(:serving(:main, :walk))
  _ = reference.step(20_000)
  reference.run_until(:serving(:side, :all_red))
  expect reference.plan_number == base
  reference.run_until(:serving(:main, :walk))
  expect reference.plan_number == 1
}

test "out of coordination it follows the schedule uncorrected, unless it has no estimate" {
  var controller = scheduled(:follower, 1_000)
  controller.run_until(:serving(:main, :flashing))
  expect controller.plan_number == base

  _ = controller.receive(reply_to(20_000, 500), 25_000)
  controller.run_until(:serving(:main, :walk))
  expect controller.plan_number == 1 and not controller.is_coordinated
  controller.run_until(:serving(:main, :spare_green))
  began = controller.now
  controller.run_until(:serving(:main, :yellow))
  expect controller.now - began == 33_000

  expect controller.receive(reply_to(controller.now, 60_000), controller.now) == :contradictory
  controller.run_until(:serving(:main, :walk))
  expect controller.plan_number == base
}

test "a start allows for the slowest crossing of base and the scheduled plans" {
  // Side's yellow and all-red add 5 s to its flashing, and base takes 17 s to clear.
  plans = [12_000, 15_000, 1_000, 14_000].map(flashing => PlanMs {
    ..sample_plan,
    side: plan.TurnMs { ..sample_plan.side, flashing },
  })

  (numbers, hold) = each(
    ([base, base], 17_000),
    ([2, 2], 17_000),
    ([2, 3], 19_000),
    ([1, 3], 20_000),
    ([3, 1], 20_000),
  )
  entries =
    List.filled_by(2, position => Entry { from: position * 60_000, plan: numbers[position] })
  expect hold_for(plans, Schedule { entries: Frozen.of(entries) }) == hold
}

test "a controller holds all red for as long as it's told, though it starts on base" {
  told = Settings { ..settings(), restart_hold: 20_000 }
  var controller = Controller.start(told, each(Role.all), boot: 2, now: 0)
  controller.run_until(:serving(:main, :walk))
  expect controller.now == 20_003 and controller.plan_number == base
}

fn with_side(green: Int, walk: Int, flashing: Int) -> PlanMs {
  PlanMs { ..sample_plan, side: plan.TurnMs { ..sample_plan.side, green, walk, flashing } }
}

test "the longest walk and flashing take up spare green, and then make the green longer" {
  // Base's side green is 20 s, with a walk of 5 s and a flashing of 12 s.
  plans = [
    sample_plan,
    with_side(40_000, 7_000, 1_000),
    with_side(40_000, 1_000, 14_000),
    with_side(3_600_000, 3_599_999, 1),
    with_side(3_600_000, 1, 3_599_999),
  ]

  (numbers, expected) = each(
    ([base, base], sample_plan),
    ([1, 1], with_side(20_000, 7_000, 12_000)),
    ([2, 1], with_side(21_000, 7_000, 14_000)),
    ([3, 4], with_side(7_199_998, 3_599_999, 3_599_999)),
  )
  entries =
    List.filled_by(2, position => Entry { from: position * 60_000, plan: numbers[position] })
  expect longest_crossings_plan_for(plans, Schedule { entries: Frozen.of(entries) }) == expected
}

test "joining keeps a cycle's longer crossings, and corrections begin with the next cycle" {
  // With no longer crossing to give, there's nothing to wait for.
  (longest_crossings_plan, spare, walk) =
    each((with_side(21_000, 7_000, 14_000), 13_000, 7_002), (sample_plan, 7_000, 5_002))
  var controller =
    Controller.start(Settings { ..settings(), longest_crossings_plan }, :follower, 2, now: 0)
  controller.run_until(:serving(:main, :flashing))
  expect controller.receive(reply_to(25_000, 20), 25_040) == :used and controller.is_coordinated
  expect controller.time_in(:serving(:main, :spare_green)) == spare
  expect controller.time_in(:serving(:side, :walk)) == walk
  expect controller.time_in(:serving(:main, :spare_green)) < 13_000
  expect controller.time_in(:serving(:side, :walk)) == 5_002
}
