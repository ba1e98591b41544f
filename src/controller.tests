import ./samples { sample_plan }

const settings = Settings {
  plan: sample_plan,
  max_drift: 100,
  uncertainty_limit: 100,
  rejoin_uncertainty: 80,
  poll_interval: 10_000,
}

fn follower() -> Controller { Controller.start(settings, :follower, boot: 2, now: 0) }

// The reply of a reference that's 5 seconds ahead, to a request that took `outward` to reach it.
fn reply_to(sent: Time, outward: Time) -> Reply {
  Reply { request: Request { boot: 2, sent }, stamp: sent + 5_000 + outward }
}

fn joined_follower() -> Controller {
  var controller = follower()
  expect controller.receive(reply_to(0, 20), 40) == :used
  expect controller.is_coordinated
  controller
}

test "a follower asks the time at once, and then at each poll interval" {
  var controller = follower()
  expect controller.step(0) == Request { boot: 2, sent: 0 }
  expect controller.next_deadline() == 10_000
  expect controller.step(9_999) is none
  expect controller.step(10_000) == Request { boot: 2, sent: 10_000 }
  expect not controller.is_coordinated
}

test "the reference asks nobody, and joins on its first step" {
  var reference = Controller.start(settings, :reference, boot: 1, now: 700)
  expect not reference.is_coordinated
  expect reference.step(700) is none
  expect reference.is_coordinated and reference.signal.phase == :starting
  request = Request { boot: 2, sent: 3 }
  expect reference.answer(request, 900) == Reply { request, stamp: 900 }
}

test "a reply to a request from before the restart is ignored" {
  var controller = follower()
  stale = Reply { request: Request { boot: 1, sent: 30 }, stamp: 77_000 }
  expect controller.receive(stale, 40) == :from_another_boot
  expect controller.knowledge == :nothing and not controller.is_coordinated
}

test "a silent follower wakes to leave coordination just as it passes the limit" {
  var controller = joined_follower()
  while controller.is_coordinated { _ = controller.step(controller.next_deadline()) }

  expect controller.knowledge.estimate(controller.now - 1)?.uncertainty == 100
  expect controller.knowledge.estimate(controller.now)?.uncertainty == 101
}

test "a repeated reply doesn't bring a follower back" {
  var controller = joined_follower()
  expect controller.receive(reply_to(0, 20), 500_000) == :nothing_new
  expect not controller.is_coordinated
}

test "rejoining takes more than getting back under the limit" {
  var controller = joined_follower()
  _ = controller.step(900_000)
  expect controller.receive(reply_to(900_000, 90), 900_180) == :used
  expect controller.knowledge.estimate(900_180)?.uncertainty == 93
  expect not controller.is_coordinated

  expect controller.receive(reply_to(910_000, 70), 910_140) == :used
  expect controller.is_coordinated
}

test "a follower that catches a clock breaking the drift limit stays out" {
  var controller = joined_follower()
  expect controller.receive(reply_to(10_000, 300), 10_040) == :contradictory
  expect not controller.is_coordinated
  expect controller.receive(reply_to(20_000, 20), 20_040) == :nothing_new
  expect not controller.is_coordinated
}
