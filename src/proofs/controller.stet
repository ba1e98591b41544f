// That a controller's uncertainty covers its error at all times, by induction over its life. What
// it knows is true when it starts, stays true as time passes and when a reply arrives, and is left
// alone by `step`. And whenever what it knows is true, its estimate covers its error.
part of controller

// Being discredited is ruled out too, so a controller never blames clocks that kept to the limit.
pub spec fn Controller.is_right_at(self, instant: Instant) -> Bool {
  match @knowledge {
    :exact => instant.local == instant.reference
    :nothing => true
    :bounded(bounds) => bounds.hold_at(instant)
    :discredited => false
  }
}

pub proof fn it_starts_right(settings: Settings, role: Role, boot: Int, now: Time, at: Instant) {
  require role is :follower or at.local == at.reference

  claim Controller.start(settings, role, boot, now).is_right_at(at)
}

pub proof fn it_stays_right(controller: Controller, earlier: Instant, later: Instant) {
  require controller.is_right_at(earlier), can_follow(earlier, later, controller.settings.max_drift)
  require not controller.is_reference() or later.local == later.reference

  claim controller.is_right_at(later)

  if controller.knowledge is :bounded(bounds) {
    estimate.bounds_hold_as_time_passes(bounds, earlier, later)
  }
}

// A reply to this boot's request has to be genuine. One from another boot may hold anything.
pub proof fn a_reply_keeps_it_right(
  controller: Controller,
  reply: Reply,
  now: Time,
  sent: Instant,
  stamped: Instant,
  received: Instant,
) {
  spec max_drift = controller.settings.max_drift

  require now >= controller.now, not controller.is_reference()
  require controller.is_right_at(received), reads(received.local, now)
  require if reply.request.boot == controller.boot {
    reads(sent.local, reply.request.sent)
      and can_follow(sent, stamped, max_drift)
      and reads(stamped.reference, reply.stamp)
      and can_follow(stamped, received, max_drift)
  }

  spec after = after_receiving(controller, reply, now)
  claim after.is_right_at(received)
  claim if reply.request.boot == controller.boot { after.knowledge.estimate(now) is not none }

  if reply.request.boot == controller.boot and reply.request.sent <= now {
    spec exchange = Exchange { sent: reply.request.sent, stamp: reply.stamp, received: now }
    estimate.an_exchange_bounds_the_offset(exchange, max_drift, sent, stamped, received)
    if controller.knowledge is :bounded(bounds) {
      // The narrowed bounds still hold, so they can't be contradictory.
      estimate.narrowed_bounds_hold(bounds, exchange, sent, stamped, received)
      estimate.the_estimate_covers_the_error(bounds.narrowed_by(exchange), now, received)
    }
  }
}

// The whole exchange, with the messages that the two controllers really make. `asker` is the
// follower as it was when it asked, which may have been in an earlier boot.
pub proof fn the_references_answer_keeps_it_right(
  asker: Controller,
  reference: Controller,
  controller: Controller,
  asked_at: Time,
  answered_at: Time,
  now: Time,
  sent: Instant,
  stamped: Instant,
  received: Instant,
) {
  require reference.is_reference(), not controller.is_reference()
  require asked_at >= asker.now, now >= controller.now
  require controller.is_right_at(received), reads(received.local, now)
  require if asker.boot == controller.boot {
    reads(sent.local, asked_at)
      and can_follow(sent, stamped, controller.settings.max_drift)
      and reads(stamped.reference, answered_at)
      and can_follow(stamped, received, controller.settings.max_drift)
  }

  claim if request_of(asker, asked_at) is some(request) {
    after_receiving(controller, reference.answer(request, answered_at), now).is_right_at(received)
  }

  if request_of(asker, asked_at) is some(request) {
    spec reply = reference.answer(request, answered_at)
    a_reply_keeps_it_right(controller, reply, now, sent, stamped, received)
  }
}

pub proof fn its_uncertainty_covers_its_error(controller: Controller, now: Time, at: Instant) {
  require controller.is_right_at(at), reads(at.local, now)

  claim if controller.knowledge.estimate(now) is some(known) { known.covers(now, at) }
}

// The lights are never timed from a corridor time that's wrong by more than the engineer's limit.
pub proof fn it_steers_within_the_limit(controller: Controller, at: Instant) {
  require controller.is_right_at(at), reads(at.local, controller.now)

  spec limit = controller.settings.uncertainty_limit * million
  claim if controller.steering_offset() is some(offset) {
    -limit <= (controller.now + offset) * million - at.reference <= limit
  }
}

// If a reply's stamp can't be squared with what a follower says of its own clock, the follower
// gives up coordinating. This assumes nothing about the clocks, since it's there for one that's
// faulty.
pub proof fn an_impossible_reply_takes_it_out(controller: Controller, reply: Reply, now: Time) {
  require now >= controller.now, not controller.is_reference()
  require reply.request.boot == controller.boot, reply.request.sent <= now

  spec after = after_receiving(controller, reply, now)
  spec drifted = 3 * controller.settings.max_drift * (now - reply.request.sent) / million
  claim if controller.knowledge.estimate(now) is some(known) {
    earliest = reply.request.sent + known.offset - known.uncertainty - drifted - 2
    latest = now + known.offset + known.uncertainty
    earliest <= reply.stamp <= latest
      or (after.knowledge is :discredited and not after.is_coordinated)
  }

  spec max_drift = controller.settings.max_drift
  mul_monotonic(clock.relative_drift(max_drift), 3 * max_drift, now - reply.request.sent)
}

// In real time too, a silent follower's uncertainty grows as fast as two clocks can move apart. The
// millisecond that's taken off is for rounding.
pub proof fn its_uncertainty_grows(
  knowledge: Knowledge,
  earlier: Instant,
  earlier_reading: Time,
  later: Instant,
  later_reading: Time,
  max_drift: MaxDrift,
) {
  require knowledge is :bounded(bounds) and bounds.max_drift == max_drift
  require can_follow(earlier, later, max_drift)
  require reads(earlier.local, earlier_reading), reads(later.local, later_reading)

  spec parted = 2 * max_drift * (later.real - earlier.real) / million / million
  claim knowledge.estimate(earlier_reading) is some(first)
    and knowledge.estimate(later_reading) is some(second)
    and second.uncertainty - first.uncertainty >= max(parted - 1, 0)

  spec drift = clock.relative_drift(max_drift)
  spec real = later.real - earlier.real
  spec counted = later.local - earlier.local
  mul_monotonic(real * (million - max_drift), counted * million, drift)
  prove 2 * max_drift * real <= drift * counted
}

// Whether hearing this reply at any time from now on would tell the controller nothing.
pub spec fn Controller.has_heard(self, reply: Reply) -> Bool {
  if reply.request.boot != @boot { return true }
  if reply.request.sent > @now { return false }
  match @knowledge {
    :nothing => false
    :bounded(bounds) => bounds.narrowed_by(Exchange {
      sent: reply.request.sent,
      stamp: reply.stamp,
      received: @now,
    }) == bounds
    :exact | :discredited => true
  }
}

// Once a controller has taken a reply in, no copy of it brings the uncertainty down, however much
// time has passed and whatever it has heard since.
pub proof fn an_old_reply_changes_nothing(
  controller: Controller,
  reply: Reply,
  other: Reply,
  now: Time,
) {
  require now >= controller.now, not controller.is_reference()

  spec after = after_receiving(controller, reply, now)
  claim if reply.request.sent <= now { after.has_heard(reply) }
  claim if controller.has_heard(reply) {
    after_stepping(controller, now).has_heard(reply)
      and after_receiving(controller, other, now).has_heard(reply)
      and after.knowledge == controller.knowledge
  }

  mul_monotonic(controller.now, now, million - clock.relative_drift(controller.settings.max_drift))
}

// A claim can't make a call that edits its argument, so it calls these.
fn request_of(controller: Controller, now: Time) -> Request? {
  require now >= controller.now

  var asker = copy controller
  asker.step(now)
}

fn after_stepping(take controller: Controller, now: Time) -> Controller {
  require now >= controller.now

  _ = controller.step(now)
  controller
}

fn after_receiving(take controller: Controller, reply: Reply, now: Time) -> Controller {
  require now >= controller.now, not controller.is_reference()

  _ = controller.receive(reply, now)
  controller
}
