// The rules that each controller follows. They use no ports: whoever drives a controller passes in
// its clock's reading, carries its messages and calls `step` again by `next_deadline`.
import ./clock { Instant, MaxDrift, Offset, Time, can_follow, million, reads }
import ./estimate { Bounds, Estimate, Exchange }
import ./plan { PlanMs, base }
import ./schedule { Due, min_lookup_time }
import ./settings { Settings }
import ./signal { Signal, time_owed }

part proofs/controller, proofs/no_estimate, proofs/plan_order, proofs/restart

must only panic explicitly

pub type Role = reference | follower

// A reply carries its request back, so a follower keeps no list of what it has asked. The clock
// starts afresh at each boot, so `sent` means nothing without the boot's number.
pub data Request { boot: Int, sent: Time }
pub data Reply { request: Request, stamp: Time }

// What a controller made of a reply.
pub type Receipt = used | nothing_new | from_another_boot | contradictory

// What a controller knows of corridor time.
pub type Knowledge =
  | exact    // It's the reference.
  | nothing  // No exchange has succeeded since it started.
  | bounded(Bounds)
  | discredited  // A clock broke the drift limit, so no bound that rests on it can be trusted.

pub fn Knowledge.estimate(self, now: Time) -> Estimate? {
  match self {
    // Even the reference's reading is up to a millisecond behind its clock.
    :exact => Estimate { offset: 0, uncertainty: 1 }
    :bounded(bounds) => bounds.estimate(now)
    :nothing | :discredited => none
  }
}

fn Knowledge.after(self, exchange: Exchange, max_drift: MaxDrift) -> Knowledge {
  bounds = match self {
    :exact | :discredited => return self
    :nothing => Bounds.from_exchange(exchange, max_drift)
    :bounded(known) => known.narrowed_by(exchange)
  }

  if bounds.are_contradictory(exchange.received) { :discredited } else { :bounded(bounds) }
}

fn may_coordinate(settings: Settings, estimate: Estimate?, was_coordinated: Bool) -> Bool {
  bar = if was_coordinated { settings.uncertainty_limit } else { settings.rejoin_uncertainty }
  estimate is some(known) and known.uncertainty <= bar
}

// Goes by the earliest that corridor time could be, so that no plan is taken before its time.
fn plan_to_take(settings: Settings, knowledge: Knowledge, now: Time) -> Size {
  known = knowledge.estimate(now) else return base
  settings.schedule.due_at(now + known.offset - known.uncertainty)?.plan else base
}

// Whether a controller is in the mode that the rules call for, given the mode that it was in
// before.
pub spec fn Controller.has_right_mode(self, was_coordinated: Bool) -> Bool {
  known = @knowledge.estimate(@now) else return not @is_coordinated
  if known.uncertainty > @settings.uncertainty_limit { return not @is_coordinated }
  if known.uncertainty <= @settings.rejoin_uncertainty { return @is_coordinated }
  @is_coordinated == was_coordinated
}

pub type Controller {
  pub readonly settings: Settings,
  pub readonly boot: Int,
  pub readonly now: Time,  // The latest reading of its clock.
  pub readonly knowledge: Knowledge,
  pub readonly is_coordinated: Bool,
  pub readonly signal: Signal,
  pub readonly plan_number: Size,
  // In this cycle. It's false if they're just base's own.
  pub readonly has_longest_crossings: Bool,
  pub readonly next_poll: Int,
}
  claim @plan_number < @settings.plans.size and @settings.schedule.may_run(@plan_number)
  claim if @has_longest_crossings { @plan_number == base }
  claim @signal.restart_hold == @settings.restart_hold()
  claim if @knowledge is :nothing or @settings.schedule.entries.is_empty() { @plan_number == base }
  claim if @knowledge is :bounded(bounds) {
    bounds.max_drift == @settings.max_drift and not bounds.are_contradictory(@now)
  }

  // No controller is in coordination while it's too unsure of the time.
  claim if @is_coordinated {
    @knowledge.estimate(@now) is some(known) and known.uncertainty <= @settings.uncertainty_limit
  }

  // Nor while it has had no exchange, or has caught a clock breaking the drift limit.
  claim if @is_coordinated { @knowledge is :exact | :bounded(_) }

  // And no follower stays out once it's sure enough to join.
  claim if not @is_coordinated and @knowledge is :bounded(bounds) {
    bounds.estimate(@now).uncertainty > @settings.rejoin_uncertainty
  }

// Powers a controller up. `boot` has to differ from that of each earlier start, so it's the one
// thing that a follower keeps through a crash.
pub fn Controller.start(settings: Settings, role: Role, boot: Int, now: Time) -> Controller {
  claim not result.is_coordinated and result.signal == Signal.new(now, settings.restart_hold())
  claim result.knowledge == if role is :reference { Knowledge.exact } else { Knowledge.nothing }
  claim result.settings == settings and result.boot == boot and result.plan_number == base
  claim result.now == now and result.next_poll == now and not result.has_longest_crossings

  Controller {
    settings,
    boot,
    now,
    knowledge: if role is :reference { :exact } else { :nothing },
    is_coordinated: false,
    signal: Signal.new(now, settings.restart_hold()),
    plan_number: base,
    has_longest_crossings: false,
    next_poll: now,
  }
}

// The timings that it's running.
pub fn Controller.plan(self) -> read PlanMs {
  if @has_longest_crossings {
    @settings.longest_crossings_plan
  } else {
    @settings.plans[@plan_number]
  }
}

pub fn Controller.is_reference(self) -> Bool { @knowledge is :exact }

// The offset that the signal steers by, or none while it runs its own cycle. A cycle with the
// longest crossings may outlast base's, so it has no place in corridor time, and isn't corrected.
pub fn Controller.steering_offset(self) -> Offset? {
  claim (result is not none) == (@is_coordinated and not @has_longest_crossings)
  claim if result is not none { result == @knowledge.estimate(@now)?.offset }

  if @is_coordinated and not @has_longest_crossings {
    @knowledge.estimate(@now)?.offset
  } else {
    none
  }
}

// Does whatever is due, and returns a request if one should go to the reference.
pub fn Controller.step(edit self, now: Time) -> Request? {
  require now >= @now
  spec before = old self
  claim @now == now and @knowledge == before.knowledge
  claim @settings == before.settings and @boot == before.boot
  claim @has_right_mode(before.is_coordinated)

  // The reference has nothing to wait for, if any uncertainty at all is allowed.
  claim if @knowledge is :exact and @settings.rejoin_uncertainty > 0 { @is_coordinated }

  // Waiting never brings a follower back. Only a reply can.
  claim if @is_coordinated { before.is_coordinated or @knowledge is :exact }

  // A follower goes on asking at each poll interval, whatever it knows.
  claim if @knowledge is not :exact and now >= before.next_poll {
    result == Request { boot: @boot, sent: now } and @next_poll == now + @settings.poll_interval
  } else {
    result is none and @next_poll == before.next_poll
  }

  // The lights change exactly when the phase has run its length, and never before it has been paid.
  claim if now - before.signal.since
      >= before.signal.length(before.plan(), @settings.max_drift, @steering_offset()) {
    @signal.phase == before.signal.phase.next()
      and @signal.since == now
      and before.signal.has_paid(before.plan(), @settings.max_drift, now)
  } else {
    @signal == before.signal
  }

  // The plan changes only as main's green begins. With no estimate, no entry is due.
  claim @plan_number
    == if @begins_cycle(before) { @entry_due()?.plan else base } else { before.plan_number }

  // So do the crossings. A cycle that begins with an estimate has its own plan's.
  claim if not @begins_cycle(before) {
    @has_longest_crossings == before.has_longest_crossings
  } else if @knowledge.estimate(now) is none {
    @plan() == @settings.longest_crossings_plan
  } else {
    not @has_longest_crossings
  }

  @is_coordinated = may_coordinate(@settings, @knowledge.estimate(now), @is_coordinated)
  @now = now
  (plan, offset, last_phase) = (@plan(), @steering_offset(), @signal.phase)
  @signal.advance(plan, @settings.max_drift, offset, now)
  if @signal.phase is :serving(:main, :walk) and last_phase is not :serving(:main, :walk) {
    @plan_number = plan_to_take(@settings, @knowledge, now)
    @has_longest_crossings =
      @knowledge.estimate(now) is none and @settings.longest_crossings_plan != @settings.plans[base]
  }

  if @is_reference() or now < @next_poll { return none }
  @next_poll = now + @settings.poll_interval
  Request { boot: @boot, sent: now }
}

// Returns the reading at which `step` next has something to do. Calling it sooner does no harm.
pub fn Controller.next_deadline(self) -> Int {
  claim result >= @now
  claim result == @now
    or result <= @signal.since + @signal.length(@plan(), @settings.max_drift, @steering_offset())
  claim @knowledge is :exact or result <= max(@next_poll, @now)

  // It asks to be woken at once only if the lights or a poll are due, so time can move on.
  claim result > @now
    or @now - @signal.since >= @signal.length(@plan(), @settings.max_drift, @steering_offset())
    or (@knowledge is not :exact and @now >= @next_poll)

  // A controller that sleeps until then is never coordinated with too much uncertainty.
  claim every now: Time {
    if @is_coordinated and @now <= now < result {
      @knowledge.estimate(now) is some(known) and known.uncertainty <= @settings.uncertainty_limit
    }
  }

  var deadline = @signal.since + @signal.length(@plan(), @settings.max_drift, @steering_offset())
  if not @is_reference() { deadline = min(deadline, @next_poll) }
  if @is_coordinated and @knowledge is :bounded(bounds) {
    if bounds.first_time_over(@settings.uncertainty_limit) is some(expiry) {
      deadline = min(deadline, expiry)
    }
  }

  // Something may be overdue, such as a spare green that a reply has just cut.
  max(deadline, @now)
}

// The reference stamps every request that reaches it, and remembers none of them.
pub fn Controller.answer(self, request: Request, now: Time) -> Reply {
  require @is_reference()

  // Every follower's bounds rest on both of these.
  claim result.request == request and result.stamp == now

  Reply { request, stamp: now }
}

// Takes in a reply. It may be late, out of order or a repeat, since it's still true that the
// reference stamped it between the request's leaving and now.
pub fn Controller.receive(edit self, reply: Reply, now: Time) -> Receipt {
  require now >= @now, not @is_reference()
  spec before = old self
  claim @now == now and @signal == before.signal and @next_poll == before.next_poll
  claim @settings == before.settings and @boot == before.boot and @plan_number == before.plan_number
  claim @has_longest_crossings == before.has_longest_crossings
  claim if reply.request.boot != @boot or reply.request.sent > now {
    @knowledge == before.knowledge
  }

  claim @has_right_mode(before.is_coordinated)

  // A reply that tells it nothing doesn't bring it back. Nor does any, once it's discredited.
  claim if @knowledge == before.knowledge and @is_coordinated { before.is_coordinated }
  claim if before.knowledge is :discredited { @knowledge is :discredited }

  // No reply makes a follower take its own clock for corridor time.
  claim not @is_reference()

  // A reply narrows the bounds, which is why a repeat of it adds nothing, unless it leaves no room
  // between them.
  claim if reply.request.boot == @boot and reply.request.sent <= now {
    heard = Exchange { sent: reply.request.sent, stamp: reply.stamp, received: now }
    if before.knowledge is :bounded(earlier) {
      narrowed = earlier.narrowed_by(heard)
      if narrowed.are_contradictory(now) {
        @knowledge is :discredited
      } else {
        @knowledge == :bounded(narrowed)
      }
    } else {
      before.knowledge is :discredited
        or @knowledge == :bounded(Bounds.from_exchange(heard, @settings.max_drift))
    }
  }

  // A request from the future can't be from this boot, whatever number it has.
  is_ours = reply.request.boot == @boot and reply.request.sent <= now
  known = @knowledge
  if is_ours {
    exchange = Exchange { sent: reply.request.sent, stamp: reply.stamp, received: now }
    @knowledge = known.after(exchange, @settings.max_drift)
  }

  @is_coordinated = may_coordinate(@settings, @knowledge.estimate(now), @is_coordinated)
  @now = now

  if not is_ours { return :from_another_boot }
  if @knowledge == known { return :nothing_new }
  if @knowledge is :discredited { :contradictory } else { :used }
}
