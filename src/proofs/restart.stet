// That a restart, which goes back to `base`, doesn't cut short a crossing under any other plan.
part of controller

// Whichever plan a controller was on when it crashed, it gives no green after a restart until
// someone who had just stepped off the curb has had that plan's time to cross. `restarted` may be
// from any later boot.
pub proof fn a_restart_lets_people_cross(
  crashed: Controller,
  restarted: Controller,
  now: Time,
  start: Instant,
  end: Instant,
) {
  spec settings = crashed.settings

  require restarted.settings == settings, restarted.signal.phase is :starting, now >= restarted.now
  require can_follow(start, end, settings.max_drift)
  require reads(start.local, restarted.signal.since), reads(end.local, now)

  claim if after_stepping(restarted, now).signal.phase is not :starting {
    end.real - start.real >= time_owed(crashed.plan(), :starting) * million
  }
}
