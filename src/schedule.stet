// Which plan is due at each time of day. Times are in milliseconds, and corridor time 0 is
// midnight.
import ./plan { base }

must only panic explicitly

pub const day = 86_400_000

// Looking up an entry may step back to the day before, so a time has to be well clear of the least
// Int. The exact value doesn't matter, so long as no estimate less its uncertainty is ever lower.
pub const min_lookup_time = -4_000_000_000_000_000_000

pub type TimeOfDay = Int where 0 <= it < day

// `plan` is a plan's number.
pub data Entry { from: TimeOfDay, plan: Size }

// The entries are shared, since every controller is given them at every start.
pub data Schedule { entries: Frozen<List<Entry>> }
  where every i in 1..entries.size { entries[i - 1].from < entries[i].from }

// Whether a controller with this schedule may ever be on this plan.
pub fn Schedule.may_run(self, plan: Int) -> Bool {
  plan == base or @entries.any(entry => entry.plan == plan)
}

// One day's occurrence of an entry, whose time came at the corridor time `since`.
pub data Due { plan: Size, since: Int }

// Returns the entry that's due at this corridor time, or none if there are no entries.
pub fn Schedule.due_at(self, time: Int) -> Due? {
  require time >= min_lookup_time
  claim (result is none) == @entries.is_empty()

  // It's an entry whose time has come, and no entry's time has come since.
  claim if result is some(due) {
    due.since <= time
      and @entries.has(Entry { from: due.since.floor_mod(day), plan: due.plan })
      and every entry in @entries.value { time - (time - entry.from).floor_mod(day) <= due.since }
  }

  last = try @entries.last()
  midnight = time - time.floor_mod(day)
  begun = @entries.partition_point(entry => entry.from <= time - midnight)
  if begun == 0 {
    return Due { plan: last.plan, since: midnight - day + last.from }
  }

  Due { plan: @entries[begun - 1].plan, since: midnight + @entries[begun - 1].from }
}

pub proof fn entries_come_in_order(schedule: Schedule, earlier: Int, later: Int) {
  require min_lookup_time <= earlier <= later

  claim if schedule.due_at(earlier) is some(first) {
    schedule.due_at(later) is some(second) and first.since <= second.since
  }
}
