// AM is due from 120 s to 360 s of each day, and base at all other times.
import ./records { at_elm }
import ./running_plans { RunningPlans }
import ./samples { planned_file, scheduled_file }
import ./validation

const am = 1

// A main green, with an estimate that's `error` ms ahead and said to be unsure by 50 ms.
fn green(at: Int, error: Int? = 0) -> List<Record> {
  ahead = error else return [at_elm(at, :enters(:serving(:main, :walk)))]
  [at_elm(at, :enters(:serving(:main, :walk)), :own_cycle(50), error_ns: ahead * 1_000_000)]
}

// The same, just after a change to this plan.
fn change(at: Int, plan: Int, error: Int? = 0) -> List<Record> {
  first_green = green(at, error)
  [Record { ..first_green[0], event: :begins(plan) }] + first_green
}

fn broken_by(records: [Record], file: Str = scheduled_file) -> List<Rule> {
  corridor = validation.parse(file)
  var changes = Changes {}, plans = RunningPlans.new(corridor), broken = List<Rule>()
  for record in records {
    changes.check(corridor, plans.follow(record).number, record, rule => broken.push(rule))
  }

  broken
}

test "a plan is taken once the earliest time has reached its entry, neither sooner nor later" {
  midnight = each(0, day)
  expect broken_by(green(midnight + 120_049)) == []
  expect broken_by(change(midnight + 120_049, am)) == [:scheduled_plan]
  expect broken_by(change(midnight + 120_050, am)) == []
  expect broken_by(green(midnight + 120_050)) == [:scheduled_plan]
}

test "with no estimate or no schedule, only base may run" {
  expect broken_by(change(200_000, am, none)) == [:scheduled_plan]
  expect broken_by(change(200_000, am), planned_file) == [:scheduled_plan]
  expect broken_by(change(200_000, am) + change(280_000, base, none)) == []
}

test "a wrong estimate doesn't excuse a change that's a millisecond early" {
  expect broken_by(change(120_000, am, 900)) == []
  expect broken_by(change(119_999, am, 900)) == [:no_early_plan]
  expect broken_by(change(200_000, am) + change(359_999, base, 900)) == [:no_early_plan]
}

test "a signal may not go back to an earlier entry, though its plan may come round again" {
  morning = change(200_000, am) + change(400_000, base)
  expect broken_by(change(200_000, am) + change(280_000, base, -200_000)) == [:entry_order]
  expect broken_by(morning + change(460_000, am, -200_000)) == [:entry_order]
  expect broken_by(morning + change(day + 200_000, am)) == []
}

test "a plan may change only as a main green begins" {
  begins = at_elm(200_000, :begins(am), :own_cycle(50))
  side_green = at_elm(200_000, :enters(:serving(:side, :walk)), :own_cycle(50))
  expect broken_by([begins, side_green]) == [:change_at_green]
  expect broken_by([begins] + green(200_001)) == [:change_at_green]
}
