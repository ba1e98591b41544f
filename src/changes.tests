// AM is due from 120 s to 360 s of each day, and base at all other times.
import ./samples { planned_file, scheduled_file }
import ./simulation { Accuracy, Event }
import ./validation

const am = 1

// Elm's record, if its estimate is `error` ahead and it says that it's unsure by 50 ms.
fn at_elm(at: Int, event: Event, error: Int? = 0) -> Record {
  Record {
    at,
    node: 1,
    event,
    corridor_time: at,
    reading: at - 500,
    is_coordinated: false,
    accuracy: error.map(ahead => Accuracy {
      offset: 500 + ahead,
      uncertainty: 50,
      error: ahead * 1_000_000,
    }),
  }
}

fn green(at: Int, error: Int? = 0) -> List<Record> {
  [at_elm(at, :enters(:serving(:main, :walk)), error)]
}

fn change(at: Int, plan: Int, error: Int? = 0) -> List<Record> {
  [at_elm(at, :begins(plan), error)] + green(at, error)
}

fn broken_by(records: [Record], file: Str = scheduled_file) -> List<Rule> {
  corridor = validation.parse(file)
  var changes = Changes {}, broken = List<Rule>()
  for record in records { changes.check(corridor, record, rule => broken.push(rule)) }
  broken
}

test "a plan is taken once the earliest time has reached its entry, neither sooner nor later" {
  midnight = each(0, day)
  expect broken_by(green(midnight + 120_049)) == []
  expect broken_by(change(midnight + 120_049, am)) == [:scheduled_plan]
  expect broken_by(change(midnight + 120_050, am)) == []
  expect broken_by(green(midnight + 120_050)) == [:scheduled_plan]
}

test "with no estimate or no schedule, only base may run" {
  expect broken_by(change(200_000, am, none)) == [:scheduled_plan]
  expect broken_by(change(200_000, am), planned_file) == [:scheduled_plan]
  expect broken_by(change(200_000, am) + change(280_000, base, none)) == []
}

test "a wrong estimate doesn't excuse a change that's a millisecond early" {
  expect broken_by(change(120_000, am, 900)) == []
  expect broken_by(change(119_999, am, 900)) == [:no_early_plan]
  expect broken_by(change(200_000, am) + change(359_999, base, 900)) == [:no_early_plan]
}

test "a signal may not go back to an earlier entry, though its plan may come round again" {
  morning = change(200_000, am) + change(400_000, base)
  expect broken_by(change(200_000, am) + change(280_000, base, -200_000)) == [:entry_order]
  expect broken_by(morning + change(460_000, am, -200_000)) == [:entry_order]
  expect broken_by(morning + change(day + 200_000, am)) == []
}

test "a plan may change only as a main green begins" {
  begins = at_elm(200_000, :begins(am))
  expect broken_by([begins, at_elm(200_000, :enters(:serving(:side, :walk)))]) == [:change_at_green]
  expect broken_by([begins] + green(200_001)) == [:change_at_green]
}
