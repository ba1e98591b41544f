import ./records { at_elm }
import ./running_plans { RunningPlans }
import ./samples { planned_file, sample_file }
import ./validation

test "each line has the mode, the clock's accuracy and what the last phase took" {
  error_ns = -10_250_000
  records = [
    at_elm(50_000, :starts),
    at_elm(50_000, :asks(0)),
    at_elm(60_040, :joins, :coordinated(23), error_ns),
    at_elm(67_002, :observed, :coordinated(23), error_ns),
    at_elm(67_003, :enters(:serving(:main, :walk)), :coordinated(23), error_ns),
    at_elm(74_005, :enters(:serving(:main, :flashing)), :coordinated(23), error_ns),
    at_elm(75_000, :crashes),
  ]

  corridor = validation.parse(sample_file)
  var plans = RunningPlans.new(corridor)
  var timeline = Timeline.new(corridor, only: [], shows_messages: true)
  var text = timeline.header()
  for record in records { text += timeline.line(record, plans.follow(record)) else "" }

  expect text.lines() == [
    "       time  where  mode         uncertainty  true error  event",
    "0:00:50.000  Elm    own cycle        unknown           -  STARTS, all red",
    "0:00:50.000  Elm    own cycle        unknown           -  asks the time (lost)",
    "0:01:00.040  Elm    coordinated        23 ms    -10.2 ms  JOINS coordination",
    "0:01:07.003  Elm    coordinated        23 ms    -10.2 ms  main green, walk, 2.997 s early (held all red 17.003 s)",
    "0:01:14.005  Elm    coordinated        23 ms    -10.2 ms  main green, flashing don't-walk (walk took 7.002 s of 7.000 s)",
    "0:01:15.000  Elm    down             unknown           -  CRASHES, flashing red",
  ]
}

test "lateness and planned lengths go by the running plan, which is base after a restart" {
  corridor = validation.parse(planned_file)
  var plans = RunningPlans.new(corridor)
  var timeline = Timeline.new(corridor, only: [], shows_messages: false)
  records = [
    at_elm(0, :starts),
    at_elm(17_000, :begins(1)),
    at_elm(17_000, :enters(:serving(:main, :walk))),
    at_elm(34_000, :enters(:serving(:main, :spare_green))),
    at_elm(63_000, :enters(:serving(:main, :yellow))),
    at_elm(64_000, :starts),
    at_elm(81_000, :enters(:serving(:main, :walk))),
  ]

  events =
    records.map(record => Text((timeline.line(record, plans.follow(record)) else "")[57..].trim()))
  expect events[1] == "BEGINS plan AM"
  expect events[2] == "main green, walk, 38.000 s early (held all red 17.000 s)"
  expect events[4] == "main yellow (spare green took 29.000 s of 29.000 s)"
  expect events[6] == "main green, walk, 11.000 s late (held all red 17.000 s)"
}
