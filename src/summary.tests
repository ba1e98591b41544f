import ./records { at_elm }
import ./running_plans { RunningPlans }
import ./samples { sample_file, scheduled_file }
import ./simulation { Event }
import ./validation

fn summary_of(records: [Record], file: Str) -> Summary {
  corridor = validation.parse(file)
  var summary = Summary.new(corridor), plans = RunningPlans.new(corridor)
  for record in records { summary.add(record, plans.follow(record)) }
  summary
}

test "the worst figures are from the time in coordination, which counts to the end of the run" {
  green: Event = :enters(:serving(:main, :walk))
  records = [
    at_elm(60_000, :joins, :coordinated(30), error_ns: 4_000_000),
    at_elm(69_000, green, :coordinated(100), error_ns: -25_500_000),
    at_elm(120_000, :leaves, :own_cycle(101), error_ns: 60_000_000),
    at_elm(131_001, green, :own_cycle(150), error_ns: 90_000_000),
    at_elm(200_000, :crashes, :own_cycle(150)),
    at_elm(450_000, :joins, :coordinated(20)),
  ]

  expect summary_of(records, sample_file).table_text().lines() == [
    "where  crashes  left  coordinated  worst uncertainty  worst error  greens on time",
    "Oak          0     0         0.0%                  -            -          0 of 0",
    "Elm          1     1        35.0%             100 ms      25.5 ms          1 of 2",
  ]
}

test "a green is on time only in the plan that it's running, and only if that's due" {
  green: Event = :enters(:serving(:main, :walk))
  events: List<(Int, Event)> = [
    (70_000, green),
    (130_000, green),  // It's at its place in base, but AM is due.
    (190_000, :begins(1)),
    (190_000, green),
    (296_000, green),
    (375_000, green),  // It's at its place in AM, but base is due.
    (380_000, :starts),
    (430_000, green),
  ]
  records = events.map(((at, event)) => at_elm(at, event, :own_cycle(0)))
  var summary = summary_of(records, scheduled_file)
  summary.finish(600_000)
  expect summary.table_text().lines()[2].ends_with(" 3 of 6")
}

test "the verdict names a clock that's beyond the limit, whether or not a rule was seen broken" {
  var corridor = validation.parse(sample_file)
  corridor.intersections[1].drift_ppm = -100
  expect verdict(corridor, []) == "Every rule held.\n"

  corridor.intersections[1].drift_ppm = -101
  cause = "Elm's clock drifts by -101 ppm, and the rules count on at most 100."
  expect verdict(corridor, []).lines()
    == ["No broken rule was seen, but a small lapse may have been missed.", cause]

  lapse = Violation { node: 1, rule: :restart_hold, first_at: 16_969, count: 2 }
  expect verdict(corridor, [lapse]).lines() == [
    "BROKEN at Elm: it gave a green too soon after starting, first seen at 0:00:16.969 (2 times in all)",
    cause,
  ]
}
