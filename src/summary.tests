import ./samples { sample_file }
import ./simulation { Accuracy, Event }

fn at_elm(at: Int, event: Event, is_coordinated: Bool, uncertainty: Int, error: Int) -> Record {
  accuracy = Accuracy { offset: 0, uncertainty, error }
  Record { at, node: 1, event, corridor_time: at, reading: at, is_coordinated, accuracy }
}

test "the worst figures are from the time in coordination, which counts to the end of the run" {
  green: Event = :enters(:serving(:main, :walk))
  var summary = Summary.new(scenario.parse(sample_file))
  summary.add(at_elm(60_000, :joins, true, 30, 4_000_000))
  summary.add(at_elm(69_000, green, true, 100, -25_500_000))
  summary.add(at_elm(120_000, :leaves, false, 101, 60_000_000))
  summary.add(at_elm(131_001, green, false, 150, 90_000_000))
  summary.add(at_elm(200_000, :crashes, false, 150, 0))
  summary.add(at_elm(450_000, :joins, true, 20, 0))

  expect summary.table_text().lines() == [
    "where  crashes  left  coordinated  worst uncertainty  worst error  greens on time",
    "Oak          0     0         0.0%                  -            -          0 of 0",
    "Elm          1     1        35.0%             100 ms      25.5 ms          1 of 2",
  ]
}
