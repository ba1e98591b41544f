// Hand-built records, for testing their readers on runs that no real controller need make.
import ./clock { million }
import ./simulation { Accuracy, Event, Record }

// A controller's mode, with the uncertainty that it states, in milliseconds.
pub type Mode = no_estimate | own_cycle(Int) | coordinated(Int)

// Elm's record of an event in the sample corridor. Corridor time is real time, Elm's clock is
// 500 ms behind it, and any estimate is `error_ns` ahead.
pub fn at_elm(at: Int, event: Event, mode: Mode = :no_estimate, error_ns: Int = 0) -> Record {
  accuracy: Accuracy? = match mode {
    :no_estimate => none
    :own_cycle(uncertainty) | :coordinated(uncertainty) => Accuracy {
      offset: 500 + error_ns / million,
      uncertainty,
      error: error_ns,
    }
  }

  is_coordinated = mode is :coordinated(_)
  Record { at, node: 1, event, corridor_time: at, reading: at - 500, is_coordinated, accuracy }
}
