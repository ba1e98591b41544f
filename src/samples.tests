// Values that several modules' tests share.
import ./plan { Plan, Timing }

// A 60-second cycle. Main's spare green is due from 27 s to 40 s of each minute, and side's from
// 62 s to 65 s.
pub const sample_plan = Plan {
  main: Timing { green: 30_000, walk: 7_000, flashing: 10_000, yellow: 4_000, all_red: 1_000 },
  side: Timing { green: 20_000, walk: 5_000, flashing: 12_000, yellow: 3_000, all_red: 2_000 },
  offset: 10_000,
  max_correction: 20,
}
