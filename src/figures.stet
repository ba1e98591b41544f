// How times, errors and shares are written, in the trace and in the tables.
import ./clock { million }
import ./scenario { Seconds }

// Writes real time as hours, minutes and seconds, such as 1:02:03.450.
pub fn time_text(at: Int) -> Text {
  minutes = at / 60_000
  "{minutes / 60}:{(minutes % 60).zero_pad(2)}:{(at / 1_000 % 60).zero_pad(2)}.{(at % 1_000).zero_pad(3)}"
}

pub fn seconds_text(milliseconds: Int) -> Text { "{Seconds.units(milliseconds)} s" }

// Writes nanoseconds as milliseconds, dropping what's below a tenth.
pub fn error_text(nanoseconds: Int) -> Text {
  tenths = nanoseconds.abs() / (million / 10)
  "{if nanoseconds < 0 and tenths > 0 { "-" } else { "" }}{tenths / 10}.{tenths % 10} ms"
}

pub fn percent_text(part: Int, whole: Int) -> Text {
  if whole == 0 { return "-" }
  tenths = part * 1_000 / whole
  "{tenths / 10}.{tenths % 10}%"
}

expect time_text(3_723_450) == "1:02:03.450"

expect [-12_340_000, -40_000, 0, 999_999].map(n => error_text(n))
  == ["-12.3 ms", "0.0 ms", "0.0 ms", "0.9 ms"]
