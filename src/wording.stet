// How times and readings are worded for the owner.
import time
import ./frame { Frame }

// In UTC, to the second.
pub fn when(at: Moment) -> Text { time.Timestamp.of(at).format_fixed(0) }

pub fn reading(frame: Frame) -> Text {
  measure = match frame.measure() {
    :temperature(degrees) => "{degrees} °C"
    :wet => "WET"
    :dry => "dry"
  }

  if frame.has_low_battery() { "{measure}, battery low" } else { measure }
}

expect when(Moment.epoch() + 61.9s) == "1970-01-01T00:01:01Z"
