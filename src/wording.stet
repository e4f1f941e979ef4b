// How times and readings are worded for the owner.
import time
import ./condition { Condition }
import ./frame { Frame }
import ./sensor { Celsius }

// In UTC, to the second.
pub fn when(at: Moment) -> Text { time.Timestamp.of(at).format_fixed(0) }

pub fn reading(frame: Frame, cold_below: Celsius) -> Text {
  var text = "{Condition.of(frame.measure(), cold_below).word}"
  if frame.measure() is :temperature(degrees) { text += ", {degrees} °C" }
  if frame.has_low_battery() { text += ", battery low" }
  text
}

expect when(Moment.epoch() + 61.9s) == "1970-01-01T00:01:01Z"
