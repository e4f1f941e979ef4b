// How times, readings and commands are worded for the owner.
import time
import ./condition { Condition }
import ./frame { Frame }
import ./house { House }
import ./sensor { Celsius, Measure, SensorId }

// An identifier that was given up may be picked by another sensor, so it only "was" in its room.
pub fn room(home: House, id: SensorId) -> Text {
  claim if home.rooms.get(id) is some(name) {
    result == name
  } else {
    result == "(no room)" or result.starts_with("(was ")
  }

  if home.rooms.get(id) is some(name) { return name }
  if home.former_room(id) is some(name) { "(was {name})" } else { "(no room)" }
}

// In UTC, to the second.
pub fn when(at: Moment) -> Text { time.Timestamp.of(at).format_fixed(0) }

// In the two largest units, rounded down.
pub fn span(length: Duration) -> Text {
  if length >= 24h { return "{length / 24h}d {length % 24h / 1h}h" }
  if length >= 1h { return "{length / 1h}h {length % 1h / 1m}m" }
  "{length / 1m}m {length % 1m / 1s}s"
}

pub fn silent_for(length: Duration) -> Text { "SILENT for {span(length)}" }

pub spec fn word_for(measure: Measure, cold_below: Celsius) -> Str {
  match measure {
    :temperature(degrees) if degrees > 0 and degrees >= cold_below => "warm"
    :temperature(degrees) => if degrees > 0 { "COLD" } else { "FREEZING" }
    :dry => "dry"
    :wet => "WET"
  }
}

pub fn reading(frame: Frame, cold_below: Celsius) -> Text {
  claim result.starts_with(word_for(frame.measure(), cold_below))

  var text = measurement(frame.measure(), cold_below)
  if frame.has_low_battery() { text += ", battery low" }
  text
}

pub fn measurement(measure: Measure, cold_below: Celsius) -> Text {
  var text = "{Condition.of(measure, cold_below).word}"
  if measure is :temperature(degrees) { text += ", {degrees} °C" }
  text
}

pub fn damaged_lines(count: Size) -> Text { count.with_noun("damaged line", "damaged lines") }

const needs_no_quotes = ascii_set_where(c => c.is_letter() or c.is_digit() or "._/-".has(c))

// What a command has to begin with, in a shell, to use this file of rooms.
pub fn program(rooms_file: Str?) -> Text {
  name = rooms_file else return "pulses"
  is_plain = name.bytes.all(byte => needs_no_quotes.has(byte))
  word: Text = if is_plain { name } else { "'{name.replace("'", `'\''`)}'" }

  // By itself, a name that begins with a dash would be taken for an option.
  if name.starts_with("-") { "pulses --rooms={word}" } else { "pulses --rooms {word}" }
}

test program {
  none            => "pulses"
  "rooms.json"    => "pulses --rooms rooms.json"
  "..//A_z-9/./b" => "pulses --rooms ..//A_z-9/./b"
  "a+b=c,d:e@f%"  => "pulses --rooms 'a+b=c,d:e@f%'"
  "hütte"         => "pulses --rooms 'hütte'"
  "'a'"           => `pulses --rooms ''\''a'\'''`
  "-x"            => "pulses --rooms=-x"
}

expect when(Moment.epoch() + 61.9s) == "1970-01-01T00:01:01Z"
expect [span(59.9s), span(1h), span(24h - 1s), span(49h)] == ["0m 59s", "1h 0m", "23h 59m", "2d 1h"]
