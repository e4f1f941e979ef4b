import ./transmitter { recording_of, said, thermometer }

// With so few, a number is often one that a room has given up.
type Number = u16 where it < 4
type Minute = Int where 0 <= it < 90

const test_standards = Standards { now: Moment.epoch() + 90m, silent_after: 30m, cold_below: 5.0 }

test "the last word on a room's sensor is SILENT just if it's silent, whoever else is heard" (
  confirmed: List<(Number, Number)>,
  readings: List<(Number, Minute)>,
) {
  var home = House.new()
  home.assign(thermometer(0), "Loft")
  home.assign(thermometer(1), "Hall")
  for (number, former) in confirmed {
    home.confirm(thermometer(number), thermometer(former)) catch _ {}
  }

  sent = readings.map(((number, minute)) => said(minute * 1m, thermometer(number), 100))

  var lines = List<Text>()
  each_line(recording_of(sent, 90m), home, test_standards, line => lines.push(line))
  for id, room in home.rooms {
    last_word = lines.last_where(line => line.contains("  {id}  {room}  ")) else ""
    is_silent = not readings.any(((number, minute)) => number == id.number and minute >= 60)
    expect last_word.contains(if is_silent { "  still SILENT for " } else { "  warm, 10.0 °C" })
  }
}
