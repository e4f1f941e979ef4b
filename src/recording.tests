import ./transmitter { Message, thermometer }

fn read(text: Str) -> Recording {
  var reader = Reader.new(Moment.epoch())
  for line in text.lines() { reader.add_line(line) }
  reader.finish()
}

test "a recording lasts as long as its lengths add up to" {
  recording = read("# hall receiver\n0 1000000\n\n  500\t 1500 \n")
  expect recording.end - recording.start == 1002ms
  expect recording.damage is none
}

test "a damaged line is counted, timed and skipped" {
  damaged = each("x", "5", "-5 5", "5 5 5", "5.0 5", "5 1000000000000001", "5 99999999999999999999")
  recording = read("1 2\n{damaged}\n3 4\n?\n")
  (from, until) = (recording.start + 3us, recording.start + 10us)
  expect recording.damage == Damage { first_line: 2, line_count: 2, from, until }
  expect recording.end - recording.start == 10us
}

expect read(each("", "1 2\n50", "1 2\n500 ")).damage is none

// A lone number is only found to be damage at the next line, but it's timed by those before it.
expect read("1 2\n5\n3 4\n").damage?.until == Moment.epoch() + 3us

test "any bytes can be read" (lines: List<List<u8>>) {
  var reader = Reader.new(Moment.epoch())
  for line in lines { reader.add_line(line) }
  expect reader.finish().readings.size <= lines.size / 49
}

test "a line gives the two lengths that are written on it" (pulse: Pulse) {
  gap = each(" ", "\t", "   ")
  expect parse_pulse("{pulse.on}{gap}{pulse.off}") == pulse
}

data Gap { seconds: u16, is_followed_by_damage: Bool }

test "a reading is timed by the sound lines before its first copy, and by none after" (
  gaps: List<Gap>,
) {
  var text = "", elapsed = 0s, expected = List<Moment>()
  for gap in gaps {
    text += "0 {gap.seconds}000000\n"
    elapsed += gap.seconds * 1s
    if gap.is_followed_by_damage { text += "5 5000000 5\n" }
    for index, pulse in Message { id: thermometer(1), value: 100 }.burst(2) {
      if index == 8 { expected.push(Moment.epoch() + elapsed) }
      text += "{pulse.on} {pulse.off}\n"
      elapsed += (pulse.on + pulse.off) * 1us
    }
  }

  recording = read(text + "0 3600000000\n")
  expect recording.readings.map(reading => reading.at) == expected
  expect recording.end == Moment.epoch() + elapsed + 1h
}
