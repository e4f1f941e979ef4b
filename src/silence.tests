import ./transmitter { recording_of, said, thermometer }

const test_standards = Standards { now: Moment.epoch() + 200m, silent_after: 30m, cold_below: 5.0 }

type Minute = Int where 0 <= it < 200

// Takes each reading as a sensor's number and a minute, and words each silence.
fn silences(readings: [(u16, Minute)], home: House) -> List<Text> {
  sent = readings.map(((number, minute)) => said(minute * 1m, thermometer(number), 100))

  find_all(recording_of(sent, 200m), home, test_standards).map(period => {
    until = if period.until is some(ended) { "{(ended - Moment.epoch()) / 1m}" } else { "" }
    "{period.id.number}: {(period.from - Moment.epoch()) / 1m}-{until}"
  })
}

// The loft's sensor has had these numbers, in this order.
fn loft_with(numbers: [u16]) -> House {
  var home = House.new()
  home.assign(thermometer(numbers[0]), "Loft")
  for index in 1..numbers.size {
    home.confirm(thermometer(numbers[index]), thermometer(numbers[index - 1]))
  }

  home
}

expect silences([], loft_with([1])) == ["1: 0-"]
expect silences([(1, 30), (1, 60), (1, 91), (1, 170)], loft_with([1])) == ["1: 60-91", "1: 91-170"]

// A stranger isn't missed until it has been heard.
expect silences([(9, 50), (9, 100)], House.new()) == ["9: 50-100", "9: 100-"]

// A change of identifier is silent only for as long as the battery was out.
expect silences([(1, 10), (2, 15), (3, 180)], loft_with([1, 2, 3])) == ["3: 15-180"]
expect silences([(1, 10)], loft_with([1, 2])) == ["2: 10-"]

// Another sensor that picks the old number doesn't hide the loft's silence.
expect silences([(2, 10), (1, 30), (1, 190)], loft_with([1, 2])) == ["1: 30-190", "2: 10-"]

test "nor does it if the loft's own sensor is never heard" {
  expect silences([(1, 170), (1, 190)], loft_with([1, 2])) == ["1: 0-170", "2: 0-"]
}

test "a room's silences match a walk through the minutes" (minutes: List<Minute>) {
  var expected = List<Text>(), last = 0
  for minute in 0..200 {
    if not minutes.has(minute) { continue }
    if minute - last > 30 { expected.push("1: {last}-{minute}") }
    last = minute
  }

  if 200 - last > 30 { expected.push("1: {last}-") }
  expect silences(minutes.map(minute => (u16(1), minute)), loft_with([1])) == expected
}
