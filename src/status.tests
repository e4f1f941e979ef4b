import ./transmitter { Sent, leak_sensor, recording_of, said, thermometer }

const loft = thermometer(1)
const cellar = leak_sensor(2)
const test_standards = Standards { now: Moment.epoch() + 1h, silent_after: 30m, cold_below: 5.0 }

fn two_rooms() -> House {
  var home = House.new()
  home.assign(loft, "Loft")
  home.assign(cellar, "Cellar")
  home
}

fn rows(messages: [Sent]) -> List<Row> {
  survey(recording_of(messages, 1h), two_rooms(), test_standards)
}

fn verdict(messages: [Sent], home: House) -> Verdict {
  heard = recording_of(messages, 1h)
  unacknowledged = incident.find_unacknowledged(heard, home, test_standards)
  judge(survey(heard, home, test_standards), unacknowledged, test_standards)
}

fn is_well(messages: [Sent], acknowledged: SensorId? = none) -> Bool {
  var home = two_rooms()
  if acknowledged is some(id) { home.acknowledge(:sensor(id), test_standards.now) }
  verdict(messages, home) == :all_is_well
}

const calm: List<Sent> = [said(30m, loft, 80), said(30m, cellar, 0)]

expect is_well(calm)
expect not is_well(calm[..1])
expect not is_well(calm + [said(55m, loft, 49)])
expect not is_well(calm + [said(55m, loft, 80, has_low_battery: true)])
expect not is_well(calm + [said(55m, cellar, 1)])

test "all isn't well with no rooms" { expect verdict(calm, House.new()) == :no_rooms }

// Of the sensors that never had a room, only one that said WET matters.
expect is_well(calm + [said(55m, thermometer(9), -100)])
expect not is_well(calm + [said(each(5m, 55m), leak_sensor(9), 1)])

test "a stranger's water can be acknowledged once it's dry or silent, and not before" {
  stranger = leak_sensor(9)
  dried = calm + [said(5m, stranger, 1), said(each(6m, 55m), stranger, 0)]
  expect not is_well(dried) and is_well(dried, acknowledged: stranger)
  expect is_well(calm + [said(5m, stranger, 1)], acknowledged: stranger)
  expect not is_well(calm + [said(55m, stranger, 1)], acknowledged: stranger)
}

test "no acknowledgment hides a room that's cold or silent now, or a low battery" {
  last = each(said(55m, loft, 49), said(55m, loft, 80, has_low_battery: true))
  expect not is_well(calm + [last], acknowledged: loft)
  expect not is_well(calm[..1], acknowledged: cellar)
}

expect rows([said(30m, loft, 80)])[0].state is :reporting(_)
expect rows([said(30m - 1us, loft, 80)])[0].state == :silent(Moment.epoch() + 30m - 1us)

// A thermometer with the leak sensor's number doesn't speak for it.
expect rows([said(55m, thermometer(2), 80)])[1].state == :never_heard

test "an alarm that has passed is remembered, and is urgent until it's acknowledged" {
  messages = [said(5m, cellar, 1), said(10m, cellar, 1)] + calm
  expect rows(messages)[1].worst_alarm?.at == Moment.epoch() + 10m
  expect not is_well(messages) and is_well(messages, acknowledged: cellar)
}

test "a room's note is of its last frost, or failing that its last cold reading" {
  chills = [said(15m, loft, 30), said(20m, loft, 40)] + calm
  expect rows(chills)[0].worst_alarm?.at == Moment.epoch() + 20m
  frosts = [said(5m, loft, -50), said(10m, loft, 0)]
  expect rows(frosts + chills)[0].worst_alarm?.at == Moment.epoch() + 10m
}
