import ./status { calm, cellar, loft, rows_of, test_standards, two_rooms }
import ./transmitter { Sent, leak_sensor, recording_of, said, thermometer }

fn verdict_of(messages: [Sent], home: House) -> Verdict {
  heard = recording_of(messages, 1h)
  unacknowledged = incident.find_unacknowledged(heard, home, test_standards)
  judge(status.survey(heard, home, test_standards), unacknowledged, test_standards)
}

fn is_well(messages: [Sent], acknowledged: SensorId? = none) -> Bool {
  var home = two_rooms()
  if acknowledged is some(id) { home.acknowledge(:sensor(id), test_standards.now) }
  verdict_of(messages, home) == :all_is_well
}

expect is_well(calm)
expect not is_well(calm[..1])
expect not is_well(calm + [said(55m, loft, 49)])
expect not is_well(calm + [said(55m, loft, 80, has_low_battery: true)])
expect not is_well(calm + [said(55m, cellar, 1)])

test "all isn't well with no rooms" { expect verdict_of(calm, House.new()) == :no_rooms }

// Of the sensors that never had a room, only one that said WET matters.
expect is_well(calm + [said(55m, thermometer(9), -100)])
expect not is_well(calm + [said(each(5m, 55m), leak_sensor(9), 1)])

test "a stranger's water can be acknowledged once it's dry or silent, and not before" {
  stranger = leak_sensor(9)
  dried = calm + [said(5m, stranger, 1), said(each(6m, 55m), stranger, 0)]
  expect not is_well(dried) and is_well(dried, acknowledged: stranger)
  expect is_well(calm + [said(5m, stranger, 1)], acknowledged: stranger)
  expect not is_well(calm + [said(55m, stranger, 1)], acknowledged: stranger)
}

test "no acknowledgment hides a room that's cold or silent now, or a low battery" {
  last = each(said(55m, loft, 49), said(55m, loft, 80, has_low_battery: true))
  expect not is_well(calm + [last], acknowledged: loft)
  expect not is_well(calm[..1], acknowledged: cellar)
}

test "an alarm that has passed is remembered, and is urgent until it's acknowledged" {
  messages = [said(5m, cellar, 1), said(10m, cellar, 1)] + calm
  expect rows_of(messages)[1].worst_alarm?.at == Moment.epoch() + 10m
  expect not is_well(messages) and is_well(messages, acknowledged: cellar)
}
