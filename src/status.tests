import ./transmitter { Message, Sent, Value, leak_sensor, recording_of, thermometer }

const loft = thermometer(1)
const cellar = leak_sensor(2)
const standards = Standards { now: Moment.epoch() + 1h, silent_after: 30m, cold_below: 5.0 }

fn sent(after: Duration, id: SensorId, value: Value, has_low_battery: Bool = false) -> Sent {
  Sent { after, message: Message { id, value, has_low_battery } }
}

fn rows(messages: [Sent]) -> List<Row> {
  var home = House.new()
  home.assign(loft, "Loft")
  home.assign(cellar, "Cellar")
  survey(recording_of(messages, 1h), home, standards)
}

fn is_well(messages: [Sent]) -> Bool {
  judge(rows(messages), recording_of(messages, 1h), standards) == :all_is_well
}

const calm: List<Sent> = [sent(50m, loft, 80), sent(51m, cellar, 0)]

expect is_well(calm)
expect not is_well(calm[..1])
expect not is_well(calm + [sent(55m, loft, 49)])
expect not is_well(calm + [sent(55m, loft, 80, has_low_battery: true)])
expect not is_well(calm + [sent(55m, cellar, 1)])

test "all isn't well with no rooms" {
  heard = recording_of(calm, 1h)
  expect judge(survey(heard, House.new(), standards), heard, standards) == :no_rooms
}

// Of the sensors that never had a room, only one that last said WET matters.
expect is_well(calm + [sent(55m, thermometer(9), -100)])
expect is_well(calm + [sent(5m, leak_sensor(9), 1), sent(each(6m, 55m), leak_sensor(9), 0)])
expect not is_well(calm + [sent(each(5m, 55m), leak_sensor(9), 1)])

expect rows([sent(30m, loft, 80)])[0].state is :reporting(_)
expect rows([sent(30m - 1us, loft, 80)])[0].state == :silent(Moment.epoch() + 30m - 1us)

// A thermometer with the leak sensor's number doesn't speak for it.
expect rows([sent(55m, thermometer(2), 80)])[1].state == :never_heard

test "an alarm that has passed is remembered, but isn't urgent" {
  messages = [sent(5m, cellar, 1), sent(10m, cellar, 1)] + calm
  expect rows(messages)[1].worst_alarm?.at == Moment.epoch() + 10m
  expect is_well(messages)
}

test "a room's note is of its last frost, or failing that its last cold reading" {
  chills = [sent(15m, loft, 30), sent(20m, loft, 40)] + calm
  expect rows(chills)[0].worst_alarm?.at == Moment.epoch() + 20m
  frosts = [sent(5m, loft, -50), sent(10m, loft, 0)]
  expect rows(frosts + chills)[0].worst_alarm?.at == Moment.epoch() + 10m
}
