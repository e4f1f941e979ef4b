import ./transmitter { Sent, leak_sensor, recording_of, said, thermometer }

pub const loft = thermometer(1)
pub const cellar = leak_sensor(2)

pub const test_standards = Standards {
  now: Moment.epoch() + 1h,
  silent_after: 30m,
  cold_below: 5.0,
}

pub fn two_rooms() -> House {
  var home = House.new()
  home.assign(loft, "Loft")
  home.assign(cellar, "Cellar")
  home
}

pub fn rows_of(messages: [Sent]) -> List<Row> {
  survey(recording_of(messages, 1h), two_rooms(), test_standards)
}

pub const calm: List<Sent> = [said(30m, loft, 80), said(30m, cellar, 0)]

expect rows_of([said(30m, loft, 80)])[0].state is :reporting(_)
expect rows_of([said(30m - 1us, loft, 80)])[0].state == :silent(Moment.epoch() + 30m - 1us)

// A thermometer with the leak sensor's number doesn't speak for it.
expect rows_of([said(55m, thermometer(2), 80)])[1].state == :never_heard

test "a room's note is of its last frost, or failing that its last cold reading" {
  chills = [said(15m, loft, 30), said(20m, loft, 40)] + calm
  expect rows_of(chills)[0].worst_alarm?.at == Moment.epoch() + 20m
  frosts = [said(5m, loft, -50), said(10m, loft, 0)]
  expect rows_of(frosts + chills)[0].worst_alarm?.at == Moment.epoch() + 10m
}
