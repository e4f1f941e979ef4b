import ./transmitter { Message, leak_sensor, thermometer }

fn frame_of(message: Message) -> Frame { Frame.of(message.bits()) else panic("a wrong checksum") }

test "a frame gives back what was sent" (message: Message) {
  frame = frame_of(message)
  expect frame.sensor() == message.id
  expect frame.has_low_battery() == message.has_low_battery
  expect frame.measure() == match message.id.kind {
    :thermometer => Measure.temperature(Celsius.units(message.value))
    :leak => if message.value == 0 { Measure.dry } else { Measure.wet }
  }
}

expect frame_of(Message { id: thermometer(1), value: -15 }).measure() == :temperature(-1.5)
expect frame_of(Message { id: leak_sensor(1), value: 1 }).measure() == :wet

// A stuck transmitter isn't a sensor.
expect Frame.of(each(0, 0xFFFF_FFFF_FFFF)) is none

// A CRC catches the same errors in every frame, so one frame stands for all.
test "any one, two or three wrong bits are caught" {
  bits = Message { id: thermometer(0x3A7F), value: 125 }.bits()
  for first in 0..48 {
    expect Frame.of(bits ^ (1 << first)) is none
    for second in 0..first {
      damaged = bits ^ (1 << first) ^ (1 << second)
      expect Frame.of(damaged) is none
      for third in 0..second { expect Frame.of(damaged ^ (1 << third)) is none }
    }
  }
}
