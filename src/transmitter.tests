// A sensor for tests. It's written from the format's description, and shares no code with the
// decoder.
import crc
import ./frame { Frame }
import ./outcome { Decoded, Reading }
import ./recording { Damage, Recording }
import ./sensor { SensorId }
import ./timing { Pulse }

pub type Value = Int where -8192 <= it <= 8191

pub data Message { id: SensorId, value: Value, has_low_battery: Bool = false }

pub fn thermometer(number: u16) -> SensorId { SensorId { kind: :thermometer, number } }
pub fn leak_sensor(number: u16) -> SensorId { SensorId { kind: :leak, number } }

const ccitt = crc.HighCrc.of(0x1021, 16)

pub fn Message.bits(self) -> u64 {
  var body = u16(@value.floor_mod(0x4000))
  if @id.kind == :leak { body += 0x8000 }
  if @has_low_battery { body += 0x4000 }
  payload = (u32(@id.number) << 16) | u32(body)
  (u64(payload) << 16) | u64(ccitt.update_raw(0xFFFF, payload.be_bytes()))
}

fn pulse(on_units: Int, off_units: Int, unit: Int) -> Pulse {
  Pulse { on: on_units * unit, off: off_units * unit }
}

// The index of a burst's first start pulse, which follows its preamble.
pub const first_start = 8

// The pulses of a preamble and these copies, which a test may have damaged.
pub fn burst_of(copies: [u64], unit: Int = 500) -> List<Pulse> {
  var pulses = List.filled(8, pulse(1, 1, unit))
  for bits in copies {
    pulses.push(pulse(8, 4, unit))
    for place in reverse 0..48 {
      pulses.push(if ((bits >> place) & 1) == 1 { pulse(3, 1, unit) } else { pulse(1, 3, unit) })
    }
  }

  pulses
}

pub fn Message.burst(self, copies: Size = 3, unit: Int = 500) -> List<Pulse> {
  burst_of(List.filled(copies, @bits()), unit)
}

pub fn quiet(length: Duration) -> List<Pulse> { [Pulse { on: 0, off: length.micros() }] }

// The pattern over and over, for at least this long.
pub fn repeated(pattern: [Pulse], length: Duration) -> List<Pulse> {
  var pulses = List<Pulse>()
  for _ in 0..length.micros().ceil_div(pattern.sum(one => one.on + one.off)) { pulses += pattern }
  pulses
}

pub fn length_of(pulses: [Pulse]) -> Duration { pulses.sum(one => one.on + one.off) * 1us }

pub fn text_of(pulses: [Pulse]) -> Text { pulses.map(one => "{one.on} {one.off}\n").join("") }

// A message, and how long after the recording's start it's sent.
pub type Sent { after: Duration, message: Message, unit: Int }

pub fn said(
  after: Duration,
  id: SensorId,
  value: Value,
  has_low_battery: Bool = false,
  unit: Int = 500,
) -> Sent {
  Sent { after, message: Message { id, value, has_low_battery }, unit }
}

// The receiver's file for a recording of this length. A burst that would overlap waits its turn.
pub fn recording_text(sent: [Sent], length: Duration) -> Text {
  var text = "", elapsed = 0s
  for one in sent.sorted_by(one => one.after) {
    pulses = quiet(max(one.after - elapsed, 0s)) + one.message.burst(2, one.unit)
    text += text_of(pulses)
    elapsed += length_of(pulses)
  }

  text + text_of(quiet(max(length - elapsed, 0s)))
}

// What the decoder should make of that file, if it starts at the epoch.
pub fn recording_of(sent: [Sent], length: Duration, damage: Damage? = none) -> Recording {
  readings = sent.sorted_by(one => one.after).map(one => Reading {
    at: Moment.epoch() + one.after,
    frame: Frame.of(one.message.bits()) else panic("a wrong checksum"),
    unit: one.unit,
  })

  start = Moment.epoch()
  Recording.of(start, start + length, Decoded { readings }, damage)
}
