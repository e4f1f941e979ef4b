// A sensor for tests. It's written from the format's description, and shares no code with the
// decoder.
import crc
import ./sensor { SensorId }

pub type Value = Int where -8192 <= it <= 8191

pub data Message { id: SensorId, value: Value, has_low_battery: Bool = false }

pub fn thermometer(number: u16) -> SensorId { SensorId { kind: :thermometer, number } }
pub fn leak_sensor(number: u16) -> SensorId { SensorId { kind: :leak, number } }

const ccitt = crc.HighCrc.of(0x1021, 16)

pub fn Message.bits(self) -> u64 {
  var body = u16(@value.floor_mod(0x4000))
  if @id.kind == :leak { body += 0x8000 }
  if @has_low_battery { body += 0x4000 }
  payload = (u32(@id.number) << 16) | u32(body)
  (u64(payload) << 16) | u64(ccitt.update_raw(0xFFFF, payload.be_bytes()))
}
