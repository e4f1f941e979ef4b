// The 48 bits that a sensor sends, with the most significant first:
//
//   number (16) | is a leak sensor (1) | battery is low (1) | value (14) | checksum (16)
//
// A thermometer's value is in tenths of a degree Celsius, in two's complement. A leak sensor's is 0
// while it's dry.
import ./sensor { Celsius, Measure, SensorId }

pub const bit_count = 48

pub type Bits = u64 where it < 1 << bit_count

// Every reading is taken from a Frame, so none can have a wrong checksum.
pub type Frame { pub readonly bits: Bits }
  claim has_valid_checksum(@bits)

pub fn Frame.of(bits: Bits) -> Frame? {
  claim (result is not none) == has_valid_checksum(bits)
  claim if result is some(frame) { frame.bits == bits }

  if has_valid_checksum(bits) { Frame { bits } } else { none }
}

pub fn has_valid_checksum(bits: Bits) -> Bool { checksum(u32(bits >> 16)) == u16.wrap(bits) }

// CRC-16/CCITT-FALSE. It starts from all ones, so that a run of zeros isn't a valid frame.
fn checksum(payload: u32) -> u16 {
  var crc: u16 = 0xFFFF
  for place in reverse 0..32 {
    carry = (crc >> 15) ^ u16((payload >> place) & 1)
    crc = (crc <<% 1) ^ (carry * 0x1021)
  }

  crc
}

pub fn sensor_of(bits: Bits) -> SensorId {
  is_leak_sensor = ((bits >> 31) & 1) == 1
  SensorId { kind: if is_leak_sensor { :leak } else { :thermometer }, number: u16(bits >> 32) }
}

pub fn Frame.sensor(self) -> SensorId { sensor_of(@bits) }

pub fn Frame.has_low_battery(self) -> Bool { ((@bits >> 30) & 1) == 1 }

pub fn Frame.measure(self) -> Measure {
  value = Int((@bits >> 16) & 0x3FFF)
  match @sensor().kind {
    :thermometer => :temperature(Celsius.units(if value < 0x2000 { value } else { value - 0x4000 }))
    :leak => if value == 0 { :dry } else { :wet }
  }
}

// The claims about status go by these three methods, so here they're held to the format above.
pub proof fn fields_are_read(frame: Frame, id: SensorId, is_low: Bool, value: Int) {
  require -0x2000 <= value < 0x2000
  require frame.bits / 0x10000
    == id.number * 0x10000
      + (if id.kind == :leak { 0x8000 } else { 0 })
      + (if is_low { 0x4000 } else { 0 })
      + value.floor_mod(0x4000)

  claim frame.sensor() == id and frame.has_low_battery() == is_low
  claim match frame.measure() {
    :temperature(degrees) => id.kind == :thermometer and degrees.units == value
    :dry => id.kind == :leak and value == 0
    :wet => id.kind == :leak and value != 0
  }
}
