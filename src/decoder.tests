// Undamaged bursts, and plain noise. The harder cases follow a burst's life, in preamble.tests,
// burst.tests, presence.tests and ended_bursts.tests.
import random
import ./interference { Transmission, noise }
import ./transmitter { Message, leak_sensor, quiet, thermometer }

pub const loft = Message { id: thermometer(0x3A7F), value: 125 }
pub const cellar = Message { id: leak_sensor(0x0C21), value: 1 }

pub fn decode(pulses: [Pulse]) -> Decoded {
  var decoder = Decoder.new(Moment.epoch())
  for pulse in pulses { decoder.hear(pulse) }
  decoder.finish()
}

pub fn frames(pulses: [Pulse]) -> List<u64> {
  decode(pulses).readings.map(reading => u64(reading.frame.bits))
}

test "any number of copies make one reading" {
  expect frames(loft.burst(each(1, 2, 3, 12, 500))) == [loft.bits()]
}

test "the same message in two bursts is two readings, timed by the lengths before them" {
  readings = decode(quiet(1h) + loft.burst() + quiet(1m) + loft.burst()).readings
  expect readings.map(reading => reading.at - Moment.epoch()) == [1h + 8ms, 1h + 1m + 322ms]
}

test "each burst is read at its own speed, even with no gap between them" {
  pulses = loft.burst(unit: 1400) + cellar.burst(unit: 180) + loft.burst(unit: 360)
  expect frames(pulses) == [loft.bits(), cellar.bits(), loft.bits()]
  expect decode(pulses).readings.map(reading => Int(reading.unit)) == [1400, 180, 360]
}

test "the quiet after a burst may be part of its last pulse" {
  var pulses = cellar.burst(1)
  pulses[pulses.size - 1].off += 5m.micros()
  expect frames(pulses + loft.burst()) == [cellar.bits(), loft.bits()]
}

test "a recording that's cut short gives a reading once it has a whole copy" {
  size = each(0..loft.burst().size)
  expect frames(loft.burst()[..size]).size == if size >= 8 + 49 { 1 } else { 0 }
}

test "bursts are read through noise, stretched pulses and jitter of a tenth of a unit" (
  sent: List<Transmission>,
  seed: u32,
) {
  var rng = random.new(seed), pulses = List<Pulse>()
  for one in sent {
    its_seed = u32(rng.below(1 << 32))
    crackle = noise(1s, its_seed, longest: 6000)
    (before, after) = (crackle.first_items(rng.below(30)), crackle.last_items(rng.below(30)))
    pulses += quiet(10s) + before + one.as_heard(its_seed)[1..] + after
  }

  expect frames(pulses) == sent.map(one => one.message.bits())
}

test "noise alone gives no reading" { expect frames(noise(21m, 1, longest: 6000)).is_empty() }

test "any pulses at all can be heard" (pulses: List<Pulse>) {
  expect decode(pulses).readings.size <= pulses.size / 49
}
