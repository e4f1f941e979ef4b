// Learns a burst's speed from its preamble, and tells what each later pulse means at that speed.
//
// Every length is a multiple of a unit, which differs from sensor to sensor and with the cold:
//
//   preamble pulse  1 on, 1 off        zero  1 on, 3 off
//   start of a copy 8 on, 4 off        one   3 on, 1 off

// About 31 years, so that sums of lengths can't overflow.
pub type Microseconds = Int where 0 <= it <= 1_000_000_000_000_000

pub data Pulse { on: Microseconds, off: Microseconds }

pub fn Pulse.period(self) -> Int { @on + @off }

// A sensor sends eight, but a receiver may garble the first two while it wakes.
pub const preamble_pulses = 6

// A receiver stretches each on-time by about the same amount, which it takes from the off-time.
pub data Timing { unit: Microseconds, stretch: Stretch }

type Stretch = Int where -1_000_000_000_000_000 <= it <= 1_000_000_000_000_000

// Returns none unless the pulses are an even square wave. Their order doesn't matter.
pub fn learn(preamble: [Pulse; preamble_pulses]) -> Timing? {
  unit = preamble.sum(pulse => pulse.period()) / (2 * preamble_pulses)
  mean_on = preamble.sum(pulse => pulse.on) / preamble_pulses
  is_even = unit > 0 and is_near(mean_on, unit, unit / 2) and preamble.all(pulse => {
    is_near(pulse.on, mean_on, unit / 2) and is_near(pulse.period(), 2 * unit, unit / 2)
  })

  if is_even { Timing { unit, stretch: mean_on - unit } } else { none }
}

pub fn Timing.starts_copy(self, pulse: Pulse) -> Bool {
  is_near(pulse.on - @stretch, 8 * @unit, 2 * @unit)
    and is_near(pulse.period(), 12 * @unit, 3 * @unit)
}

// Returns none for a pulse that isn't shaped like a bit. The off-time of a copy's last bit may run
// into the quiet after the burst, so it says nothing.
pub fn Timing.bit(self, pulse: Pulse, is_last: Bool) -> Bool? {
  on = pulse.on - @stretch
  if pulse.on == 0 or on > 4 * @unit { return none }
  if not is_last and not is_near(pulse.period(), 4 * @unit, @unit) { return none }
  on > 2 * @unit
}

fn is_near(length: Int, expected: Int, tolerance: Int) -> Bool {
  expected - tolerance <= length <= expected + tolerance
}

// Whatever a sensor's speed, and however the receiver stretches its pulses by up to half a unit, an
// exact preamble teaches just that, and each exact pulse after it is read as it was meant.
pub proof fn any_speed_is_learned(unit: Int, stretch: Int, is_last: Bool) {
  require 1 <= unit <= 1_000_000 and -unit <= 2 * stretch <= unit

  spec timing = Timing { unit, stretch }
  spec square = Pulse { on: unit + stretch, off: unit - stretch }
  claim learn([square, square, square, square, square, square]) == timing
  claim timing.starts_copy(Pulse { on: 8 * unit + stretch, off: 4 * unit - stretch })
  claim timing.bit(Pulse { on: unit + stretch, off: 3 * unit - stretch }, is_last) == false
  claim timing.bit(Pulse { on: 3 * unit + stretch, off: unit - stretch }, is_last) == true
}
