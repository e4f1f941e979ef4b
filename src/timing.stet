// Learns a burst's speed from its preamble, and tells what each later pulse means at that speed.
//
// Every length is a multiple of a unit, which differs from sensor to sensor and with the cold:
//
//   preamble pulse  1 on, 1 off        zero  1 on, 3 off
//   start of a copy 8 on, 4 off        one   3 on, 1 off

// About 31 years, so that sums of lengths can't overflow.
pub type Microseconds = Int where 0 <= it <= 1_000_000_000_000_000

pub data Pulse { on: Microseconds, off: Microseconds }

pub fn Pulse.period(self) -> Int { @on + @off }

// A sensor sends eight, but a receiver may garble the first two while it wakes.
pub const preamble_pulses = 6

// A receiver stretches each on-time by about the same amount, which it takes from the off-time.
pub data Timing { unit: Microseconds, stretch: Stretch }

type Stretch = Int where -1_000_000_000_000_000 <= it <= 1_000_000_000_000_000

// Returns none unless the pulses are an even square wave. Their order doesn't matter.
pub inline fn learn(preamble: [Pulse; preamble_pulses]) -> Timing? {
  unit = preamble.sum(pulse => pulse.period()) / (2 * preamble_pulses)
  if spread_of_periods(preamble) > unit { return none }  // This is a quick way to rule out noise.
  mean_on = preamble.sum(pulse => pulse.on) / preamble_pulses
  is_even = unit > 0 and is_near(mean_on, unit, unit / 2) and preamble.all(pulse => {
    is_near(pulse.on, mean_on, unit / 2) and is_near(pulse.period(), 2 * unit, unit / 2)
  })

  if is_even { Timing { unit, stretch: mean_on - unit } } else { none }
}

inline fn spread_of_periods(pulses: [Pulse; preamble_pulses]) -> Int {
  var shortest = pulses[0].period(), longest = shortest
  for pulse in pulses {
    shortest = min(shortest, pulse.period())
    longest = max(longest, pulse.period())
  }

  longest - shortest
}

// A spike or a dropout makes two pulses of one, and a missing pulse spoils the one before it.
pub const max_glitch_pulses = 2

// The newest is first.
pub const recent_pulses = preamble_pulses + max_glitch_pulses
pub type Recent = [Pulse; recent_pulses]

pub fn after(recent: Recent, newest: Pulse) -> Recent {
  [newest, recent[0], recent[1], recent[2], recent[3], recent[4], recent[5], recent[6]]
}

pub type Place = Int where 0 <= it < preamble_pulses
pub type Skipped = Int where 0 <= it <= max_glitch_pulses

// The newest six pulses, apart from `skipped` of them that begin at index `at`.
pub inline fn six_of(
  recent: Recent,
  at: Place = 0,
  skipped: Skipped = 0,
) -> [Pulse; preamble_pulses] {
  [
    recent[if at > 0 { 0 } else { skipped }],
    recent[if at > 1 { 1 } else { 1 + skipped }],
    recent[if at > 2 { 2 } else { 2 + skipped }],
    recent[if at > 3 { 3 } else { 3 + skipped }],
    recent[if at > 4 { 4 } else { 4 + skipped }],
    recent[5 + skipped],
  ]
}

// A glitch lasts no longer than two of the preamble's pulses, with a unit to spare, so a start
// pulse or a pause is never skipped as one.
pub inline fn learn_skipping(recent: Recent, at: Place, skipped: Skipped) -> Timing? {
  learned = try learn(six_of(recent, at, skipped))
  glitch_length = recent[at..at + skipped].sum(pulse => pulse.period())
  if glitch_length <= 5 * learned.unit { learned } else { none }
}

// Wherever one glitch falls, six of a preamble's pulses are left around it.
pub fn learn_around_glitch(recent: Recent) -> Timing? {
  claim if result is not none {
    any skipped in 1..=max_glitch_pulses {
      any at in 0..preamble_pulses { result == learn_skipping(recent, at, skipped) }
    }
  }

  claim every skipped in 1..=max_glitch_pulses {
    every at in 0..preamble_pulses {
      if learn_skipping(recent, at, skipped) is not none { result is not none }
    }
  }

  for skipped in 1..=max_glitch_pulses {
    for at in 0..preamble_pulses {
      if learn_skipping(recent, at, skipped) is some(learned) { return learned }
    }
  }

  none
}

// A quick test that spares most pulses the search above. A start pulse is on for longer than two
// of its preamble's pulses last, and a glitch can't have hit both of these.
pub fn may_follow_preamble(recent: Recent, pulse: Pulse) -> Bool {
  pulse.on > 2 * min(recent[0].period(), recent[2].period())
}

pub fn Timing.is_longer(self, length: Duration, than_units: Int) -> Bool {
  length.micros() > than_units * @unit
}

pub fn Timing.starts_copy(self, pulse: Pulse) -> Bool {
  is_near(pulse.on - @stretch, 8 * @unit, 2 * @unit)
    and is_near(pulse.period(), 12 * @unit, 3 * @unit)
}

// Returns none for a pulse that isn't shaped like a bit. The off-time of a copy's last bit may run
// into the quiet after the burst, so it says nothing.
pub fn Timing.bit(self, pulse: Pulse, is_last: Bool) -> Bool? {
  on = pulse.on - @stretch
  if pulse.on == 0 or on > 4 * @unit { return none }
  if not is_last and not is_near(pulse.period(), 4 * @unit, @unit) { return none }
  on > 2 * @unit
}

// A pulse that's on for about half its time is more like a slower sensor's preamble.
pub fn Timing.is_plainly_bit(self, pulse: Pulse) -> Bool {
  @bit(pulse, is_last: false) is not none
    and not is_near(pulse.on - @stretch, pulse.period() / 2, @unit / 2)
}

fn is_near(length: Int, expected: Int, tolerance: Int) -> Bool {
  expected - tolerance <= length <= expected + tolerance
}

// Whatever a sensor's speed, and however the receiver stretches its pulses by up to half a unit, an
// exact preamble teaches just that, and each exact pulse after it is read as it was meant.
pub proof fn any_speed_is_learned(unit: Int, stretch: Int, is_last: Bool) {
  require 1 <= unit <= 1_000_000 and -unit <= 2 * stretch <= unit

  spec timing = Timing { unit, stretch }
  spec square = Pulse { on: unit + stretch, off: unit - stretch }
  claim learn([square, square, square, square, square, square]) == timing
  claim timing.starts_copy(Pulse { on: 8 * unit + stretch, off: 4 * unit - stretch })
  claim timing.bit(Pulse { on: unit + stretch, off: 3 * unit - stretch }, is_last) == false
  claim timing.bit(Pulse { on: 3 * unit + stretch, off: unit - stretch }, is_last) == true
}
