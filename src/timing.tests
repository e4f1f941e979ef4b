fn pulse(on: Microseconds, off: Microseconds) -> Pulse { Pulse { on, off } }

fn preamble_ending(last: Pulse) -> [Pulse; preamble_pulses] {
  [pulse(590, 400), pulse(620, 390), pulse(600, 410), pulse(580, 400), pulse(610, 400), last]
}

const timing = Timing { unit: 500, stretch: 100 }

expect learn(preamble_ending(pulse(600, 400))) == timing
expect learn(preamble_ending(each(pulse(600, 900), pulse(150, 850), pulse(0, 0)))) is none

// Neither silence nor a run of equal bits is a preamble.
expect learn([each(pulse(0, 0), pulse(0, 1000), pulse(400, 1600), pulse(1600, 400)); 6]) is none

expect timing.starts_copy(pulse(4000, 2100))
expect not timing.starts_copy(each(pulse(1600, 400), pulse(4100, 9000), pulse(5900, 100)))

// These are either side of two units, once the stretch is taken off.
expect timing.bit(pulse(1050, 950), false) == false
expect timing.bit(pulse(1150, 850), false) == true

expect timing.bit(each(pulse(600, 400), pulse(0, 2000), pulse(2300, 100)), false) is none
expect timing.bit(pulse(1600, 60_000_000), false) is none
expect timing.bit(pulse(1600, 60_000_000), true) == true
