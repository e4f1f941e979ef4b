// How a burst's copies are read when they're damaged, or look like a new opening.
import ./decoder { cellar, decode, frames, loft }
import ./interference {
  ContainedGlitch, Glitch, StrayPulses, Transmission, distorted, long_dropout, short_spike,
  with_glitch,
}
import ./transmitter { Message, burst_of, first_start, leak_sensor, quiet }

// Six zeros are a square wave at half speed, so this frame seems to end in a preamble.
fn ending_in_zeros() -> Message {
  messages = List.filled_by(1000, value => Message { ..loft, value })
  messages.first_where(message => (message.bits() & 0x3F) == 0) else panic("no such checksum")
}

test "no one glitch loses a burst that still has a copy" (
  one: Transmission,
  glitch: ContainedGlitch,
) {
  pulses = distorted(one.message.burst(one.copies + 1, one.unit), one.stretch_micros())
  for at in 0..8 + 2 * 49 {
    expect frames(with_glitch(pulses, at, glitch)) == [one.message.bits()]
  }
}

test "a lost or an extra pulse spoils only its own copy" {
  pulses = loft.burst(2)
  (at, glitch) = (each(first_start..pulses.size), each(Glitch.lost, Glitch.extra_blip))
  expect frames(with_glitch(pulses, at, glitch)) == [loft.bits()]
}

test "a burst whose copies all have the same wrong bit is counted, and not read" {
  damaged = loft.bits() ^ (1 << each(0..48))
  decoded = decode(burst_of([damaged, damaged, damaged]))
  expect decoded.readings.is_empty() and decoded.unreadable_bursts == 1
}

test "a copy with an extra bit yields to a whole one, even if it passes the checksum" {
  message = Message { id: leak_sensor(0xFFFF), value: 0 }
  pulses = message.burst(each(2, 3))
  slipped = pulses[..9 + 16] + [Pulse { on: 500, off: 1500 }] + pulses[9 + 16..]
  expect frames(slipped) == [message.bits()]
}

test "noise that looks like one more bit doesn't lose the only copy" {
  expect frames(cellar.burst(1) + [Pulse { on: 500, off: 1500 }]) == [cellar.bits()]
}

test "a burst that fades out and comes back is still one reading" {
  pulses = loft.burst(1) + quiet(each(1ms, 300ms, 5s)) + loft.burst(2)[first_start..]
  expect frames(pulses) == [loft.bits()]
}

test "a valid copy counts after a fade of three copies" {
  expect frames(burst_of([loft.bits() ^ 1]) + quiet(306ms) + loft.burst(1)[first_start..])
    == [loft.bits()]
}

test "a valid copy counts after twenty broken ones" {
  (at, glitch) = (each(1, 5, 25, 47), each(Glitch.faded, long_dropout, Glitch.extra_blip))
  var pulses = burst_of(List.filled(each(0, 1), loft.bits() ^ 1))
  for _ in 0..20 {
    pulses += with_glitch(loft.burst(1)[first_start..], at, glitch)
  }

  expect frames(pulses + loft.burst(1)[first_start..]) == [loft.bits()]
}

// The noise may also be a whole preamble and start, at another speed.
test "noise inside a copy leaves just the one reading" (
  one: Transmission,
  stray: StrayPulses,
  is_preamble: Bool,
) {
  pulses = one.message.burst(one.copies + 1, one.unit)
  interference = if is_preamble {
    one.message.burst(1, one.unit * 2)[..9]
  } else {
    stray.map(extra => extra.at_speed(one.unit))
  }

  for at in 9..8 + 2 * 49 {
    expect frames(pulses[..at] + interference + pulses[at..]) == [one.message.bits()]
  }
}

test "a copy that ends in six zeros isn't the next one's preamble" {
  message = ending_in_zeros()
  expect frames(message.burst()) == [message.bits()]
}

test "a copy that ends in six hurried zeros isn't the preamble of a slow one after it" {
  message = ending_in_zeros()
  var pulses = message.burst(2)
  second_start = 8 + 49
  for edit zero in pulses[second_start - 6..second_start] { zero.off -= 500 }
  pulses[second_start - 1].off -= each(0, 200)  // The last zero needn't be as long as a bit.
  pulses[second_start] = Pulse { on: 4500, off: 2500 }
  for edit bit in pulses[second_start + 1..] { bit.off += 400 }

  expect frames(pulses) == [message.bits()]
  expect frames(with_glitch(pulses, 4, short_spike)) == [message.bits()]
}

test "one long pulse of noise after six zeros spoils only its own copy" {
  pulses = cellar.burst()
  expect frames(pulses[..35] + [Pulse { on: 8000, off: 4000 }] + pulses[35..]) == [cellar.bits()]
}

test "noise like a preamble with a glitch doesn't split a burst" {
  stray = with_glitch(loft.burst(0), each(2..6), short_spike)
  pulses = loft.burst(1) + quiet(each(0ms, 300ms)) + stray + loft.burst(1)[first_start..]
  expect frames(pulses) == [loft.bits()]
}

test "a clean preamble inside a copy doesn't split a burst whose own preamble had a glitch" {
  pulses = loft.burst()
  expect frames(with_glitch(pulses[..80] + pulses[..8] + pulses[80..], 4, short_spike))
    == [loft.bits()]
}
