// How a burst is found when its preamble or its first start pulse is damaged.
import ./decoder { cellar, decode, frames, loft }
import ./interference {
  ContainedGlitch, PreambleGlitch, PreambleIndex, StrayPulses, Transmission, false_start,
  long_dropout, short_spike, with_glitch,
}
import ./transmitter { Message, burst_of, first_start, leak_sensor, length_of, quiet }

type PreambleDamage = List<(PreambleIndex, PreambleGlitch)> where it.size <= 4

test "a burst needs six pulses of its preamble" {
  expect frames(loft.burst()[2..]) == [loft.bits()]
  expect frames(loft.burst()[3..]).is_empty()
}

test "a spike, a dropout or a missing pulse in the middle of a preamble doesn't lose the burst" {
  spiked = with_glitch(cellar.burst(), 4, short_spike)
  dropped_out = with_glitch(loft.burst(2, unit: 300), 3, :dropout(45, 18))
  missing = with_glitch(cellar.burst(1, unit: 800), 4, :missing)
  pulses = cellar.burst(1)
    + quiet(299_890ms)
    + spiked
    + quiet(299_686ms)
    + dropped_out
    + quiet(299_872_800us)
    + missing
    + quiet(299_824ms)
  expect frames(pulses) == [cellar.bits(), cellar.bits(), loft.bits(), cellar.bits()]
  expect decode(pulses).readings.map(reading => reading.at - Moment.epoch())
    == [8ms, 5m + 8ms, 10m + 4800us, 15m + 12_800us]
}

test "a burst with a glitch in its preamble and no valid copy is counted" {
  decoded = decode(with_glitch(burst_of([loft.bits() ^ 1]), each(0..8), short_spike))
  expect decoded.readings.is_empty() and decoded.unreadable_bursts == 1
}

// The earlier burst may have been cut off anywhere, even straight after its preamble.
test "a burst with one glitch in its preamble is read once, at the time of its first start pulse" (
  earlier: Transmission,
  cut_at: u8,
  one: Transmission,
  glitch: PreambleGlitch,
  seed: u32,
) {
  whole = earlier.as_heard(seed)
  before = whole.first_items(cut_at) + quiet(10s)
  pulses = one.as_heard(seed)
  began = Moment.epoch() + length_of(before + pulses[..9])
  for at in 1..9 {
    heard = before + with_glitch(pulses, at, glitch)
    expect frames(heard) == frames(before) + [one.message.bits()]
    expect decode(heard).readings.last()?.at == began
    expect decode(with_glitch(pulses, at, glitch)).unreadable_bursts == 0
  }
}

test "however its preamble is damaged, a burst gives at most its own reading" (
  one: Transmission,
  damage: PreambleDamage,
  stray: StrayPulses,
  stray_at: PreambleIndex,
  seed: u32,
) {
  var pulses = one.as_heard(seed)
  for (at, glitch) in damage.sorted_by(((at, _)) => -at) {
    pulses = with_glitch(pulses, 1 + at, glitch)
  }

  for extra in stray { pulses.insert(1 + stray_at, extra.at_speed(one.unit)) }

  expect frames(pulses).is_empty() or frames(pulses) == [one.message.bits()]
}

test "a glitch in the first start pulse spoils only the first copy" {
  expect frames(with_glitch(cellar.burst(), first_start, :dropout(48, 10))) == [cellar.bits()]
}

test "one glitch in the preamble doesn't lose a burst whose first start and first copy are damaged" (
  one: Transmission,
  glitch: PreambleGlitch,
  at: PreambleIndex,
  in_start: ContainedGlitch,
  in_copy: ContainedGlitch,
  seed: u32,
) {
  pulses = Transmission { ..one, copies: 2 }.as_heard(seed)
  for bit in 10..58 {
    damaged = with_glitch(with_glitch(pulses, bit, in_copy), 9, in_start)
    expect frames(with_glitch(damaged, 1 + at, glitch)) == [one.message.bits()]
  }
}

test "noise that runs into a preamble doesn't spoil the speed that it waits with" {
  var pulses = cellar.burst(2)
  pulses[8] = Pulse { on: 2700, off: 1200 }
  for edit bit in pulses[9..] { bit.off += 250 }
  expect frames(List.filled(each(0..9), Pulse { on: 400, off: 400 }) + pulses) == [cellar.bits()]
}

test "noise that runs into a preamble with a missing pulse doesn't spoil its speed" {
  lead_in = List.filled(each(0..7), Pulse { on: each(350, 500), off: each(350, 700, 1000) })
  pulses = quiet(1s) + lead_in + with_glitch(cellar.burst(1), each(1..8), :missing)
  expect frames(pulses) == [cellar.bits()]
}

test "zeros, a glitch and a long pulse of noise don't take a waiting preamble's burst" {
  pulses = cellar.burst(2)
  noisy =
    with_glitch(pulses[..38], 34, short_spike) + [Pulse { on: 8000, off: 4000 }] + pulses[38..]
  expect frames(with_glitch(noisy, first_start, long_dropout)) == [cellar.bits()]
}

test "ones and a glitch don't take the place of a preamble that lost its second pulse" {
  message = Message { id: leak_sensor(2), value: 119 }
  pulses = Transmission { message, unit: 100, stretch: -18, copies: 2 }.as_heard(0)
  damaged = with_glitch(with_glitch(pulses, each(10..58), :run_together), 9, :run_together)
  expect frames(with_glitch(damaged, 2, :missing)) == [message.bits()]
}

test "a glitch doesn't lose a burst when noise has kept the one before it open" {
  false_starts = List.filled(500, false_start)
  pulses = loft.burst() + false_starts + with_glitch(cellar.burst(1), each(0..8), short_spike)
  expect frames(pulses) == [loft.bits(), cellar.bits()]
}

test "a glitch doesn't lose a burst whose first pulse could start an earlier preamble's copy" {
  pulses = loft.burst(0, unit: 100)
    + quiet(1m)
    + with_glitch(cellar.burst(1, unit: 600), each(0..8), short_spike)
  expect frames(pulses) == [cellar.bits()]
}

// A clean preamble has to wait if its last pulses, or the start after it, are damaged.
test "a preamble with a glitch doesn't keep the next from waiting for its start" {
  earlier = with_glitch(loft.burst(each(0, 3), unit: each(250, 500)), 4, short_spike)
  between: List<Pulse> = each([], [false_start])
  later = each(
    with_glitch(cellar.burst(2), first_start, long_dropout),
    with_glitch(cellar.burst(1), 6, short_spike),
  )
  expect frames(earlier + between + quiet(10ms) + later) == frames(earlier) + [cellar.bits()]
}

test "a preamble isn't taken for the bits of a faster one just before it" {
  later = with_glitch(cellar.burst(2, each(400, 500, 600)), first_start, long_dropout)
  pulses = burst_of([], 250) + quiet(10ms) + later
  expect frames(pulses) == [cellar.bits()] and decode(pulses).unreadable_bursts == 0
}
