// Once a sensor has stopped, what it sent has no effect on what comes long afterward.
import ./decoder { cellar, decode, frames, loft }
import ./frame { bit_count }
import ./interference {
  ContainedGlitch, Glitch, PreambleGlitch, PreambleIndex, Transmission, Unit, distorted,
  false_start, long_dropout, noise, with_glitch,
}
import ./outcome { Reading }
import ./transmitter {
  Message, burst_of, first_start, leak_sensor, length_of, quiet, repeated, thermometer,
}

type TooFewBits = Int where 0 <= it < bit_count

// What a receiver hears while nobody is sending.
type Lull = quiet | noise | false_starts(bits: TooFewBits, gap_units: u8)

// Six seconds' worth, if the unit is 500 µs. It's fitted to the unit, so as to look like that
// sensor. Its last pulses are empty, so that no preamble that the noise itself made is left
// waiting.
fn Lull.pulses(self, unit: Int, seed: u32) -> List<Pulse> {
  length = 12_000 * unit * 1us
  heard = match self {
    :quiet => return quiet(length)
    :noise => noise(length, seed, 10 * unit)
    :false_starts(bits, gap_units) =>
      repeated(burst_of([seed], unit)[8..9 + bits] + quiet(gap_units * unit * 1us), length)
  }

  heard + repeated(quiet(1ms), 5ms)
}

// None of these loses a burst of two copies that's heard by itself.
type Mishap = nothing | in_preamble(PreambleIndex, PreambleGlitch) | in_first_start(ContainedGlitch)

fn Transmission.with_mishap(self, mishap: Mishap, seed: u32) -> List<Pulse> {
  pulses = Transmission { ..self, copies: max(@copies, 2) }.as_heard(seed)
  match mishap {
    :nothing => pulses
    :in_preamble(at, glitch) => with_glitch(pulses, 1 + at, glitch)
    :in_first_start(glitch) => with_glitch(pulses, 9, glitch)
  }
}

// The later pulses add just what they give alone: one reading, with its time and its speed.
fn expect_independent(before: [Pulse], later: [Pulse]) {
  (first, second, both) = (decode(before), decode(later), decode(before + later))
  expect second.readings.size == 1
  expect both.unreadable_bursts == first.unreadable_bursts + second.unreadable_bursts
  expect both.readings
    == first.readings
      + second.readings.map(one => Reading { ..one, at: one.at + length_of(before) })
}

test "later copies whose preamble was lost don't outvote an earlier burst" {
  expect frames(loft.burst(1) + quiet(1s) + cellar.burst()[first_start..]) == [loft.bits()]
}

test "copies that lost their preamble don't outvote a burst from before a second of noise" {
  false_starts = repeated([false_start] + quiet(194ms), 1s)
  dry = Message { ..cellar, value: 0 }.burst(5)[first_start..]
  expect frames(cellar.burst() + each(false_starts, noise(1s, 1)) + dry) == [cellar.bits()]
}

test "a burst is read long after another has stopped, whatever noise is between them" (
  earlier: Transmission,
  earlier_mishap: Mishap,
  cut_at: u8,
  lull: Lull,
  other: Transmission,
  mishap: Mishap,
  seed: u32,
) {
  // At these speeds, the later pulses are likeliest to pass for the earlier sensor's.
  senders = [earlier, other] + [1, 2, 4, 8].filter_map(slower => {
    Transmission { ..other, unit: try Unit.of(slower * earlier.unit) }
  })

  whole = earlier.with_mishap(earlier_mishap, seed)
  lone_preamble = whole[..9]
  for sent in [whole[..], lone_preamble, whole.first_items(cut_at)] {
    before = sent + lull.pulses(earlier.unit, seed)
    for later in senders { expect_independent(before, later.with_mishap(mishap, seed)) }
  }
}

test "what passed for a preamble ten minutes ago doesn't lose a burst with a damaged start" {
  warm = Message { id: thermometer(1), value: 90 }
  (before, unit) =
    each((burst_of([], 310), 525), (with_glitch(warm.burst(unit: 250), 4, :spike(40, 34)), 1000))
  later = with_glitch(cellar.burst(3, unit), first_start, each(long_dropout, Glitch.faded))
  expect_independent(before + quiet(10m), later)
}

test "what passed for a preamble five seconds ago doesn't make up a burst that gave no reading" {
  dry = Message { id: leak_sensor(0xFFFF), value: 0 }
  freezing = Message { id: thermometer(0), value: 0 }
  var pulses = List<Pulse>()
  for (exact, stretch) in [(dry.burst(1, 155), 8), (freezing.burst(3, 1652), 255)] {
    pulses += with_glitch(distorted(exact, stretch), 4, :missing) + quiet(5s)
  }

  expect frames(pulses) == [dry.bits(), freezing.bits()]
  expect decode(pulses).unreadable_bursts == 0
}

test "yesterday's WET doesn't stand in for today's, even if noise has just opened a burst" {
  dry = Message { ..cellar, value: 0 }
  false_opening = burst_of([0], each(250, 500, 1000))[..each(9, 30, 57)] + quiet(each(0ms, 100ms))
  pulses = cellar.burst() + dry.burst() + quiet(24h) + false_opening + cellar.burst()
  expect frames(pulses) == [cellar.bits(), dry.bits(), cellar.bits()]
}
