// What can happen to pulses between a sensor and its receiver, for tests.
import random
import ./timing { Pulse }
import ./transmitter { Message, length_of, quiet }

pub type Percent = Int where 1 <= it <= 99

// The ways to damage one pulse. A spike's or a dropout's first number says where it falls, and its
// second how much of the rest it takes.
pub type Glitch =
  | spike(Percent, Percent)    // The signal comes on for a moment in the gap.
  | dropout(Percent, Percent)  // It goes off for a moment in the pulse.
  | missing                    // It never comes on, so the gap before the pulse is longer.
  | faded                      // It never comes on, and the receiver saves that as a quiet line.
  | run_together               // It never goes off.
  | lost                       // The pulse isn't saved, so its time is lost too.
  | extra_blip                 // A tiny pulse is saved before it, which adds time.

// The three that README.md says a preamble survives.
pub type PreambleGlitch = Glitch where it is :spike(_, _) | :dropout(_, _) | :missing

pub type PreambleIndex = Int where 0 <= it < 8

// These leave the pulse before alone, so one in a first start pulse doesn't damage the preamble.
pub type ContainedGlitch = Glitch where it != :missing

// Each of these is in the middle of its gap or its pulse.
pub const short_spike: Glitch = :spike(47, 11)
pub const short_dropout: Glitch = :dropout(50, 5)
pub const long_dropout: Glitch = :dropout(33, 50)

pub fn with_glitch(pulses: [Pulse], at: Size, glitch: Glitch) -> List<Pulse> {
  hit = pulses[at]
  in_its_place: List<Pulse> = match glitch {
    :spike(place, share) => {
      (before, spike, after) = cut_in_three(hit.off, place, share)
      [Pulse { on: hit.on, off: before }, Pulse { on: spike, off: after }]
    }
    :dropout(place, share) => {
      (before, dropout, after) = cut_in_three(hit.on, place, share)
      [Pulse { on: before, off: dropout }, Pulse { on: after, off: hit.off }]
    }
    :missing | :lost => []
    :faded => [Pulse { on: 0, off: hit.period() }]
    :run_together => [Pulse { on: hit.period(), off: 0 }]
    :extra_blip => [Pulse { on: 40, off: 90 }, hit]
  }

  var heard = pulses[..at] + in_its_place + pulses[at + 1..]
  if glitch == :missing { heard[at - 1].off += hit.period() }
  heard
}

fn cut_in_three(length: Int, place: Percent, share: Percent) -> (Int, Int, Int) {
  first = length * place / 100
  second = (length - first) * share / 100
  (first, second, length - first - second)
}

// Each length is drawn from 1 µs to `longest`, and they last at least this long in all.
pub fn noise(length: Duration, seed: u32, longest: Int = 5000) -> List<Pulse> {
  var rng = random.new(seed), pulses = List<Pulse>(), left = length.micros()
  while left > 0 {
    (on, off) = (rng.between(1, longest), rng.between(1, longest))
    pulses.push(Pulse { on, off })
    left -= on + off
  }

  pulses
}

// Noise that looks like a start pulse at the usual unit of 500 µs.
pub const false_start = Pulse { on: 4000, off: 2000 }

// A little noise for a test to draw, with lengths that can pass for parts of a burst.
pub type HalfUnits = Int where 0 <= it <= 48
pub data StrayPulse { on: HalfUnits, off: HalfUnits }
pub type StrayPulses = List<StrayPulse> where it.size <= 3

pub fn StrayPulse.at_speed(self, unit: Int) -> Pulse {
  Pulse { on: @on * unit / 2, off: @off * unit / 2 }
}

// Each on-time gains `stretch` from its off-time, and then each length is out by up to `jitter`.
pub fn distorted(pulses: [Pulse], stretch: Int, jitter: Int = 0, seed: u32 = 0) -> List<Pulse> {
  var rng = random.new(seed)
  pulses.map(exact => Pulse {
    on: exact.on + stretch + rng.between(-jitter, jitter),
    off: exact.off - stretch + rng.between(-jitter, jitter),
  })
}

pub type Unit = Int where 100 <= it <= 5000
pub type StretchPercent = Int where -30 <= it <= 30
pub type CopyCount = Int where 1 <= it <= 5
pub data Transmission { message: Message, unit: Unit, stretch: StretchPercent, copies: CopyCount }

pub fn Transmission.stretch_micros(self) -> Int { @unit * @stretch / 100 }

// A moment's quiet, and then the burst with its stretch and jitter of a tenth of a unit. So its
// first start pulse is at index 9.
pub fn Transmission.as_heard(self, seed: u32) -> List<Pulse> {
  quiet(1ms) + distorted(@message.burst(@copies, @unit), @stretch_micros(), @unit / 10, seed)
}

// A receiver may be on whenever either sensor is, or hear only the later one while that's sending.
pub type Overlap = merged | drowned

// What's heard if the second sensor begins this long after the first.
pub fn Overlap.of(self, first: [Pulse], second: [Pulse], after: Duration) -> List<Pulse> {
  (from, until) = (after.micros(), (after + length_of(second)).micros())
  var spans = spans_of(second, from)
  for (rise, fall) in spans_of(first, 0) {
    match self {
      :merged => spans.push((rise, fall))
      :drowned => {
        if rise < from { spans.push((rise, min(fall, from))) }
        if fall > until { spans.push((max(rise, until), fall)) }
      }
    }
  }

  var heard = quiet(0s), at = 0
  for (rise, fall) in spans.sorted() {
    if rise > at {
      heard[heard.size - 1].off = rise - at
      heard.push(Pulse { on: fall - rise, off: 0 })
    } else if fall > at {
      heard[heard.size - 1].on += fall - at
    }

    at = max(at, fall)
  }

  heard[heard.size - 1].off = max(length_of(first).micros(), until) - at
  heard
}

// When each pulse goes on, and then off, in microseconds.
fn spans_of(pulses: [Pulse], from: Int) -> List<(Int, Int)> {
  var spans = List<(Int, Int)>(), at = from
  for one in pulses {
    if one.on > 0 { spans.push((at, at + one.on)) }
    at += one.on + one.off
  }

  spans
}
