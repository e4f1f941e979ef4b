// What can happen to pulses between a sensor and its receiver, for tests.
import ./timing { Pulse }

pub type Percent = Int where 1 <= it <= 99

// The ways to damage one pulse. A spike's or a dropout's first number says where it falls, and its
// second how much of the rest it takes.
pub type Glitch =
  | spike(Percent, Percent)    // The signal comes on for a moment in the gap.
  | dropout(Percent, Percent)  // It goes off for a moment in the pulse.
  | missing                    // It never comes on, so the gap before the pulse is longer.
  | faded                      // It never comes on, and the receiver saves that as a quiet line.
  | run_together               // It never goes off.
  | lost                       // The pulse isn't saved, so its time is lost too.
  | extra_blip                 // A tiny pulse is saved before it, which adds time.

// The three that README.md says a preamble survives.
pub type PreambleGlitch = Glitch where it is :spike(_, _) | :dropout(_, _) | :missing

// These leave the pulse before alone, so one in a first start pulse doesn't damage the preamble.
pub type ContainedGlitch = Glitch where it != :missing

// Each of these is in the middle of its gap or its pulse.
pub const short_spike: Glitch = :spike(47, 11)
pub const short_dropout: Glitch = :dropout(50, 5)
pub const long_dropout: Glitch = :dropout(33, 50)

pub fn with_glitch(pulses: [Pulse], at: Size, glitch: Glitch) -> List<Pulse> {
  hit = pulses[at]
  in_its_place: List<Pulse> = match glitch {
    :spike(place, share) => {
      (before, spike, after) = cut_in_three(hit.off, place, share)
      [Pulse { on: hit.on, off: before }, Pulse { on: spike, off: after }]
    }
    :dropout(place, share) => {
      (before, dropout, after) = cut_in_three(hit.on, place, share)
      [Pulse { on: before, off: dropout }, Pulse { on: after, off: hit.off }]
    }
    :missing | :lost => []
    :faded => [Pulse { on: 0, off: hit.period() }]
    :run_together => [Pulse { on: hit.period(), off: 0 }]
    :extra_blip => [Pulse { on: 40, off: 90 }, hit]
  }

  var heard = pulses[..at] + in_its_place + pulses[at + 1..]
  if glitch == :missing { heard[at - 1].off += hit.period() }
  heard
}

fn cut_in_three(length: Int, place: Percent, share: Percent) -> (Int, Int, Int) {
  first = length * place / 100
  second = (length - first) * share / 100
  (first, second, length - first - second)
}
