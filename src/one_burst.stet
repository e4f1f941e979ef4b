// Proves that a burst's copies can't be split into two bursts, whatever their bits are. The program
// calls none of this.
part of decoder

// A sensor as its receiver hears it. This describes the format, and calls none of the decoder.
pub data Sender { unit: Int, stretch: Int }
  where 1 <= unit <= 1_000_000 and -unit <= 2 * stretch <= unit

// Each length may be out by a quarter of a unit, and a pause of any length may follow.
spec fn Sender.sends(self, pulse: Pulse, on_units: Int, off_units: Int) -> Bool {
  -@unit <= 4 * (pulse.on - on_units * @unit - @stretch) <= @unit
    and -@unit <= 4 * (pulse.off - off_units * @unit + @stretch)
}

// A start, a zero, a one, or a fade that's at least as long as a bit.
spec fn Sender.sends_in_copy(self, pulse: Pulse) -> Bool {
  @sends(pulse, 8, 4)
    or @sends(pulse, 1, 3)
    or @sends(pulse, 3, 1)
    or (pulse.on == 0 and pulse.off >= 4 * @unit)
}

// Six zeros do pass as a square wave, but then no pulse of the copy is long enough to be its start.
proof fn copies_hold_no_opening(sender: Sender, recent: [Pulse; preamble_pulses], next: Pulse) {
  require sender.sends_in_copy(next)
  require (any pulse in recent { sender.sends(pulse, 8, 4) })
    or (every pulse in recent { sender.sends_in_copy(pulse) })

  claim if timing.learn(recent) is some(learned) { not learned.starts_copy(next) }
}

// Each of the recent pulses is part of a copy, unless a copy has started since.
spec fn Decoder.is_among_copies(self, sender: Sender) -> Bool {
  every age in 0..recent_pulses {
    sender.sends_in_copy(@lookout.recent[age])
      or any newer in 0..age { sender.sends(@lookout.recent[newer], 8, 4) }
  }
}

spec fn Decoder.is_waiting_for(self, start: Pulse) -> Bool {
  (@lookout.clean is some(waiting) and waiting.timing.starts_copy(start))
    or (@lookout.glitched is some(waiting) and waiting.timing.starts_copy(start))
}

// Whether the recent pulses would pass for the preamble of this start pulse.
spec fn Decoder.has_preamble_for(self, start: Pulse) -> Bool {
  (timing.learn(timing.six_of(@lookout.recent)) is some(learned) and learned.starts_copy(start))
    or (timing.learn_around_glitch(@lookout.recent) is some(learned) and learned.starts_copy(start))
}

// A start pulse is too long to be skipped as a glitch, at any speed that the next one would fit.
proof fn no_glitch_hides_an_opening(
  decoder: Decoder,
  sender: Sender,
  at: timing.Place,
  skipped: timing.Skipped,
  next: Pulse,
) {
  require decoder.is_among_copies(sender) and sender.sends_in_copy(next)
  require skipped > 0

  claim if timing.learn_skipping(decoder.lookout.recent, at, skipped) is some(learned) {
    not learned.starts_copy(next)
  }

  if not sender.sends(decoder.lookout.recent[at], 8, 4)
      and not sender.sends(decoder.lookout.recent[at + skipped - 1], 8, 4) {
    copies_hold_no_opening(sender, timing.six_of(decoder.lookout.recent, at, skipped), next)
  }
}

proof fn no_burst_opens(decoder: Decoder, sender: Sender, next: Pulse) {
  require decoder.is_among_copies(sender) and sender.sends_in_copy(next)

  claim not decoder.has_preamble_for(next)
  claim if not decoder.is_waiting_for(next) { decoder.burst_opened_by(next) is none }

  copies_hold_no_opening(sender, timing.six_of(decoder.lookout.recent), next)
  prove every at in 0..preamble_pulses {
    every skipped in 1..=timing.max_glitch_pulses {
      if timing.learn_skipping(decoder.lookout.recent, at, skipped) is some(learned) {
        not learned.starts_copy(next)
      }
    }
  } by {
    no_glitch_hides_an_opening(decoder, sender, at, skipped, next)
  }
}

// Whatever the decoder has heard before, the copies in a burst add at most one to its count, and so
// give at most one reading. `rest` is what follows their first start pulse. It can be in any order,
// so bits may be wrong or lost too.
pub fn copies_make_one_burst(
  take decoder: Decoder,
  sender: Sender,
  first: Pulse,
  rest: [Pulse],
) -> ProofOnly<Bool> {
  proved require sender.sends(first, 8, 4) and every pulse in rest { sender.sends_in_copy(pulse) }
  claim result

  spec before = decoder.burst_count()
  decoder.hear(first)

  // Once the copies are part of any burst, even an earlier sensor's, they never open another,
  // unless their preamble is waiting under an earlier burst that may be just noise.
  spec may_open =
    decoder.burst?.lets_preambles_wait(decoder.now) != false and decoder.burst_count() == before
  spec most = decoder.burst_count() + (if may_open { 1 } else { 0 })
  prove every later in rest { not decoder.has_preamble_for(later) }

  for pulse in rest {
    // This is the rule itself. The rest of the loop shows that no preamble is left waiting.
    invariant decoder.burst_count() <= most and decoder.is_among_copies(sender)
    invariant if decoder.burst_count() == most {
      every later in rest { not decoder.is_waiting_for(later) }
    }

    proof no_burst_opens(decoder, sender, pulse)
    decoder.hear(pulse)
    prove decoder.is_among_copies(sender)
    prove every later in rest { not decoder.has_preamble_for(later) } by {
      no_burst_opens(decoder, sender, later)
    }
  }

  proof_only(decoder.burst_count() <= most and most <= before + 1)
}
