// Watches the pulses for a preamble, and for the start pulse that makes it a burst's opening.
import ./presence
import ./timing { Pulse, Recent, Timing, recent_pulses }

// `is_late` means that other pulses came between the preamble and the start pulse.
pub data Opening { timing: Timing, is_late: Bool, had_glitch: Bool }

// The latest pulses, and the preambles that are still waiting for a start pulse.
pub type Lookout {
  pub readonly recent: Recent = [Pulse { on: 0, off: 0 }; recent_pulses],
  pub readonly clean: Preamble? = none,
  // This one may have a glitch. Noise passes for that more easily, so it waits beside the other.
  pub readonly glitched: Preamble? = none,
}

pub fn Lookout.new() -> Lookout { Lookout {} }

// Returns none unless the pulse starts the first copy since a preamble. A clean preamble is
// preferred to one with a glitch, and then the one just before the pulse to one that has waited.
pub fn Lookout.opening_at(self, pulse: Pulse) -> Opening? {
  var around_glitch: Timing? = none
  if timing.may_follow_preamble(@recent, pulse) {
    if if_started_by(timing.learn(timing.six_of(@recent)), pulse) is some(learned) {
      return Opening { timing: learned, is_late: false, had_glitch: false }
    }

    around_glitch = if_started_by(timing.learn_around_glitch(@recent), pulse)
  }

  // Noise before the preamble may have skewed the one that's waiting, so newer pulses come first.
  if if_started_by(@clean?.timing, pulse) is some(waiting) {
    return Opening { timing: around_glitch else waiting, is_late: true, had_glitch: false }
  }

  learned = try (around_glitch else if_started_by(@glitched?.timing, pulse))
  Opening { timing: learned, is_late: around_glitch is none, had_glitch: true }
}

fn if_started_by(candidate: Timing?, pulse: Pulse) -> Timing? {
  if candidate is some(learned) and learned.starts_copy(pulse) { learned } else { none }
}

pub fn Lookout.hear(edit self, pulse: Pulse, lets_preambles_wait: Bool) {
  @recent = timing.after(@recent, pulse)
  if lets_preambles_wait {
    @clean = preamble_after(@clean, timing.learn(timing.six_of(@recent)), pulse)
    @glitched = glitched_preamble_after(@glitched, @recent)
  } else {
    @stop_waiting()
  }
}

pub fn Lookout.stop_waiting(edit self) {
  @clean = none
  @glitched = none
}

pub spec fn Lookout.has_none_waiting(self) -> Bool { @clean is none and @glitched is none }

// The recent pulses have moved on by this one. A preamble is looked for in just the last six, or
// eight if it has a glitch, and one that was already waiting stays only if no burst has opened.
pub spec fn Lookout.follows(self, before: Lookout, pulse: Pulse, has_opened: Bool) -> Bool {
  @recent[0] == pulse
    and (every age in 1..recent_pulses { @recent[age] == before.recent[age - 1] })
    and (if @clean is some(waiting) {
      waiting.timing == timing.learn(timing.six_of(@recent))
        or (waiting.timing == before.clean?.timing and not has_opened)
    })
    and if @glitched is some(waiting) {
      waiting.timing == timing.learn(timing.six_of(@recent))
        or waiting.timing == timing.learn_around_glitch(@recent)
        or (waiting.timing == before.glitched?.timing and not has_opened)
    }
}

// A preamble that no copy has followed yet, as when the first start pulse is damaged. `misfits`
// counts the pulses since then that weren't bits.
pub type Preamble { pub readonly timing: Timing, misfits: Size = 0, waited: Duration = 0s }
  // So quiet is never taken for its start pulse.
  claim @timing.unit > 0 and @timing.stretch >= -@timing.unit

// Enough for a glitch or two. With more, noise would often pass for a burst.
const max_misfits = 4

// It waits for its first copy no longer than a burst would for its next.
fn Preamble.after(self, pulse: Pulse) -> Preamble? {
  misfits = @misfits + (if @timing.bit(pulse, is_last: false) is none { 1 } else { 0 })
  waited = @waited + pulse.period() * 1us
  is_stale = @timing.is_longer(waited, presence.max_units_between_copies)
  if is_stale or misfits > max_misfits { none } else { Preamble { ..self, misfits, waited } }
}

// A preamble waits through the bits of a copy whose start was missed, though its zeros may be a
// square wave too.
fn preamble_after(had: Preamble?, learned: Timing?, newest: Pulse) -> Preamble? {
  proved require if learned is some(fresh) { fresh.unit > 0 and fresh.stretch >= -fresh.unit }

  if learned is some(fresh) and had?.timing.is_plainly_bit(newest) != true {
    return Preamble { timing: fresh }
  }

  had?.after(newest)
}

// Zeros with a glitch after them pass for a preamble at half the speed of the one that's waiting.
fn glitched_preamble_after(had: Preamble?, recent: Recent) -> Preamble? {
  learned = timing.learn(timing.six_of(recent)) else timing.learn_around_glitch(recent)
  may_be_zeros =
    had is some(waiting) and learned is some(fresh) and 2 * fresh.unit >= 3 * waiting.timing.unit
  preamble_after(had, if may_be_zeros { none } else { learned }, recent[0])
}
