// Whether a sensor may still be sending its burst. Many receivers hear noise once it has stopped,
// and that can look like the start of a copy, so such signs count only for a while.
import ./timing { Pulse, Timing }

// A copy lasts 204 units, so this lets a burst fade out for three copies and come back.
pub const max_units_between_copies = 900

// Noise can pass for broken copies without end, so a burst is given up after two dozen of those.
const max_units_between_whole_copies = 5000

pub data Presence {
  last_sign: Moment,  // It may have been noise.
  has_paused: Bool = false,
}

// Another sensor's signal can lengthen this one's pulses, but not its gaps. So until there's a gap
// that no copy has room for, any long pulse may hide the start of a copy.
pub fn Presence.hear(edit self, speed: Timing, pulse: Pulse, now: Moment) {
  if not @has_paused and pulse.on - speed.stretch >= 6 * speed.unit { @last_sign = now }
  if pulse.off + speed.stretch > 5 * speed.unit { @has_paused = true }
}

pub fn Presence.has_ended(self, speed: Timing, since_whole_copy: Duration, now: Moment) -> Bool {
  speed.is_longer(now - @last_sign, max_units_between_copies)
    or speed.is_longer(since_whole_copy, max_units_between_whole_copies)
}
