// Whether a sensor is still sending its burst. Many receivers hear noise once it has stopped, and
// that can look like the start of a copy, so only a whole copy settles it.
import ./timing { Pulse, Timing }

// A copy lasts 204 units, so this lets a burst fade out for three copies and come back.
pub const max_units_between_copies = 900

// Noise can pass for broken copies without end, so a burst is given up after two dozen of those.
const max_units_between_whole_copies = 5000

pub data Presence {
  last_certain: Moment,
  last_sign: Moment,  // This one may have been noise.
  has_paused: Bool = false,
}

pub fn Presence.certain_at(at: Moment) -> Presence { Presence { last_certain: at, last_sign: at } }

// Another sensor's signal can lengthen this one's pulses, but not its gaps. So until there's a gap
// that no copy has room for, any long pulse may hide the start of a copy.
pub fn Presence.hear(edit self, speed: Timing, pulse: Pulse, now: Moment) {
  if not @has_paused and pulse.on - speed.stretch >= 6 * speed.unit { @last_sign = now }
  if pulse.off + speed.stretch > 5 * speed.unit { @has_paused = true }
}

pub fn Presence.is_overdue(self, speed: Timing, now: Moment) -> Bool {
  speed.is_longer(now - @last_certain, max_units_between_copies)
}

pub fn Presence.is_over(self, speed: Timing, now: Moment) -> Bool {
  speed.is_longer(now - @last_sign, max_units_between_copies)
    or speed.is_longer(now - @last_certain, max_units_between_whole_copies)
}
