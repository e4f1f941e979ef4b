// Makes a reading of each burst that has ended, and sees that none is read a second time.
//
// A burst that another one cuts off may still be going on underneath it. Its later copies can then
// follow the other's preamble, and so pass for a new burst.
import ./burst { Burst }
import ./frame { Bits, Frame, bit_count }
import ./outcome { Decoded, Reading, is_among }
import ./presence { Presence }
import ./timing { Pulse, Timing, preamble_pulses }

pub type EndedBursts {
  pub readonly decoded: Decoded = Decoded {},
  pub readonly cut_off: List<CutOff> = [],
}
  claim every earlier in @cut_off { is_among(earlier.frame, @decoded.readings) }

pub fn EndedBursts.new() -> EndedBursts { EndedBursts {} }

// Counts the burst as a reading or as unreadable, and returns the frame that its copies agreed on.
pub fn EndedBursts.add(edit self, burst: Burst, now: Moment) -> Frame? {
  some(found) = burst.frame() else {
    @decoded.unreadable_bursts += 1
    return none
  }

  if @cut_off.any(earlier => earlier.frame == found and earlier.is_continued_by(burst)) {
    // The copies were the earlier burst's, so it's the one that cut in which gave no reading.
    @decoded.unreadable_bursts += 1
  } else {
    @decoded.readings.push(Reading { at: burst.began, frame: found, unit: burst.timing.unit })
  }

  @cut_off.retain(earlier => earlier.frame != found)
  if burst.stage(now) != :over { @cut_off.push(CutOff.of(burst, found)) }
  found
}

// `is_covered` means that another burst is being sent, which may be drowning their copies.
pub fn EndedBursts.hear(edit self, pulse: Pulse, now: Moment, is_covered: Bool) {
  // Only those that weren't over are still listened for.
  claim every kept in @cut_off {
    any earlier in old @cut_off { earlier.frame == kept.frame and not earlier.is_over(now) }
  }

  @cut_off.retain(earlier => not earlier.is_over(now))
  for edit earlier in @cut_off { earlier.hear(pulse, now, is_covered) }
}

pub fn EndedBursts.finish(take self) -> Decoded { @decoded }

// A burst that had a frame, and wasn't over, when it ended. Its sensor may still be sending, so we
// go on listening for that frame at its own speed.
pub type CutOff {
  pub readonly frame: Frame,
  timing: Timing,
  presence: Presence,
  // This takes over from the burst's `last_whole_copy_began`. A cut-off doesn't look for start
  // pulses, so it moves on to the time of the last bit whenever the frame is heard again.
  frame_heard_at: Moment,
  latest_bits: Bits = 0,
}

fn CutOff.of(burst: Burst, found: Frame) -> CutOff {
  CutOff {
    frame: found,
    timing: burst.timing,
    presence: burst.presence,
    frame_heard_at: burst.last_whole_copy_began,
  }
}

pub fn CutOff.is_over(self, now: Moment) -> Bool {
  @presence.has_ended(@timing, now - @frame_heard_at, now)
}

fn CutOff.hear(edit self, pulse: Pulse, now: Moment, is_covered: Bool) {
  if @timing.bit(pulse, is_last: true) is some(is_one) {
    @latest_bits = (2 * @latest_bits + (if is_one { 1 } else { 0 })) % (1 << bit_count)
    if @latest_bits == @frame.bits {
      @frame_heard_at = now
      @presence = Presence { last_sign: now }
    }
  }

  if is_covered { @presence.last_sign = now }
  @presence.hear(@timing, pulse, now)
}

// A speed is learned from only this many units of a preamble.
const units_in_preamble = 2 * preamble_pulses

// Whether a later burst that gave the same frame is just the rest of this one. Two whole bursts in
// a row meet cleanly, but another sensor spoils a copy there, or sends a preamble at its own speed.
fn CutOff.is_continued_by(self, later: Burst) -> Bool {
  first = later.copies.first() else return false
  is_clean = later.opened_cleanly and first.began == later.began and first.bits == @frame.bits

  // The preamble was another sensor's if the copy's speed is nearer to this burst's than to it. A
  // margin of a twelfth lets the preamble's length be out by one unit in all, so that mere jitter
  // doesn't drop a real repeat.
  nearer_by = (first.unit - later.timing.unit).abs() - (first.unit - @timing.unit).abs()
  not is_clean or nearer_by > later.timing.unit / units_in_preamble
}
