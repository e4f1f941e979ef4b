// One burst, from its first start pulse until it ends. It collects the copies that arrive whole.
import ./copies
import ./frame { Bits, Frame, bit_count }
import ./presence { Presence }
import ./timing { Pulse, Recent, Timing, preamble_pulses }

pub type Burst {
  pub readonly began: Moment,
  pub readonly timing: Timing,
  // The timing to go back to, if it turns out that noise opened this burst inside another.
  fallback: Timing?,
  pub readonly had_glitch: Bool,
  // Little but its preamble lay between the last whole copy, whoever sent that, and its start.
  pub readonly opened_cleanly: Bool,
  pub readonly presence: Presence,
  pub readonly last_copy_began: Moment,
  // Until there's a whole copy, this is when the burst began.
  pub readonly last_whole_copy_began: Moment,
  pub readonly arriving: PartialCopy? = none,
  pub readonly copies: List<WholeCopy> = [],
}

pub data PartialCopy { bits: u64 = 0, count: Size = 0 }

// `unit` goes by its own length. `extra_bits` counts the bits that came straight after its last.
pub data WholeCopy { began: Moment, bits: Bits, unit: Int, extra_bits: Size = 0 }

pub fn Burst.new(
  began: Moment,
  speed: Timing,
  fallback: Timing?,
  had_glitch: Bool,
  opened_cleanly: Bool,
) -> Burst {
  Burst {
    began,
    timing: speed,
    fallback,
    had_glitch,
    opened_cleanly,
    presence: Presence { last_sign: began },
    last_copy_began: began,
    last_whole_copy_began: began,
  }
}

// Noise can pass for start pulses, so only a whole copy puts an overdue burst back on time.
pub type Stage =
  | on_time  // The burst, or a whole copy of it, began within the last 900 units.
  | overdue  // That was longer ago, but there are still signs of its sensor.
  | over     // Those signs have stopped, or have gone on for too long with no whole copy.

pub fn Burst.stage(self, now: Moment) -> Stage {
  waited = now - @last_whole_copy_began
  if not @timing.is_longer(waited, presence.max_units_between_copies) { return :on_time }
  if @presence.has_ended(@timing, waited, now) { :over } else { :overdue }
}

// Such a burst may be just noise, so a real preamble could be arriving inside it.
pub fn Burst.lets_preambles_wait(self, now: Moment) -> Bool {
  @had_glitch or @stage(now) != :on_time
}

// Whether a sensor is plainly transmitting. Noise can open a burst, so until there's a whole copy,
// that takes bits among the recent pulses.
pub fn Burst.holds_the_air(self, recent: Recent, now: Moment) -> Bool {
  if @stage(now) != :on_time { return false }
  if not @copies.is_empty() { return true }
  recent.count(pulse => @timing.bit(pulse, is_last: false) is not none) > timing.max_glitch_pulses
}

// Six zeros are a square wave too, so the end of one copy and the start of the next can look like a
// slower burst's opening. One pulse is let off, since a copy's last bit may run into a pause.
pub fn Burst.reads_as_next_copy(self, before: [Pulse; preamble_pulses], start: Pulse) -> Bool {
  @timing.starts_copy(start)
    and before.count(pulse => @timing.bit(pulse, is_last: false) is none) <= 1
}

pub fn Burst.hear(edit self, pulse: Pulse, now: Moment) {
  if @fallback_for(pulse) is some(earlier) { @timing = earlier }
  if @timing.starts_copy(pulse) { @start_copy(now) } else { @extend_copy(pulse, now) }
  @presence.hear(@timing, pulse, now)
}

// Six zeros and one long pulse of noise look like an opening too. If so, no copy arrives at the new
// speed, and the earlier sender's next one still can.
fn Burst.fallback_for(self, pulse: Pulse) -> Timing? {
  earlier = try @fallback
  is_last = @arriving?.count == bit_count - 1
  fits = @timing.starts_copy(pulse) or @timing.bit(pulse, is_last) is not none
  if @copies.is_empty() and not fits and earlier.starts_copy(pulse) { earlier } else { none }
}

fn Burst.start_copy(edit self, now: Moment) {
  // A long run of broken copies is worth waiting through only for the sake of a valid one.
  if @stage(now) == :on_time or not @is_last_copy_valid() { @presence.last_sign = now }
  @last_copy_began = now
  @arriving = PartialCopy {}
}

fn Burst.is_last_copy_valid(self) -> Bool {
  @copies.last() is some(last) and frame.has_valid_checksum(last.bits)
}

// A start pulse lasts 12 units, and a bit 4.
const units_before_last_bit = 12 + 4 * (bit_count - 1)

// A pulse that isn't a bit spoils the copy that it's in, since the bits after it may have slipped.
fn Burst.extend_copy(edit self, pulse: Pulse, now: Moment) {
  so_far = @arriving.take() else return
  is_last = so_far.count == bit_count - 1
  is_one = @timing.bit(pulse, is_last) else return
  if so_far.count == bit_count {
    @copies[@copies.size - 1].extra_bits += 1
    @arriving = so_far
    return
  }

  bits = (so_far.bits << 1) | (if is_one { 1 } else { 0 })
  if is_last {
    unit = (now - @last_copy_began).micros() / units_before_last_bit
    @copies.push(WholeCopy { began: @last_copy_began, bits, unit })
    @last_whole_copy_began = @last_copy_began
    @presence = Presence { last_sign: @last_copy_began }
  }

  @arriving = PartialCopy { bits, count: so_far.count + 1 }
}

// A copy that has slipped can pass the checksum by chance, so one that may have is a last resort.
pub fn Burst.frame(self) -> Frame? {
  claim if @copies.first() is some(first) and @copies.all(one => one.bits == first.bits) {
    if frame.has_valid_checksum(first.bits) { result?.bits == first.bits }
  }

  sound = @copies.filter(one => not one.may_have_slipped())
  copies.agreed_frame(sound.map(one => one.bits))
    else copies.agreed_frame(@copies.map(one => one.bits))
}

// A few extra bits may be its own, pushed along by noise. Many are more likely another sensor's.
fn WholeCopy.may_have_slipped(self) -> Bool { 1 <= @extra_bits <= 3 }
