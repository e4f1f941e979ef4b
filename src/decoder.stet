// Finds the bursts in a stream of pulses, and makes at most one reading of each.
//
// A burst is a preamble and then some copies of a frame. Many receivers hear noise whenever nobody
// is sending, so a burst doesn't wait for quiet. It ends at the next preamble, or once copies stop.
part one_burst, whole_burst

import ./copies
import ./frame { Bits, Frame, bit_count }
import ./timing { Microseconds, Pulse, Timing, preamble_pulses }

// `unit` is the speed that the burst was sent at.
pub data Reading { at: Moment, frame: Frame, unit: Microseconds }

// The oldest is first, and none is from outside the period.
pub spec fn are_in_order(readings: [Reading], from: Moment, until: Moment) -> Bool {
  from <= until
    and (every reading in readings { from <= reading.at <= until })
    and every later in 0..readings.size {
      every earlier in 0..later { readings[earlier].at <= readings[later].at }
    }
}

// A copy lasts 204 units, so this lets a burst fade out for three copies and come back.
const max_units_between_copies = 900

type Burst {
  began: Moment,
  timing: Timing,
  last_copy_began: Moment,
  arriving: PartialCopy?,
  copies: List<WholeCopy> = [],
  // The timing of the burst that this one cut short, if that gave no reading.
  interrupted: Timing?,
}

data PartialCopy { bits: u64 = 0, count: Size = 0 }

// `extra_bits` counts the bits that came straight after its last one.
data WholeCopy { bits: Bits, extra_bits: Size = 0 }

// A few extra bits may be its own, pushed along by noise. Many are more likely another sensor's.
fn WholeCopy.may_have_slipped(self) -> Bool { 1 <= @extra_bits <= 3 }

// A copy that has slipped can pass the checksum by chance, so one that may have is a last resort.
fn Burst.frame(self) -> Frame? {
  claim if @copies.first() is some(first) and @copies.all(one => one.bits == first.bits) {
    if frame.has_valid_checksum(first.bits) { result?.bits == first.bits }
  }

  sound = @copies.filter(one => not one.may_have_slipped())
  copies.agreed_frame(sound.map(one => one.bits))
    else copies.agreed_frame(@copies.map(one => one.bits))
}

fn Burst.is_over(self, now: Moment) -> Bool {
  now - @last_copy_began > max_units_between_copies * @timing.unit * 1us
}

// Six zeros are a square wave too, so the end of one copy and the start of the next can look like a
// slower burst's opening. One pulse is let off, since a copy's last bit may run into a pause.
fn Burst.goes_on_with(self, recent: [Pulse; preamble_pulses], next: Pulse) -> Bool {
  @timing.starts_copy(next)
    and recent.count(pulse => @timing.bit(pulse, is_last: false) is none) <= 1
}

// Six zeros and one long pulse of noise look like an opening too. If so, no copy arrives at the new
// speed, and the interrupted sender's next one still can.
fn Burst.resumed_by(self, pulse: Pulse) -> Timing? {
  earlier = try @interrupted
  is_last = @arriving?.count == bit_count - 1
  fits = @timing.starts_copy(pulse) or @timing.bit(pulse, is_last) is not none
  if @copies.is_empty() and not fits and earlier.starts_copy(pulse) { earlier } else { none }
}

// A pulse that isn't a bit spoils the copy that it's in, since the bits after it may have slipped.
fn Burst.hear(edit self, pulse: Pulse, now: Moment) {
  if @resumed_by(pulse) is some(earlier) { @timing = earlier }
  if @timing.starts_copy(pulse) {
    @last_copy_began = now
    @arriving = PartialCopy {}
    return
  }

  so_far = @arriving.take() else return
  is_last = so_far.count == bit_count - 1
  is_one = @timing.bit(pulse, is_last) else return
  if so_far.count == bit_count {
    @copies[@copies.size - 1].extra_bits += 1
    @arriving = so_far
    return
  }

  bits = (so_far.bits << 1) | (if is_one { 1 } else { 0 })
  if is_last { @copies.push(WholeCopy { bits }) }
  @arriving = PartialCopy { bits, count: so_far.count + 1 }
}

// A preamble that no copy has followed yet, as when the first start pulse is damaged. `misfits`
// counts the pulses since then that weren't bits.
type Preamble { timing: Timing, misfits: Size = 0 }
  // So quiet is never taken for its start pulse.
  claim @timing.unit > 0 and @timing.stretch >= -@timing.unit

// Enough for a glitch or two. With more, noise would often pass for a burst.
const max_misfits = 4

// What the bursts that have ended came to.
pub data Decoded { readings: List<Reading> = [], unreadable_bursts: Size = 0 }

// Returns whether the burst gave a reading.
fn Decoded.add(edit self, burst: Burst) -> Bool {
  if burst.frame() is some(agreed) {
    @readings.push(Reading { at: burst.began, frame: agreed, unit: burst.timing.unit })
    true
  } else {
    @unreadable_bursts += 1
    false
  }
}

pub type Decoder {
  pub readonly start: Moment,
  pub readonly now: Moment,
  recent: [Pulse; preamble_pulses] = [Pulse { on: 0, off: 0 }; preamble_pulses],
  oldest: RecentIndex = 0,
  preamble: Preamble? = none,
  burst: Burst? = none,
  decoded: Decoded = Decoded {},
}
  claim are_in_order(@decoded.readings, @start, @arriving_since() else @now)
  claim (@arriving_since() else @now) <= @now
  claim @preamble is none or @burst is none

type RecentIndex = Int where 0 <= it < preamble_pulses

pub fn Decoder.new(start: Moment) -> Decoder {
  claim result.burst_count() == 0
  claim result.start == start and result.now == start

  Decoder { start, now: start }
}

// When the burst that's still arriving began, if there is one.
spec fn Decoder.arriving_since(self) -> Moment? { @burst?.began }

// The readings are the ones that there were, and perhaps one of the burst that was arriving, timed
// by when that began. So no later pulse, however long, can make a reading look newer.
pub spec fn Decoder.leads_to(self, readings: [Reading]) -> Bool {
  had = @decoded.readings
  readings == had
    or (readings.last() is some(last) and readings == had + [last] and last.at == @arriving_since())
}

// Each burst so far is one reading, or is unreadable, or is still arriving.
pub spec fn Decoder.burst_count(self) -> Int {
  @decoded.readings.size + @decoded.unreadable_bursts + (if @burst is none { 0 } else { 1 })
}

// The newest pulse's age is 0.
spec fn Decoder.recent_pulse(self, age: RecentIndex) -> Pulse {
  @recent[if age < @oldest { @oldest - 1 - age } else { @oldest + preamble_pulses - 1 - age }]
}

// Returns the new burst's timing, if the pulse starts the first copy since a preamble.
pub fn Decoder.burst_opened_by(self, pulse: Pulse) -> Timing? {
  if timing.learn(@recent) is some(learned) and learned.starts_copy(pulse) {
    return if @burst is some(burst) and burst.goes_on_with(@recent, pulse) { none } else { learned }
  }

  if @preamble is some(waiting) and waiting.timing.starts_copy(pulse) {
    waiting.timing
  } else {
    none
  }
}

// A preamble waits through the bits of a copy whose start was missed, though its zeros may be a
// square wave too.
fn preamble_after(had: Preamble?, recent: [Pulse; preamble_pulses], newest: Pulse) -> Preamble? {
  if had is some(waiting) and waiting.timing.bit(newest, is_last: false) is not none { return had }
  if timing.learn(recent) is some(learned) { return Preamble { timing: learned } }
  waiting = try had
  if waiting.misfits < max_misfits {
    Preamble { ..waiting, misfits: waiting.misfits + 1 }
  } else {
    none
  }
}

pub fn Decoder.hear(edit self, pulse: Pulse) {
  // Only a preamble adds to the count, and by one, however many copies follow it.
  claim @burst_count()
    == (old self).burst_count() + (if (old self).burst_opened_by(pulse) is none { 0 } else { 1 })

  // The time is the start plus the lengths so far. A burst's time is what that was just before its
  // first copy, and it never changes.
  claim @start == old @start and @now == old @now + (pulse.on + pulse.off) * 1us
  claim if (old self).burst_opened_by(pulse) is not none {
    @arriving_since() == old @now
  } else {
    @arriving_since() is none or @arriving_since() == (old self).arriving_since()
  }

  claim (old self).leads_to(@decoded.readings)

  // A preamble is looked for in just the last six pulses.
  claim if @preamble is some(waiting) {
    waiting.timing == timing.learn(@recent) or waiting.timing == (old @preamble)?.timing
  }

  claim @recent_pulse(0) == pulse
  claim every age in 1..preamble_pulses { @recent_pulse(age) == (old self).recent_pulse(age - 1) }

  opened = @burst_opened_by(pulse)
  var interrupted: Timing? = none
  if @burst is some(burst) and (opened is not none or burst.is_over(@now)) {
    was_read = @decoded.add(burst)
    if not was_read and not burst.is_over(@now) { interrupted = burst.timing }
    @burst = none
  }

  if opened is some(learned) {
    @burst = Burst {
      began: @now,
      timing: learned,
      last_copy_began: @now,
      arriving: none,
      interrupted,
    }
  }

  if edit @burst is some(burst) { burst.hear(pulse, @now) }
  @recent[@oldest] = pulse
  @oldest = (@oldest + 1) % preamble_pulses
  @preamble = if @burst is none { preamble_after(@preamble, @recent, pulse) } else { none }
  @now += pulse.period() * 1us
}

pub fn Decoder.finish(take self) -> Decoded {
  claim result.readings.size + result.unreadable_bursts == (old self).burst_count()
  claim (old self).leads_to(result.readings)
  claim are_in_order(result.readings, old @start, old @now)

  if @burst is some(burst) { _ = @decoded.add(burst) }
  @decoded
}
