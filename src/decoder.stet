// Finds the bursts in a stream of pulses, and makes at most one reading of each.
//
// A burst is a preamble and then some copies of a frame. Many receivers hear noise whenever nobody
// is sending, so a burst doesn't wait for quiet. It ends at the next preamble, or once copies stop.
part one_burst, whole_burst

import ./copies
import ./frame { Bits, Frame, bit_count }
import ./presence { Presence }
import ./timing { Microseconds, Pulse, Recent, Timing, preamble_pulses, recent_pulses }

// `unit` is the speed that the burst was sent at.
pub data Reading { at: Moment, frame: Frame, unit: Microseconds }

// The oldest is first, and none is from outside the period.
pub spec fn are_in_order(readings: [Reading], from: Moment, until: Moment) -> Bool {
  from <= until
    and (every reading in readings { from <= reading.at <= until })
    and every later in 0..readings.size {
      every earlier in 0..later { readings[earlier].at <= readings[later].at }
    }
}

spec fn is_among(sent: Frame, readings: [Reading]) -> Bool {
  any reading in readings { reading.frame == sent }
}

type Burst {
  began: Moment,
  timing: Timing,
  presence: Presence,
  last_copy_began: Moment,
  arriving: PartialCopy?,
  copies: List<WholeCopy> = [],
  // The timing of the burst or preamble that this one cut short, if that gave no reading.
  interrupted: Timing?,
  had_glitch: Bool,
  // Little but its preamble lay between the last whole copy, whoever sent that, and its start.
  opened_cleanly: Bool,
}

data PartialCopy { bits: u64 = 0, count: Size = 0 }

const units_before_last_bit = 12 + 4 * (bit_count - 1)

// `unit` goes by its own length. `extra_bits` counts the bits that came straight after its last.
data WholeCopy { began: Moment, bits: Bits, unit: Int, extra_bits: Size = 0 }

// A few extra bits may be its own, pushed along by noise. Many are more likely another sensor's.
fn WholeCopy.may_have_slipped(self) -> Bool { 1 <= @extra_bits <= 3 }

// A copy that has slipped can pass the checksum by chance, so one that may have is a last resort.
fn Burst.frame(self) -> Frame? {
  claim if @copies.first() is some(first) and @copies.all(one => one.bits == first.bits) {
    if frame.has_valid_checksum(first.bits) { result?.bits == first.bits }
  }

  sound = @copies.filter(one => not one.may_have_slipped())
  copies.agreed_frame(sound.map(one => one.bits))
    else copies.agreed_frame(@copies.map(one => one.bits))
}

fn Burst.is_overdue(self, now: Moment) -> Bool { @presence.is_overdue(@timing, now) }

fn Burst.is_over(self, now: Moment) -> Bool { @presence.is_over(@timing, now) }

// A long run of broken copies is worth waiting through only for the sake of a valid one.
fn Burst.awaits_copy(self, now: Moment) -> Bool {
  last = @copies.last() else return true
  not @is_overdue(now) or not frame.has_valid_checksum(last.bits)
}

// Noise can open a burst, or keep one open with what look like start pulses. So this goes by whole
// copies, and until there is one, by bits.
fn Burst.is_still_sent(self, recent: Recent, now: Moment) -> Bool {
  if @is_overdue(now) { return false }
  if not @copies.is_empty() { return true }
  recent.count(pulse => @timing.bit(pulse, is_last: false) is not none) > timing.max_glitch_pulses
}

fn Burst.may_be_noise(self, now: Moment) -> Bool { @had_glitch or @is_overdue(now) }

// Six zeros are a square wave too, so the end of one copy and the start of the next can look like a
// slower burst's opening. One pulse is let off, since a copy's last bit may run into a pause.
fn Burst.goes_on_with(self, recent: [Pulse; preamble_pulses], next: Pulse) -> Bool {
  @timing.starts_copy(next)
    and recent.count(pulse => @timing.bit(pulse, is_last: false) is none) <= 1
}

// Six zeros and one long pulse of noise look like an opening too. If so, no copy arrives at the new
// speed, and the interrupted sender's next one still can.
fn Burst.resumed_by(self, pulse: Pulse) -> Timing? {
  earlier = try @interrupted
  is_last = @arriving?.count == bit_count - 1
  fits = @timing.starts_copy(pulse) or @timing.bit(pulse, is_last) is not none
  if @copies.is_empty() and not fits and earlier.starts_copy(pulse) { earlier } else { none }
}

// A pulse that isn't a bit spoils the copy that it's in, since the bits after it may have slipped.
fn Burst.hear(edit self, pulse: Pulse, now: Moment) {
  if @resumed_by(pulse) is some(earlier) { @timing = earlier }
  if @timing.starts_copy(pulse) {
    if @awaits_copy(now) { @presence.last_sign = now }
    @last_copy_began = now
    @arriving = PartialCopy {}
    return
  }

  so_far = @arriving.take() else return
  is_last = so_far.count == bit_count - 1
  is_one = @timing.bit(pulse, is_last) else return
  if so_far.count == bit_count {
    @copies[@copies.size - 1].extra_bits += 1
    @arriving = so_far
    return
  }

  bits = (so_far.bits << 1) | (if is_one { 1 } else { 0 })
  if is_last {
    unit = (now - @last_copy_began).micros() / units_before_last_bit
    @copies.push(WholeCopy { began: @last_copy_began, bits, unit })
    @presence = Presence.certain_at(@last_copy_began)
  }

  @arriving = PartialCopy { bits, count: so_far.count + 1 }
}

// A preamble that no copy has followed yet, as when the first start pulse is damaged. `misfits`
// counts the pulses since then that weren't bits.
type Preamble { timing: Timing, misfits: Size = 0, waited: Duration = 0s }
  // So quiet is never taken for its start pulse.
  claim @timing.unit > 0 and @timing.stretch >= -@timing.unit

// Enough for a glitch or two. With more, noise would often pass for a burst.
const max_misfits = 4

// It waits for its first copy no longer than a burst would for its next.
fn Preamble.after(self, pulse: Pulse) -> Preamble? {
  misfits = @misfits + (if @timing.bit(pulse, is_last: false) is none { 1 } else { 0 })
  waited = @waited + pulse.period() * 1us
  is_stale = @timing.is_longer(waited, presence.max_units_between_copies)
  if is_stale or misfits > max_misfits { none } else { Preamble { ..self, misfits, waited } }
}

// A burst that had given its reading when another began. Its sensor may still be sending, so we
// go on listening for its frame at its own speed.
type CutOff { frame: Frame, timing: Timing, presence: Presence, latest_bits: Bits = 0 }

// It's covered while another burst is being sent, since that may be drowning its copies.
fn CutOff.hear(edit self, pulse: Pulse, now: Moment, is_covered: Bool) {
  if @timing.bit(pulse, is_last: true) is some(is_one) {
    @latest_bits = (2 * @latest_bits + (if is_one { 1 } else { 0 })) % (1 << bit_count)
    if @latest_bits == @frame.bits { @presence = Presence.certain_at(now) }
  }

  if is_covered { @presence.last_sign = now }
  @presence.hear(@timing, pulse, now)
}

// Whether a later burst that gave the same frame is just the rest of this one. Two whole bursts in
// a row meet cleanly, but another sensor spoils a copy there, or sends a preamble at its own speed.
fn CutOff.goes_on_in(self, later: Burst) -> Bool {
  first = later.copies.first() else return false
  is_clean = later.opened_cleanly and first.began == later.began and first.bits == @frame.bits
  nearer_by = (first.unit - later.timing.unit).abs() - (first.unit - @timing.unit).abs()
  not is_clean or nearer_by > later.timing.unit / 12
}

// What the bursts that have ended came to.
pub data Decoded { readings: List<Reading> = [], unreadable_bursts: Size = 0 }

pub type Decoder {
  pub readonly start: Moment,
  pub readonly now: Moment,
  recent: Recent = [Pulse { on: 0, off: 0 }; recent_pulses],
  preamble: Preamble? = none,
  // This one may have a glitch. Noise passes for that more easily, so it waits beside the other.
  glitched_preamble: Preamble? = none,
  burst: Burst? = none,
  cut_off: List<CutOff> = [],
  pulses_since_whole_copy: Size = 0,
  decoded: Decoded = Decoded {},
}
  claim are_in_order(@decoded.readings, @start, @arriving_since() else @now)
  claim (@arriving_since() else @now) <= @now
  claim every earlier in @cut_off { is_among(earlier.frame, @decoded.readings) }
  claim if @burst?.may_be_noise(@now) == false { @preamble is none and @glitched_preamble is none }

pub fn Decoder.new(start: Moment) -> Decoder {
  claim result.burst_count() == 0
  claim result.start == start and result.now == start

  Decoder { start, now: start }
}

// When the burst that's still arriving began, if there is one.
spec fn Decoder.arriving_since(self) -> Moment? { @burst?.began }

// The readings are the ones that there were, and perhaps one of the burst that was arriving, timed
// by when that began. So no later pulse, however long, can make a reading look newer.
pub spec fn Decoder.leads_to(self, readings: [Reading]) -> Bool {
  had = @decoded.readings
  readings == had
    or (readings.last() is some(last) and readings == had + [last] and last.at == @arriving_since())
}

// Each burst so far is one reading, or is unreadable, or is still arriving.
pub spec fn Decoder.burst_count(self) -> Int {
  @decoded.readings.size + @decoded.unreadable_bursts + (if @burst is none { 0 } else { 1 })
}

// `is_late` means that other pulses came between the preamble and this start pulse.
pub data Opening { timing: Timing, is_late: Bool, had_glitch: Bool }

// Returns none unless the pulse starts the first copy since a preamble.
pub fn Decoder.burst_opened_by(self, pulse: Pulse) -> Opening? {
  var around_glitch: Timing? = none
  if timing.may_follow_preamble(@recent, pulse) {
    six = timing.six_of(@recent)
    if if_started_by(timing.learn(six), pulse) is some(learned) {
      if @burst is some(burst) and burst.goes_on_with(six, pulse) { return none }
      return Opening { timing: learned, is_late: false, had_glitch: false }
    }

    around_glitch = if_started_by(timing.learn_around_glitch(@recent), pulse)
  }

  // Noise before the preamble may have skewed the one that's waiting, so newer pulses come first.
  if if_started_by(@preamble?.timing, pulse) is some(waiting) {
    return Opening { timing: around_glitch else waiting, is_late: true, had_glitch: false }
  }

  learned = try (around_glitch else if_started_by(@glitched_preamble?.timing, pulse))
  if @burst is some(burst) and burst.is_still_sent(@recent, @now) { return none }
  Opening { timing: learned, is_late: around_glitch is none, had_glitch: true }
}

fn if_started_by(candidate: Timing?, pulse: Pulse) -> Timing? {
  if candidate is some(learned) and learned.starts_copy(pulse) { learned } else { none }
}

// A preamble waits through the bits of a copy whose start was missed, though its zeros may be a
// square wave too.
fn preamble_after(had: Preamble?, learned: Timing?, newest: Pulse) -> Preamble? {
  proved require if learned is some(fresh) { fresh.unit > 0 and fresh.stretch >= -fresh.unit }

  if learned is some(fresh) and had?.timing.is_plainly_bit(newest) != true {
    return Preamble { timing: fresh }
  }

  had?.after(newest)
}

// Zeros with a glitch after them pass for a preamble at half the speed of the one that's waiting.
fn glitched_preamble_after(had: Preamble?, recent: Recent) -> Preamble? {
  learned = timing.learn(timing.six_of(recent)) else timing.learn_around_glitch(recent)
  may_be_zeros =
    had is some(waiting) and learned is some(fresh) and 2 * fresh.unit >= 3 * waiting.timing.unit
  preamble_after(had, if may_be_zeros { none } else { learned }, recent[0])
}

// Returns the frame that the burst's copies agreed on. If those were the rest of an earlier burst,
// it's the burst which cut in that gave no reading.
fn Decoder.end_burst(edit self) -> Frame? {
  burst = try @burst.take()
  some(found) = burst.frame() else {
    @decoded.unreadable_bursts += 1
    return none
  }

  if @cut_off.any(earlier => earlier.frame == found and earlier.goes_on_in(burst)) {
    @decoded.unreadable_bursts += 1
  } else {
    @decoded.readings.push(Reading { at: burst.began, frame: found, unit: burst.timing.unit })
  }

  @cut_off.retain(earlier => earlier.frame != found)
  if not burst.is_over(@now) {
    @cut_off.push(CutOff { frame: found, timing: burst.timing, presence: burst.presence })
  }

  found
}

// With fewer pulses, the "preamble" was the end of that copy. With more, they may hide another.
fn Decoder.has_just_a_preamble_since_copy(self) -> Bool {
  preamble_pulses <= @pulses_since_whole_copy < bit_count
}

fn Decoder.follow_cut_off(edit self, pulse: Pulse) {
  is_covered = @burst?.is_still_sent(@recent, @now) == true
  @cut_off.retain(earlier => not earlier.presence.is_over(earlier.timing, @now))
  for edit earlier in @cut_off { earlier.hear(pulse, @now, is_covered) }
}

pub fn Decoder.hear(edit self, pulse: Pulse) {
  // Only a preamble adds to the count, and by one, however many copies follow it.
  claim @burst_count()
    == (old self).burst_count() + (if (old self).burst_opened_by(pulse) is none { 0 } else { 1 })

  // The time is the start plus the lengths so far. A burst's time is what that was just before its
  // first copy, and it never changes.
  claim @start == old @start and @now == old @now + (pulse.on + pulse.off) * 1us
  claim if (old self).burst_opened_by(pulse) is not none {
    @arriving_since() == old @now
  } else {
    @arriving_since() is none or @arriving_since() == (old self).arriving_since()
  }

  claim (old self).leads_to(@decoded.readings)

  // A preamble is looked for in just the last six pulses, or eight if it has a glitch.
  claim if @preamble is some(waiting) {
    waiting.timing == timing.learn(timing.six_of(@recent))
      or (waiting.timing == (old @preamble)?.timing and (old self).burst_opened_by(pulse) is none)
  }

  claim if @glitched_preamble is some(waiting) {
    waiting.timing == timing.learn(timing.six_of(@recent))
      or waiting.timing == timing.learn_around_glitch(@recent)
      or (waiting.timing == (old @glitched_preamble)?.timing
        and (old self).burst_opened_by(pulse) is none)
  }

  claim @recent[0] == pulse
  claim every age in 1..recent_pulses { @recent[age] == (old @recent)[age - 1] }

  opened = @burst_opened_by(pulse)
  var interrupted = if opened?.had_glitch == true { @preamble?.timing } else { none }
  if @burst is some(burst) and (opened is not none or burst.is_over(@now)) {
    cut_short = if burst.is_over(@now) { none } else { burst.timing }
    found = @end_burst()
    if found is none { interrupted = cut_short else interrupted }
  }

  if not @cut_off.is_empty() { @follow_cut_off(pulse) }

  if opened is some(opening) {
    @burst = Burst {
      began: @now,
      timing: opening.timing,
      presence: Presence.certain_at(@now),
      last_copy_began: @now,
      arriving: none,
      interrupted,
      had_glitch: opening.had_glitch,
      opened_cleanly: not opening.is_late and @has_just_a_preamble_since_copy(),
    }

    @preamble = none
    @glitched_preamble = none
  }

  if pulse.on > 0 { @pulses_since_whole_copy += 1 }
  if edit @burst is some(burst) {
    had = burst.copies.size
    burst.hear(pulse, @now)
    burst.presence.hear(burst.timing, pulse, @now)
    if burst.copies.size > had { @pulses_since_whole_copy = 0 }
  }

  @recent = timing.after(@recent, pulse)
  @now += pulse.period() * 1us

  // A burst that may be just noise doesn't keep a preamble from waiting.
  if @burst?.may_be_noise(@now) == false {
    @preamble = none
    @glitched_preamble = none
  } else {
    @preamble = preamble_after(@preamble, timing.learn(timing.six_of(@recent)), pulse)
    @glitched_preamble = glitched_preamble_after(@glitched_preamble, @recent)
  }
}

pub fn Decoder.finish(take self) -> Decoded {
  claim result.readings.size + result.unreadable_bursts == (old self).burst_count()
  claim (old self).leads_to(result.readings)
  claim are_in_order(result.readings, old @start, old @now)

  _ = @end_burst()
  @decoded
}
