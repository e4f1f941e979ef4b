// Finds the bursts in a stream of pulses, and makes at most one reading of each.
//
// A burst is a preamble and then some copies of a frame. Many receivers hear noise whenever nobody
// is sending, so a burst doesn't wait for quiet. This is its life:
//
// 1. The lookout hears its preamble, and learns its speed (preamble.stet). If the first start pulse
//    is damaged, the preamble waits for the next.
// 2. A start pulse opens the burst, and gives it its time. That ends any burst that was arriving.
// 3. It collects copies (burst.stet). It's on time while whole ones keep coming, then overdue, and
//    over once there's no more sign of its sensor (presence.stet).
// 4. It ends when it's over, when another opens, or when the recording stops. Its copies then give
//    one reading, or it's counted as unreadable (ended_bursts.stet).
// 5. If it had a frame and wasn't over, it was cut off. We listen for the rest of it until it is
//    over, so that those copies don't give the reading again.
part one_burst, whole_burst

import ./burst { Burst }
import ./ended_bursts { EndedBursts }
import ./frame { Frame, bit_count }
import ./outcome { Decoded, Reading, are_in_order, is_among }
import ./preamble { Lookout, Opening }
import ./timing { Microseconds, Pulse, Recent, Timing, preamble_pulses, recent_pulses }

pub type Decoder {
  pub readonly start: Moment,
  pub readonly now: Moment,
  lookout: Lookout = Lookout(),
  burst: Burst? = none,
  ended: EndedBursts = EndedBursts(),
  pulses_since_whole_copy: Size = 0,  // That copy may have been any burst's.
}
  claim are_in_order(@ended.decoded.readings, @start, @arriving_since() else @now)
  claim (@arriving_since() else @now) <= @now
  claim if @burst?.lets_preambles_wait(@now) == false { @lookout.has_none_waiting() }

pub fn Decoder.new(start: Moment) -> Decoder {
  claim result.burst_count() == 0
  claim result.start == start and result.now == start

  Decoder { start, now: start }
}

pub fn Decoder.hear(edit self, pulse: Pulse) {
  // Only a preamble adds to the count, and by one, however many copies follow it.
  claim @burst_count()
    == (old self).burst_count() + (if (old self).burst_opened_by(pulse) is none { 0 } else { 1 })

  // The time is the start plus the lengths so far. A burst's time is what that was just before its
  // first copy, and it never changes.
  claim @start == old @start and @now == old @now + (pulse.on + pulse.off) * 1us
  claim if (old self).burst_opened_by(pulse) is not none {
    @arriving_since() == old @now
  } else {
    @arriving_since() is none or @arriving_since() == (old self).arriving_since()
  }

  claim (old self).leads_to(@ended.decoded.readings)
  claim @lookout.follows(old @lookout, pulse, (old self).burst_opened_by(pulse) is not none)

  opening = @burst_opened_by(pulse)
  if opening is some(found) {
    @open_burst(found)
  } else if @burst?.stage(@now) == :over {
    @end_burst()
  }

  @follow_cut_offs(pulse, is_opening: opening is not none)
  @advance(pulse)
}

pub fn Decoder.finish(take self) -> Decoded {
  claim result.readings.size + result.unreadable_bursts == (old self).burst_count()
  claim (old self).leads_to(result.readings)
  claim are_in_order(result.readings, old @start, old @now)

  @end_burst()
  @ended.finish()
}

// Returns none unless the pulse starts the first copy since a preamble. What looks like that may
// just be more of the burst that's arriving.
pub fn Decoder.burst_opened_by(self, pulse: Pulse) -> Opening? {
  opening = try @lookout.opening_at(pulse)
  burst = @burst else return opening
  is_more_of_burst = if opening.had_glitch {
    burst.holds_the_air(@lookout.recent, @now)
  } else {
    not opening.is_late and burst.reads_as_next_copy(timing.six_of(@lookout.recent), pulse)
  }

  if is_more_of_burst { none } else { opening }
}

fn Decoder.open_burst(edit self, opening: Opening) {
  // If noise made this opening, the real sender is one that has given no frame yet: that of the
  // burst which it cuts off, or else of a clean preamble that's still waiting.
  var fallback = if opening.had_glitch { @lookout.clean?.timing } else { none }
  if @burst.take() is some(earlier) {
    found = @ended.add(earlier, @now)
    if found is none and earlier.stage(@now) != :over { fallback = earlier.timing }
  }

  // With fewer pulses, the "preamble" was the end of that copy. With more, they may hide another.
  is_clean = not opening.is_late and preamble_pulses <= @pulses_since_whole_copy < bit_count
  @burst = Burst(@now, opening.timing, fallback, opening.had_glitch, opened_cleanly: is_clean)
  @lookout.stop_waiting()
}

fn Decoder.end_burst(edit self) {
  if @burst.take() is some(burst) { _ = @ended.add(burst, @now) }
}

// A burst can't have been drowning the others before the pulse that opens it.
fn Decoder.follow_cut_offs(edit self, pulse: Pulse, is_opening: Bool) {
  if @ended.cut_off.is_empty() { return }
  is_covered = not is_opening and @burst?.holds_the_air(@lookout.recent, @now) == true
  @ended.hear(pulse, @now, is_covered)
}

// Gives the pulse to the burst that's arriving and to the lookout, and moves the time past it.
fn Decoder.advance(edit self, pulse: Pulse) {
  if pulse.on > 0 { @pulses_since_whole_copy += 1 }
  if edit @burst is some(burst) {
    had = burst.copies.size
    burst.hear(pulse, @now)
    if burst.copies.size > had { @pulses_since_whole_copy = 0 }
  }

  @now += pulse.period() * 1us
  @lookout.hear(pulse, lets_preambles_wait: @burst?.lets_preambles_wait(@now) != false)
}

// When the burst that's still arriving began, if there is one.
spec fn Decoder.arriving_since(self) -> Moment? { @burst?.began }

// The readings are the ones that there were, and perhaps one of the burst that was arriving, timed
// by when that began. So no later pulse, however long, can make a reading look newer.
pub spec fn Decoder.leads_to(self, readings: [Reading]) -> Bool {
  had = @ended.decoded.readings
  readings == had
    or (readings.last() is some(last) and readings == had + [last] and last.at == @arriving_since())
}

// Each burst so far is one reading, or is unreadable, or is still arriving.
pub spec fn Decoder.burst_count(self) -> Int {
  @ended.decoded.readings.size
    + @ended.decoded.unreadable_bursts
    + (if @burst is none { 0 } else { 1 })
}
