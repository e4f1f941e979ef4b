// Proves that a burst which arrives whole is read. If an alarm were dropped, the good news before
// it would stand. The program calls none of this.
part of decoder

// Each length may be out by a tenth of a unit.
spec fn Sender.sends_well(self, pulse: Pulse, on_units: Int, off_units: Int) -> Bool {
  -@unit <= 10 * (pulse.on - on_units * @unit - @stretch) <= @unit
    and -@unit <= 10 * (pulse.off - off_units * @unit + @stretch) <= @unit
}

spec fn Sender.is_well_received(self) -> Bool {
  @unit >= 100 and -3 * @unit <= 10 * @stretch <= 3 * @unit
}

spec fn Sender.sends_bit(self, pulse: Pulse, is_one: Bool) -> Bool {
  if is_one { @sends_well(pulse, 3, 1) } else { @sends_well(pulse, 1, 3) }
}

// A receiver may add the quiet after a burst to its last pulse.
spec fn Sender.sends_bit_and_pauses(self, pulse: Pulse, is_one: Bool) -> Bool {
  on_units = if is_one { 3 } else { 1 }
  -@unit <= 10 * (pulse.on - on_units * @unit - @stretch) <= @unit
    and -@unit <= 10 * (pulse.off - (4 - on_units) * @unit + @stretch)
}

spec fn Sender.is_close_to(self, learned: Timing) -> Bool {
  -@unit - 10 <= 10 * (learned.unit - @unit) <= @unit
    and -@unit - 10 <= 10 * (learned.stretch - @stretch) <= @unit + 10
}

type BitIndex = Int where 0 <= it < bit_count

pub data SentCopy { start: Pulse, bits: [Pulse; bit_count] }

spec fn Sender.sends_copy(self, sent: SentCopy, frame: Frame, ends_burst: Bool) -> Bool {
  @sends_well(sent.start, 8, 4)
    and every index in 0..bit_count { @sends_bit_of(frame, index, sent.bits[index], ends_burst) }
}

spec fn Sender.sends_bit_of(
  self,
  frame: Frame,
  index: BitIndex,
  pulse: Pulse,
  ends_burst: Bool,
) -> Bool {
  is_one = ((frame.bits >> (bit_count - 1 - index)) & 1) == 1
  if ends_burst and index == bit_count - 1 {
    @sends_bit_and_pauses(pulse, is_one)
  } else {
    @sends_bit(pulse, is_one)
  }
}

spec fn Decoder.has_heard_preamble(self, sender: Sender) -> Bool {
  every age in 0..preamble_pulses { sender.sends_well(@lookout.recent[age], 1, 1) }
}

spec fn Decoder.is_idle(self) -> Bool { @burst is none and @ended.cut_off.is_empty() }

spec fn Decoder.has_no_whole_copy(self) -> Bool { @burst?.copies.is_empty() != false }

// Whether a burst that's still going on, be it arriving or cut off, has given this frame.
spec fn Decoder.is_still_hearing(self, frame: Frame) -> Bool {
  (@burst is some(burst) and burst.frame() == frame and burst.stage(@now) != :over)
    or any earlier in @ended.cut_off { earlier.frame == frame and not earlier.is_over(@now) }
}

spec fn Decoder.has_no_cut_off_with(self, frame: Frame) -> Bool {
  every earlier in @ended.cut_off { earlier.frame != frame }
}

fn after_preamble(
  take decoder: Decoder,
  sender: Sender,
  preamble: [Pulse; preamble_pulses],
) -> Decoder {
  proved require every pulse in preamble { sender.sends_well(pulse, 1, 1) }
  claim result.has_heard_preamble(sender)
  claim if (old decoder).is_idle() {
    result.ended.cut_off.is_empty() and result.has_no_whole_copy()
  }

  for heard, pulse in preamble {
    invariant every age in 0..heard { sender.sends_well(decoder.lookout.recent[age], 1, 1) }
    invariant if (old decoder).is_idle() {
      decoder.ended.cut_off.is_empty()
        and decoder.has_no_whole_copy()
        and (decoder.burst?.arriving?.count else 0) <= heard
    }

    decoder.hear(pulse)
  }

  decoder
}

proof fn preamble_opens(decoder: Decoder, sender: Sender, start: Pulse) {
  require sender.is_well_received() and sender.sends_well(start, 8, 4)
  require decoder.has_heard_preamble(sender)
  claim decoder.burst_opened_by(start) is some(opening)
    and sender.is_close_to(opening.timing)
    and not opening.is_late
    and not opening.had_glitch
}

// A spike or a dropout has made two of the pulse at this age, or a missing one has doubled its
// time.
spec fn Sender.sends_with_glitch(self, recent: Recent, at: timing.Place, is_split: Bool) -> Bool {
  length = recent[at].on + recent[at].off
  if is_split {
    10 * (length + recent[at + 1].on + recent[at + 1].off) <= 22 * @unit
      and every age in 0..8 { age == at or age == at + 1 or @sends_well(recent[age], 1, 1) }
  } else {
    36 * @unit <= 10 * length <= 44 * @unit
      and every age in 0..7 { age == at or @sends_well(recent[age], 1, 1) }
  }
}

// A piece of the glitch, or a pulse of noise from before the preamble, may be among the six.
proof fn one_stray_pulse_is_harmless(sender: Sender, six: [Pulse; preamble_pulses], start: Pulse) {
  require sender.is_well_received() and sender.sends_well(start, 8, 4)
  require six.count(pulse => not sender.sends_well(pulse, 1, 1)) <= 1
  claim if timing.learn(six) is some(learned) { learned.starts_copy(start) }
}

proof fn any_six_fit_the_start(
  sender: Sender,
  recent: Recent,
  glitch_at: timing.Place,
  is_split: Bool,
  at: timing.Place,
  skipped: timing.Skipped,
  start: Pulse,
) {
  require sender.is_well_received() and sender.sends_well(start, 8, 4)
  require sender.sends_with_glitch(recent, glitch_at, is_split)
  claim if timing.learn_skipping(recent, at, skipped) is some(learned) {
    learned.starts_copy(start)
  }

  spec six = timing.six_of(recent, at, skipped)
  if timing.learn(six) is not none {
    prove six.count(pulse => not sender.sends_well(pulse, 1, 1)) <= 1 by { cases glitch_at }
    one_stray_pulse_is_harmless(sender, six, start)
  }
}

// So the burst is at least counted, and is timed by its first start pulse.
pub proof fn glitched_preamble_opens(
  decoder: Decoder,
  sender: Sender,
  glitch_at: timing.Place,
  is_split: Bool,
  start: Pulse,
) {
  require decoder.burst is none and sender.is_well_received() and sender.sends_well(start, 8, 4)
  require sender.sends_with_glitch(decoder.lookout.recent, glitch_at, is_split)
  claim decoder.burst_opened_by(start) is not none

  prove timing.learn_skipping(decoder.lookout.recent, glitch_at, if is_split { 2 } else { 1 })
    is not none
  prove timing.may_follow_preamble(decoder.lookout.recent, start)
  prove every at in 0..preamble_pulses {
    every skipped in 1..=timing.max_glitch_pulses {
      if timing.learn_skipping(decoder.lookout.recent, at, skipped) is some(learned) {
        learned.starts_copy(start)
      }
    }
  } by {
    any_six_fit_the_start(sender, decoder.lookout.recent, glitch_at, is_split, at, skipped, start)
  }
}

// The burst that's arriving has the sender's timing, `count` copies of the frame, and `heard` bits
// of the next.
spec fn Decoder.is_following(self, sender: Sender, frame: Frame, count: Int, heard: Int) -> Bool {
  @is_among_copies(sender)
    and @burst is some(burst)
    and sender.is_close_to(burst.timing)
    and not burst.had_glitch
    and (every kept in burst.copies { kept.bits == frame.bits })
    and if heard == bit_count {
      burst.copies.size == count + 1
    } else {
      0 <= heard < bit_count
        and burst.copies.size == count
        and burst.arriving is some(so_far)
        and so_far.count == heard
        and so_far.bits == frame.bits >> (bit_count - heard)
    }
}

// A bit lasts less than five units, and a copy less than 253, so the burst is never overdue.
spec fn Decoder.is_on_time(self, sender: Sender, heard: Int) -> Bool {
  @burst is some(burst)
    and (@now - burst.last_copy_began).micros() <= (13 + 5 * heard) * sender.unit
    and burst.presence.last_sign >= burst.last_copy_began
    and (burst.last_copy_began - burst.last_whole_copy_began).micros()
      <= (if heard == bit_count { 0 } else { 253 * sender.unit })
}

spec fn Decoder.is_ready_for_copy(self, sender: Sender, frame: Frame, count: Int) -> Bool {
  if count == 0 {
    @has_heard_preamble(sender)
  } else {
    @is_following(sender, frame, count - 1, bit_count) and @is_on_time(sender, bit_count)
  }
}

fn hear_start(edit decoder: Decoder, sender: Sender, frame: Frame, count: Size, pulse: Pulse) {
  proved require sender.is_well_received() and sender.sends_well(pulse, 8, 4)
  proved require decoder.is_ready_for_copy(sender, frame, count)
  claim decoder.is_following(sender, frame, count, 0) and decoder.is_on_time(sender, 0)
  claim if count == 0 and not (old decoder).is_still_hearing(frame) {
    decoder.has_no_cut_off_with(frame)
  }

  claim if count > 0 and (old decoder).has_no_cut_off_with(frame) {
    decoder.has_no_cut_off_with(frame)
  }

  // The first start pulse opens the burst, and no later one opens another.
  proof if count == 0 {
    preamble_opens(decoder, sender, pulse)
  } else {
    no_burst_opens(decoder, sender, pulse)
  }

  decoder.hear(pulse)
}

fn hear_bit(
  edit decoder: Decoder,
  sender: Sender,
  frame: Frame,
  count: Size,
  heard: Size,
  pulse: Pulse,
  ends_burst: Bool,
) {
  proved require sender.is_well_received() and heard < bit_count
  proved require sender.sends_bit_of(frame, heard, pulse, ends_burst)
  proved require decoder.is_following(sender, frame, count, heard)
  proved require decoder.is_on_time(sender, heard)
  claim decoder.is_following(sender, frame, count, heard + 1)
  claim decoder.is_on_time(sender, heard + 1) or (ends_burst and heard == bit_count - 1)
  claim if (old decoder).has_no_cut_off_with(frame) { decoder.has_no_cut_off_with(frame) }

  proof no_burst_opens(decoder, sender, pulse)
  prove frame.bits >> (bit_count - 1 - heard)
    == ((frame.bits >> (bit_count - heard)) << 1)
      | ((frame.bits >> (bit_count - 1 - heard)) & 1) by bits
  prove decoder.burst_opened_by(pulse) is none
  decoder.hear(pulse)
  prove decoder.is_among_copies(sender)
}

// Whatever the decoder has heard before, a preamble and any number of copies give their frame,
// however long it's quiet after them.
pub fn whole_burst_is_read(
  take decoder: Decoder,
  sender: Sender,
  frame: Frame,
  preamble: [Pulse; preamble_pulses],
  sent: [SentCopy],
  quiet: [Microseconds],
) -> Decoded {
  proved require sender.is_well_received() and not sent.is_empty()
  proved require every pulse in preamble { sender.sends_well(pulse, 1, 1) }
  proved require every index in 0..sent.size {
    sender.sends_copy(sent[index], frame, index == sent.size - 1)
  }

  claim is_among(frame, result.readings)

  // It's the last reading, unless the copies can be the rest of a burst that gave the same frame.
  // That's judged after the preamble, whose pulses may complete a faster sensor's copy.
  claim result.readings.last()?.frame == frame
    or after_preamble(old decoder, sender, preamble).is_still_hearing(frame)

  // The preamble alone can't make such a burst.
  claim if (old decoder).is_idle() { result.readings.last()?.frame == frame }

  decoder = after_preamble(decoder, sender, preamble)
  spec is_new = not decoder.is_still_hearing(frame)
  for count, one in sent {
    invariant if count < sent.size {
      decoder.is_ready_for_copy(sender, frame, count)
    } else {
      decoder.is_following(sender, frame, count - 1, bit_count)
    }

    invariant if is_new {
      if count == 0 {
        not decoder.is_still_hearing(frame)
      } else {
        decoder.has_no_cut_off_with(frame)
      }
    }

    ends_burst = count == sent.size - 1
    hear_start(edit decoder, sender, frame, count, one.start)
    for heard, pulse in one.bits {
      // The bits so far are the frame's.
      invariant decoder.is_following(sender, frame, count, heard)

      // Only the last of all may be followed by a pause.
      invariant decoder.is_on_time(sender, heard) or (ends_burst and heard == bit_count)

      hear_bit(edit decoder, sender, frame, count, heard, pulse, ends_burst)
    }
  }

  for off in quiet {
    invariant if decoder.burst is some(burst) {
      not burst.copies.is_empty()
        and sender.is_close_to(burst.timing)
        and every kept in burst.copies { kept.bits == frame.bits }
    } else {
      is_among(frame, decoder.ended.decoded.readings)
        and if is_new { decoder.ended.decoded.readings.last()?.frame == frame }
    }

    invariant if is_new and decoder.burst is not none { decoder.has_no_cut_off_with(frame) }

    prove decoder.burst_opened_by(Pulse { on: 0, off }) is none
    decoder.hear(Pulse { on: 0, off })
  }

  decoder.finish()
}
