// Reads the receiver's file, which has a line for each pulse: how long the signal was on, and then
// how long it was off, in microseconds. Adding those up is the only clock that we have.
import ./decoder { Decoder }
import ./outcome { Decoded, Reading, are_in_order }
import ./sensor { SensorId }
import ./timing { Microseconds, Pulse }

pub type Recording {
  pub readonly start: Moment,
  pub readonly end: Moment,
  pub readonly readings: List<Reading>,
  pub readonly unreadable_bursts: Size,
  pub readonly damage: Damage?,
}
  // Status goes by a sensor's last reading in the list, so that has to be its latest.
  claim are_in_order(@readings, @start, @end)

pub fn Recording.of(
  start: Moment,
  end: Moment,
  take decoded: Decoded,
  damage: Damage?,
) -> Recording {
  proved require are_in_order(decoded.readings, start, end)

  Recording {
    start,
    end,
    readings: decoded.readings,
    unreadable_bursts: decoded.unreadable_bursts,
    damage,
  }
}

// `from` and `until` are the times of the first damaged line and the last.
pub data Damage { first_line: Size, line_count: Size, from: Moment, until: Moment }

pub spec fn Recording.readings_of(self, id: SensorId) -> [Reading] {
  @readings.filter(reading => reading.frame.sensor() == id)
}

// So a sensor's old good news is never taken over its newer bad news.
pub proof fn last_reading_is_latest(heard: Recording, id: SensorId) {
  claim every reading in heard.readings {
    if reading.frame.sensor() == id {
      heard.readings_of(id).last() is some(last) and reading.at <= last.at
    }
  }
}

// Each sensor's readings, oldest first.
pub fn Recording.tracks(self) -> Map<SensorId, List<Reading>> {
  claim every id: SensorId { (result.get(id) else []) == @readings_of(id) }

  @readings.group_by(reading => reading.frame.sensor())
}

pub type Reader {
  decoder: Decoder,
  line_number: Size = 0,
  damage: Damage? = none,
  is_mid_line: Bool = false,
}

pub fn Reader.new(start: Moment) -> Reader {
  claim result.decoder.start == start and result.decoder.now == start and result.damage is none

  Reader { decoder: Decoder.new(start) }
}

// A damaged line is skipped. The time that it stood for is lost, so later readings look older than
// they are, which errs toward silence.
pub fn Reader.add_line(edit self, line: [u8]) {
  // Only a line's own lengths move the time on.
  claim @decoder.start == old @decoder.start
  claim if parse_pulse(line.trim()) is some(pulse) {
    @decoder.now == old @decoder.now + (pulse.on + pulse.off) * 1us
  } else {
    identical(@decoder, old @decoder)
  }

  // No other line goes unnoticed, unless it's blank, a comment or a lone number at the very end.
  claim (@damage is not none)
    == (old @damage is not none or old @is_mid_line or is_garbled(line.trim()))
  claim @is_mid_line == (parse_length(line.trim()) is not none)

  // Damage runs from the time of the first such line to that of the latest.
  claim if old @is_mid_line or is_garbled(line.trim()) {
    @damage is some(lines)
      and lines.from == ((old @damage)?.from else old @decoder.now)
      and lines.until == old @decoder.now
  } else {
    @damage == old @damage
  }

  // A receiver that's still running may have written only half of its last line, so a lone number
  // isn't damage until another line follows it.
  if @is_mid_line { @note_damage() }
  @line_number += 1
  @is_mid_line = false

  content = line.trim()
  if content.is_empty() or content.starts_with("#") { return }
  if parse_pulse(content) is some(pulse) {
    @decoder.hear(pulse)
  } else if parse_length(content) is not none {
    @is_mid_line = true
  } else {
    @note_damage()
  }
}

spec fn is_garbled(content: [u8]) -> Bool {
  not content.is_empty()
    and content[0] != '#'
    and parse_pulse(content) is none
    and parse_length(content) is none
}

fn Reader.note_damage(edit self) {
  now = @decoder.now
  so_far = @damage else Damage { first_line: @line_number, line_count: 0, from: now, until: now }
  @damage = Damage { ..so_far, line_count: so_far.line_count + 1, until: now }
}

pub fn Reader.finish(take self) -> Recording {
  claim result.start == old @decoder.start and result.end == old @decoder.now
  claim result.damage == old @damage
  claim (old @decoder).leads_to(result.readings)
  claim result.readings.size + result.unreadable_bursts == (old @decoder).burst_count()

  (start, end) = (@decoder.start, @decoder.now)
  Recording.of(start, end, @decoder.finish(), @damage)
}

const blanks = ascii_set(" \t")

fn parse_pulse(content: [u8]) -> Pulse? {
  gap = try content.find_in(blanks)
  Pulse { on: try parse_length(content[..gap]), off: try parse_length(content[gap..].trim_start()) }
}

fn parse_length(digits: [u8]) -> Microseconds? { Microseconds.of(try digits.parse_digits(10)) }
