// Reads the receiver's file, which has a line for each pulse: how long the signal was on, and then
// how long it was off, in microseconds. Adding those up is the only clock that we have.
import ./decoder { Decoder, Reading }
import ./sensor { SensorId }
import ./timing { Microseconds, Pulse }

pub data Recording {
  start: Moment,
  end: Moment,
  readings: List<Reading>,  // The oldest is first.
  unreadable_bursts: Size,
  damage: Damage?,
}

pub data Damage { first_line: Size, line_count: Size }

pub spec fn Recording.readings_of(self, id: SensorId) -> [Reading] {
  @readings.filter(reading => reading.frame.sensor() == id)
}

// Each sensor's readings, oldest first.
pub fn Recording.tracks(self) -> Map<SensorId, List<Reading>> {
  claim every id: SensorId { (result.get(id) else []) == @readings_of(id) }

  @readings.group_by(reading => reading.frame.sensor())
}

pub type Reader {
  start: Moment,
  decoder: Decoder,
  line_number: Size = 0,
  damage: Damage? = none,
  is_mid_line: Bool = false,
}

pub fn Reader.new(start: Moment) -> Reader { Reader { start, decoder: Decoder.new(start) } }

// A damaged line is skipped. The time that it stood for is lost, so later readings look older than
// they are, which errs toward silence.
pub fn Reader.add_line(edit self, line: [u8]) {
  // A receiver that's still running may have written only half of its last line, so a lone number
  // isn't damage until another line follows it.
  if @is_mid_line { @note_damage() }
  @line_number += 1
  @is_mid_line = false

  content = line.trim()
  if content.is_empty() or content.starts_with("#") { return }
  if parse_pulse(content) is some(pulse) {
    @decoder.hear(pulse)
  } else if parse_length(content) is not none {
    @is_mid_line = true
  } else {
    @note_damage()
  }
}

fn Reader.note_damage(edit self) {
  so_far = @damage else Damage { first_line: @line_number, line_count: 0 }
  @damage = Damage { ..so_far, line_count: so_far.line_count + 1 }
}

pub fn Reader.finish(take self) -> Recording {
  end = @decoder.now
  decoded = @decoder.finish()
  Recording {
    start: @start,
    end,
    readings: decoded.readings,
    unreadable_bursts: decoded.unreadable_bursts,
    damage: @damage,
  }
}

const blanks = ascii_set(" \t")

fn parse_pulse(content: [u8]) -> Pulse? {
  gap = try content.find_in(blanks)
  Pulse { on: try parse_length(content[..gap]), off: try parse_length(content[gap..].trim_start()) }
}

fn parse_length(digits: [u8]) -> Microseconds? { Microseconds.of(try digits.parse_digits(10)) }
