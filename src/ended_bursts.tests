// Bursts that overlap, or that follow one another at once.
import random
import ./decoder { cellar, decode, frames, loft }
import ./interference { Overlap, Transmission }
import ./transmitter { Message, burst_of, first_start, length_of, quiet, thermometer }

type SpeedPercent = Int where 75 <= it <= 125

type RivalSpeed = Int where 40 <= it <= 300
type RivalCopies = Int where 0 <= it <= 6

// Another sensor, whose unit is a percentage of the first one's.
data Rival { message: Message, speed: RivalSpeed, copies: RivalCopies, is_damaged: Bool }

fn Rival.burst(self, unit: Int) -> List<Pulse> {
  burst_of(List.filled(@copies, @message.bits() ^ (if @is_damaged { 1 } else { 0 })), unit)
}

test "whole bursts in a row each give a reading, even if they're alike" (
  one: Transmission,
  other: Transmission,
  gap_units: u8,
  seed: u32,
) {
  sent = [one, one, Transmission { ..other, message: one.message }, other, one]
  for gap in [0s, 4 * Int(gap_units) * one.unit * 1us] {
    pulses = sent.flat_map(next => next.as_heard(seed)[1..] + quiet(gap))
    expect frames(pulses) == sent.map(next => next.message.bits())
    expect decode(pulses).unreadable_bursts == 0
  }
}

test "a damaged burst straight after another is read if it says something new" {
  dry = Message { ..cellar, value: 0 }
  pulses = dry.burst() + burst_of([cellar.bits() ^ 1, cellar.bits()])
  expect frames(pulses) == [dry.bits(), cellar.bits()]
}

test "a burst that cuts into a copy is read, even if its preamble passes for bits" {
  slower = cellar.burst(unit: each(500, 750, 1000, 1250))
  expect frames(loft.burst(2)[..each(57, 58, 80, 100)] + slower) == [loft.bits(), cellar.bits()]
}

test "copies whose preamble was lost don't outvote a burst that they follow at once" {
  collided = loft.burst(each(2, 3))[first_start..]
  expect frames(cellar.burst(2) + quiet(50ms) + collided) == [cellar.bits()]
}

test "a burst's only copy is read even if part of another sensor's runs on from it" {
  collided = loft.burst()[each(9..8 + 49 - 3)..]
  expect frames(cellar.burst(1) + collided) == [cellar.bits()]
}

// The second sensor may be at any point of its own burst when the first one is no longer heard.
test "a whole copy is read, whatever part of another sensor's burst comes after it" (
  first: Transmission,
  second: Transmission,
  speed: SpeedPercent,
  lost: u8,
  gap_units: u8,
) {
  if second.message.id == first.message.id { return }
  rest = second.message.burst(second.copies, first.unit * speed / 100)
  pulses = first.message.burst(first.copies, first.unit) + quiet(gap_units * first.unit * 1us)
  expect frames(pulses + rest[lost % rest.size..]).first() == first.message.bits()
}

test "two undamaged bursts that overlap don't double a reading" {
  warm = Message { id: thermometer(0xA), value: 90 }
  expect frames(Overlap.merged.of(warm.burst(6), cellar.burst(), 112_100us)) == [warm.bits()]
}

test "no burst gives two readings, whenever another sensor sends during it" (
  one: Transmission,
  rival: Rival,
  overlap: Overlap,
  seed: u32,
) {
  pulses = one.as_heard(seed) + one.as_heard(seed)[9..]
  var rng = random.new(seed)
  for unit in [one.unit, one.unit * rival.speed / 100] {
    intruder = rival.burst(unit)

    // It's likeliest to pass for a new burst's opening if it ends just as a copy begins.
    just_before_copy = max(length_of(pulses[..pulses.size - 49]) - length_of(intruder), 0s)
    times = List.filled_by(8, _ => rng.below(length_of(pulses).micros()) * 1us)
    for after in times + [just_before_copy] {
      found = frames(overlap.of(pulses, intruder, after))
      expect found.count(bits => bits == one.message.bits()) <= 1 or rival.message == one.message
      expect found.size <= 2
    }
  }
}

test "a burst that two sensors cut into gives one reading, however far apart they are" {
  other = Message { id: thermometer(2), value: 90 }
  first = burst_of(List.filled(each(1, 6), other.bits() ^ each(0, 1)), each(200, 500, 1200))
  second = burst_of([cellar.bits() ^ 1], 450)
  pulses = loft.burst(1)
    + first
    + loft.burst(each(0, 1, 40))[first_start..]
    + second
    + loft.burst(1)[first_start..]
  expect frames(pulses) == [loft.bits()] + frames(first)
  expect decode(pulses).unreadable_bursts == 2 - frames(first).size
}

test "another sensor's lone preamble between two copies shows by its speed" {
  decoded =
    decode(loft.burst(1) + burst_of([], each(410, 450, 550, 650)) + loft.burst(2)[first_start..])
  expect decoded.readings.size == 1 and decoded.unreadable_bursts == 1
}

test "a burst gives one reading even if the sensor that cuts in has the same identifier" {
  twin = Message { ..loft, value: 0 }
  pulses = loft.burst(1) + twin.burst(1) + burst_of([0], 450) + loft.burst(1)[first_start..]
  expect frames(pulses) == [loft.bits(), twin.bits()]
}
