// The trouble that a recording holds, whether or not it's over.
import ./decoder { Reading }
import ./house { House }
import ./recording { Recording }
import ./sensor { Measure, SensorId }
import ./silence
import ./status { Standards }
import ./subject { Subject }

// `until` is none while it's ongoing.
pub data Incident { subject: Subject, trouble: Trouble, from: Moment, until: Moment? }

pub type Trouble = alarm(worst: Measure) | silence | damage(line_count: Size)

// It goes by the end as it's printed, to the second, since that's the time that the owner copies.
pub fn Incident.is_acknowledged(self, home: House) -> Bool {
  ended = @until else return false
  home.acknowledged_until(@subject) is some(time) and ended.round_down(1s) <= time
}

// The earliest is first. Ties go by name, which puts damage last, and the sort is stable, so an
// alarm stays ahead of a silence.
pub fn find_all(heard: Recording, home: House, standards: Standards) -> List<Incident> {
  found = alarms(heard, home, standards) + silences(heard, home, standards) + damage(heard)
  found.sorted_by(one => (one.from, one.subject.text()))
}

pub fn find_unacknowledged(heard: Recording, home: House, standards: Standards) -> List<Incident> {
  find_all(heard, home, standards).filter(one => not one.is_acknowledged(home))
}

fn alarms(heard: Recording, home: House, standards: Standards) -> List<Incident> {
  var found = List<Incident>()
  for id, track in heard.tracks() {
    // A thermometer that never had a room may be a neighbor's, outdoors.
    if id.kind == :leak or home.rooms.has(id) or home.is_replaced(id) {
      found += alarms_of(id, track, home, standards)
    }
  }

  found
}

fn alarms_of(id: SensorId, track: [Reading], home: House, standards: Standards) -> List<Incident> {
  gave_up = given_up_at(id, track, home, standards)
  spells_in(track, standards).map(spell => Incident {
    subject: :sensor(id),
    trouble: :alarm(spell.worst),
    from: spell.from,
    until: spell.until else gave_up,
  })
}

// Nobody waits for an identifier that has no room, or its last alarm might never be over.
fn given_up_at(id: SensorId, track: [Reading], home: House, standards: Standards) -> Moment? {
  if home.rooms.has(id) { return none }
  :silent(since) = status.state_of(track, standards) else return none
  since + standards.silent_after
}

// An alarm as the readings alone tell it.
data Spell { worst: Measure, from: Moment, until: Moment? }

// Alarms with no more than this between them are one incident.
const max_lull = 1h

fn Spell.takes_in(self, at: Moment) -> Bool {
  ended = @until else return true
  at - ended <= max_lull
}

// `track` is one sensor's readings, oldest first.
fn spells_in(track: [Reading], standards: Standards) -> List<Spell> {
  var spells = List<Spell>()
  for reading in track {
    measure = reading.frame.measure()
    if not standards.is_alarm(reading) {
      if edit spells.last() is some(last) and last.until is none { last.until = reading.at }
    } else if edit spells.last() is some(last) and last.takes_in(reading.at) {
      last = Spell { worst: worse_of(last.worst, measure), from: last.from, until: none }
    } else {
      spells.push(Spell { worst: measure, from: reading.at, until: none })
    }
  }

  spells
}

fn worse_of(one: Measure, other: Measure) -> Measure {
  if one is :temperature(first) and other is :temperature(second) and second < first {
    other
  } else {
    one
  }
}

fn silences(heard: Recording, home: House, standards: Standards) -> List<Incident> {
  silence.find_all(heard, home, standards)
    .filter(period => home.rooms.has(period.id))
    .map(period => Incident {
      subject: :sensor(period.id),
      trouble: :silence,
      from: period.from,
      until: if period.is_ongoing { none } else { period.until },
    })
}

fn damage(heard: Recording) -> List<Incident> {
  lines = heard.damage else return []
  trouble = Trouble.damage(lines.line_count)
  [Incident { subject: :damage, trouble, from: lines.from, until: lines.until }]
}
