// The trouble that a recording holds, whether or not it's over.
import ./house { House }
import ./outcome { Reading }
import ./recording { Recording }
import ./sensor { Measure, SensorId }
import ./silence
import ./standards { Standards }
import ./subject { Subject }

// `until` is none while it's ongoing.
pub data Incident { subject: Subject, trouble: Trouble, from: Moment, until: Moment? }

pub type Trouble = alarm(worst: Measure) | silence | damage(line_count: Size)

// It goes by the end as it's printed, to the second, since that's the time that the owner copies.
pub fn Incident.is_acknowledged(self, home: House) -> Bool {
  claim result == (@until is some(end) and home.has_acknowledged(@subject, end))

  ended = @until else return false
  home.acknowledged_until(@subject) is some(time) and ended.round_down(1s) <= time
}

// The earliest is first. Ties go by name, which puts damage last, and the sort is stable, so an
// alarm stays ahead of a silence.
pub fn find_all(heard: Recording, home: House, standards: Standards) -> List<Incident> {
  claim miss_no_alarm(result, heard, home, standards)
  claim every period in silence.find_all(heard, home, standards) {
    if home.is_watched(period.id) {
      any one in result {
        one.subject == :sensor(period.id) and one.until == period.until
      }
    }
  }

  found = alarms(heard, home, standards) + silences(heard, home, standards) + damage(heard)
  found.sorted_by(one => (one.from, one.subject.text()))
}

pub fn find_unacknowledged(heard: Recording, home: House, standards: Standards) -> List<Incident> {
  find_all(heard, home, standards).filter(one => not one.is_acknowledged(home))
}

// Every alarm that counts is part of an incident.
spec fn miss_no_alarm(
  found: [Incident],
  heard: Recording,
  home: House,
  standards: Standards,
) -> Bool {
  every id: SensorId {
    if raises_alarms(id, home) {
      cover_track(found, id, heard.readings_of(id), home, standards)
    }
  }
}

// Only good news ends an alarm's incident, or else the silence of an identifier that has no room.
pub spec fn cover_track(
  found: [Incident],
  id: SensorId,
  track: [Reading],
  home: House,
  standards: Standards,
) -> Bool {
  every index, reading in track {
    if standards.is_alarm(reading) {
      any one in found {
        one.subject == :sensor(id)
          and if one.until is some(ended) {
            recovers_at(track, index, ended, standards)
              or ended == given_up_at(id, track, home, standards)
          }
      }
    }
  }
}

fn alarms(heard: Recording, home: House, standards: Standards) -> List<Incident> {
  claim miss_no_alarm(result, heard, home, standards)

  tracks = heard.tracks()
  ids = tracks.keys().filter(id => raises_alarms(id, home))
  found = ids.flat_map(id => alarms_of(id, tracks[id], home, standards))

  prove every id in ids {
    every one in alarms_of(id, tracks[id], home, standards) { found.has(one) }
  }

  prove every id in ids { cover_track(found, id, tracks[id], home, standards) }
  prove every id: SensorId {
    if raises_alarms(id, home) and not heard.readings_of(id).is_empty() { ids.has(id) }
  }

  found
}

// A thermometer that never had a room may be a neighbor's, outdoors.
fn raises_alarms(id: SensorId, home: House) -> Bool { id.kind == :leak or home.is_watched(id) }

fn alarms_of(id: SensorId, track: [Reading], home: House, standards: Standards) -> List<Incident> {
  claim cover_track(result, id, track, home, standards)

  gave_up = given_up_at(id, track, home, standards)
  spells_in(track, standards).map(spell => Incident {
    subject: :sensor(id),
    trouble: :alarm(spell.worst),
    from: spell.from,
    until: spell.until else gave_up,
  })
}

// Nobody waits for an identifier that has no room, or its last alarm might never be over.
fn given_up_at(id: SensorId, track: [Reading], home: House, standards: Standards) -> Moment? {
  if home.rooms.has(id) { return none }
  :silent(since) = standards.state_of(track) else return none
  since + standards.silent_after
}

// An alarm as the readings alone tell it.
data Spell { worst: Measure, from: Moment, until: Moment? }

// Alarms with no more than this between them are one incident.
const max_lull = 1h

fn Spell.takes_in(self, at: Moment) -> Bool {
  ended = @until else return true
  at - ended <= max_lull
}

// Each alarm has a spell that's open, or that a later warm or dry reading ended.
spec fn cover_alarms(spells: [Spell], track: [Reading], standards: Standards) -> Bool {
  every index, reading in track {
    if standards.is_alarm(reading) {
      any spell in spells {
        if spell.until is some(ended) { recovers_at(track, index, ended, standards) }
      }
    }
  }
}

// Whether a warm or dry reading that follows the one at `index` has this time.
spec fn recovers_at(track: [Reading], index: Int, at: Moment, standards: Standards) -> Bool {
  any later, reading in track {
    later > index and reading.at == at and not standards.is_alarm(reading)
  }
}

// `track` is one sensor's readings, oldest first.
fn spells_in(track: [Reading], standards: Standards) -> List<Spell> {
  claim cover_alarms(result, track, standards)

  var spells = List<Spell>()
  for reading in track {
    measure = reading.frame.measure()
    if not standards.is_alarm(reading) {
      if edit spells.last() is some(last) and last.until is none { last.until = reading.at }
    } else if edit spells.last() is some(last) and last.takes_in(reading.at) {
      last = Spell { worst: worse_of(last.worst, measure), from: last.from, until: none }
    } else {
      spells.push(Spell { worst: measure, from: reading.at, until: none })
    }
  }

  spells
}

fn worse_of(one: Measure, other: Measure) -> Measure {
  if one is :temperature(first) and other is :temperature(second) and second < first {
    other
  } else {
    one
  }
}

// Those of a replaced identifier count too, or a `confirm` would wipe them out.
fn silences(heard: Recording, home: House, standards: Standards) -> List<Incident> {
  silence.find_all(heard, home, standards)
    .filter(period => home.is_watched(period.id))
    .map(period => Incident {
      subject: :sensor(period.id),
      trouble: :silence,
      from: period.from,
      until: period.until,
    })
}

fn damage(heard: Recording) -> List<Incident> {
  lines = heard.damage else return []
  trouble = Trouble.damage(lines.line_count)
  [Incident { subject: :damage, trouble, from: lines.from, until: lines.until }]
}
