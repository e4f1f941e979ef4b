// How each sensor is doing now.
import ./house { House, Room }
import ./incident { Incident }
import ./outcome { Reading }
import ./recording { Recording }
import ./sensor { SensorId }
import ./silence
import ./standards { Standards, State }

pub data Row {
  id: SensorId,
  room: Room?,
  is_replaced: Bool,
  state: State,
  worst_alarm: Reading?,  // This is kept because a pipe that froze and thawed may have burst.
  open_alarm: Reading?,   // Its last reading if that's an alarm, however old it is.
}

spec fn is_true_of(state: State, last: Reading?, standards: Standards) -> Bool {
  match state {
    :never_heard => last is none
    :silent(since) => last is some(reading)
      and since == reading.at
      and standards.now - since > standards.silent_after
    :reporting(reading) => last == reading and standards.now - reading.at <= standards.silent_after
  }
}

pub spec fn is_frost_or_water(reading: Reading) -> Bool {
  match reading.frame.measure() {
    :temperature(degrees) => degrees <= 0
    :wet => true
    :dry => false
  }
}

// Returns a row for each sensor that has a room, and then for each other one that was heard.
pub fn survey(heard: Recording, home: House, standards: Standards) -> List<Row> {
  // No room is left out, and none is made up.
  claim every id, _ in home.rooms { result.any(row => row.id == id) }
  claim every row in result { row.room == home.rooms.get(row.id) }
  claim every row in result { row.is_replaced == home.is_replaced(row.id) }

  // A sensor is shown by its own last reading if that's recent, and otherwise by none.
  claim every row in result {
    is_true_of(row.state, heard.readings_of(row.id).last(), standards)
  }

  // The only older readings that a row keeps are alarms of its own sensor's.
  claim every row in result {
    if heard.readings_of(row.id).last() is some(last) and standards.is_alarm(last) {
      row.open_alarm == last
    } else {
      row.open_alarm is none
    }
  }

  claim every row in result {
    if row.worst_alarm is some(alarm) {
      standards.is_alarm(alarm) and heard.readings_of(row.id).has(alarm)
    }
  }

  // Frost or water is never forgotten for a milder alarm, whichever sensor reported it.
  claim every id: SensorId {
    if not heard.readings_of(id).is_empty() { result.any(row => row.id == id) }
  }

  claim every row in result {
    every reading in heard.readings_of(row.id) {
      if is_frost_or_water(reading) { row.worst_alarm is some(alarm) and is_frost_or_water(alarm) }
    }
  }

  tracks = heard.tracks()
  ids = home.own_sensors_and(tracks.keys())

  prove every id: SensorId {
    if tracks.has(id) { ids.has(id) }
  }

  ids.map(id => {
    track: [Reading] = tracks.get(id) else []
    Row {
      id,
      room: home.rooms.get(id),
      is_replaced: home.is_replaced(id),
      state: standards.state_of(track),
      worst_alarm: worst_alarm(track, standards),
      open_alarm: open_alarm(track, standards),
    }
  })
}

// The latest of the worst kind. A room is COLD while it thaws, which mustn't hide that it froze.
fn worst_alarm(track: [Reading], standards: Standards) -> Reading? {
  claim if result is some(alarm) { standards.is_alarm(alarm) and track.has(alarm) }
  claim every reading in track {
    if is_frost_or_water(reading) { result is some(alarm) and is_frost_or_water(alarm) }
  }

  track.last_where(reading => standards.condition(reading) is :freezing | :wet)
    else track.last_where(reading => standards.is_alarm(reading))
}

fn open_alarm(track: [Reading], standards: Standards) -> Reading? {
  last = try track.last()
  if standards.is_alarm(last) { last } else { none }
}

// Whether it needs attention whatever has been acknowledged.
fn Row.is_in_trouble(self, standards: Standards) -> Bool {
  // A replaced identifier is meant to be silent. If it isn't, it may still be in its room.
  if @is_replaced {
    return @state is :reporting(reading) and standards.is_alarm(reading)
  }

  // A sensor with no room may be a neighbor's, so only its incidents count.
  if @room is none { return false }

  :reporting(reading) = @state else return true
  standards.is_alarm(reading) or reading.frame.has_low_battery()
}

// The rows that need attention.
pub fn urgent_rows(rows: [Row], unacknowledged: [Incident], standards: Standards) -> List<Row> {
  claim every row in rows {
    result.has(row)
      == (row.is_in_trouble(standards) or unacknowledged.any(one => one.subject == :sensor(row.id)))
  }

  subjects = Set.of(unacknowledged.map(one => one.subject))
  rows.filter(row => row.is_in_trouble(standards) or subjects.has(:sensor(row.id)))
}

// The page's last line and the exit code both come from this, so that they can't disagree.
pub type Verdict = all_is_well | urgent | no_rooms | damaged_recording

// With no rooms nothing is being watched, and a damaged line may have been part of an alarm.
pub fn judge(rows: [Row], unacknowledged: [Incident], standards: Standards) -> Verdict {
  if not urgent_rows(rows, unacknowledged, standards).is_empty() { return :urgent }
  if not rows.any(row => row.room is not none) { return :no_rooms }
  if unacknowledged.is_empty() { :all_is_well } else { :damaged_recording }
}

spec fn verdict_on(heard: Recording, home: House, standards: Standards) -> Verdict {
  unacknowledged = incident.find_unacknowledged(heard, home, standards)
  judge(survey(heard, home, standards), unacknowledged, standards)
}

// The harm that the rules above exist to prevent, stated on the readings themselves.
pub proof fn good_news_is_true(heard: Recording, home: House, standards: Standards, id: SensorId) {
  require home.rooms.has(id)

  claim if verdict_on(heard, home, standards) == :all_is_well {
    (if heard.damage is some(lines) { home.has_acknowledged(:damage, lines.until) })
      and heard.readings_of(id).last() is some(last)
      and standards.now - last.at <= standards.silent_after
      and not last.frame.has_low_battery()
      and match last.frame.measure() {
        :temperature(degrees) => degrees > 0 and degrees >= standards.cold_below
        :wet => false
        :dry => true
      }
  }
}

// An acknowledgment counts only for its own name, and only for what was over by its time.
pub proof fn no_incident_goes_unseen(heard: Recording, home: House, standards: Standards) {
  claim if verdict_on(heard, home, standards) == :all_is_well {
    every one in incident.find_all(heard, home, standards) {
      one.until is some(ended) and home.has_acknowledged(one.subject, ended)
    }
  }
}

// A room that went unheard between two readings has to be acknowledged up to the second of them,
// even if that identifier has since been replaced.
pub proof fn no_gap_goes_unseen(
  heard: Recording,
  home: House,
  standards: Standards,
  id: SensorId,
  later: Int,
) {
  require home.rooms.has(id) or home.is_replaced(id)
  require 1 <= later < heard.readings_of(id).size

  spec track = heard.readings_of(id)
  claim if verdict_on(heard, home, standards) == :all_is_well {
    track[later].at - track[later - 1].at <= standards.silent_after
      or home.has_acknowledged(:sensor(id), track[later].at)
  }

  spec from = track[later - 1].at
  spec until = track[later].at
  if until - from > standards.silent_after {
    prove silence.find_all(heard, home, standards)
      .has(silence.Silence { id, from, until, is_ongoing: false })
  }
}

// No `confirm` clears such a gap, whether it replaces that identifier, its successor or another.
pub proof fn confirm_never_clears_a_gap(
  heard: Recording,
  before: House,
  after: House,
  standards: Standards,
  successor: SensorId,
  former: SensorId,
  id: SensorId,
  later: Int,
) {
  require before.allows(:confirm(successor, former))
    and before.becomes(after, :confirm(successor, former))
  require before.rooms.has(id) or before.is_replaced(id)
  require 1 <= later < heard.readings_of(id).size

  spec track = heard.readings_of(id)
  claim if verdict_on(heard, after, standards) == :all_is_well {
    track[later].at - track[later - 1].at <= standards.silent_after
      or before.has_acknowledged(:sensor(id), track[later].at)
  }

  no_gap_goes_unseen(heard, after, standards, id, later)
}

// However long ago it was, cold or water is urgent until the owner has acknowledged that very
// sensor, up to when it recovered or, if it has no room, fell silent for good.
pub proof fn no_alarm_goes_unseen(
  heard: Recording,
  home: House,
  standards: Standards,
  id: SensorId,
  index: Int,
) {
  require heard.readings_of(id).get(index) is some(alarm)
    and (alarm.frame.measure() == :wet
      or standards.is_alarm(alarm) and (home.rooms.has(id) or home.is_replaced(id)))

  spec track = heard.readings_of(id)
  claim verdict_on(heard, home, standards) == :urgent
    or (any later, reading in track {
      later > index
        and not standards.is_alarm(reading)
        and home.has_acknowledged(:sensor(id), reading.at)
    })
    or (not home.rooms.has(id)
      and track.last() is some(last)
      and standards.now - last.at > standards.silent_after
      and home.has_acknowledged(:sensor(id), last.at + standards.silent_after))

  prove incident.cover_track(incident.find_all(heard, home, standards), id, track, home, standards)
  prove every one in incident.find_all(heard, home, standards) {
    if one.subject == :sensor(id) and not one.is_acknowledged(home) {
      verdict_on(heard, home, standards) == :urgent
    }
  }
}

// A leak sensor's battery may have been changed, and its new identifier not yet confirmed.
pub proof fn water_is_never_good_news(
  heard: Recording,
  home: House,
  standards: Standards,
  id: SensorId,
) {
  require heard.readings_of(id).last() is some(last)
    and last.frame.measure() == :wet
    and standards.now - last.at <= standards.silent_after

  claim verdict_on(heard, home, standards) == :urgent

  no_alarm_goes_unseen(heard, home, standards, id, heard.readings_of(id).size - 1)
}

// A sensor that falls silent after saying WET may have drowned, however long ago that was. Only the
// owner can clear that, and only if it has no room.
pub proof fn silence_never_clears_water(
  heard: Recording,
  home: House,
  standards: Standards,
  id: SensorId,
) {
  require heard.readings_of(id).last() is some(last)
    and last.frame.measure() == :wet
    and (home.rooms.has(id)
      or not home.has_acknowledged(:sensor(id), last.at + standards.silent_after))

  claim verdict_on(heard, home, standards) == :urgent

  no_alarm_goes_unseen(heard, home, standards, id, heard.readings_of(id).size - 1)
}

// A `confirm` may have been a mistake, so a room is as cold or as wet as any sensor that it has
// had.
pub proof fn no_alarm_from_a_room_is_ignored(
  heard: Recording,
  home: House,
  standards: Standards,
  id: SensorId,
) {
  require home.rooms.has(id) or (home.replaced_by.get(id) is some(now) and home.rooms.has(now))
  require heard.readings_of(id).last() is some(last)
    and standards.now - last.at <= standards.silent_after
    and match last.frame.measure() {
      :temperature(degrees) => degrees <= 0 or degrees < standards.cold_below
      :wet => true
      :dry => false
    }

  claim verdict_on(heard, home, standards) == :urgent
}

// Status doesn't cry wolf either.
pub proof fn calm_is_good_news(heard: Recording, home: House, standards: Standards) {
  require not home.rooms.is_empty()
  require every one in incident.find_all(heard, home, standards) { one.is_acknowledged(home) }
  require every id, _ in home.rooms {
    heard.readings_of(id).last() is some(last)
      and standards.now - last.at <= standards.silent_after
      and not last.frame.has_low_battery()
      and not standards.is_alarm(last)
  }

  require every id: SensorId {
    if heard.readings_of(id).last() is some(last) {
      if home.replaced_by.get(id) is some(now) and home.rooms.has(now) {
        standards.now - last.at > standards.silent_after or not standards.is_alarm(last)
      }
    }
  }

  claim verdict_on(heard, home, standards) == :all_is_well

  spec rows = survey(heard, home, standards)
  prove every row in rows {
    if row.room is none { not row.is_in_trouble(standards) }
  }

  prove every row in rows { not row.is_in_trouble(standards) }
  spec unacknowledged = incident.find_unacknowledged(heard, home, standards)
  prove unacknowledged.is_empty()
  prove urgent_rows(rows, unacknowledged, standards).is_empty()
  prove home.rooms.keys().first() is some(id) and home.rooms.has(id)
}
