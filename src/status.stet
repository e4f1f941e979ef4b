// How each sensor is doing now, as one row for each.
import ./house { House, Room }
import ./outcome { Reading }
import ./recording { Recording }
import ./sensor { SensorId }
import ./standards { Standards, State }

pub data Row {
  id: SensorId,
  room: Room?,
  is_replaced: Bool,
  state: State,
  worst_alarm: Reading?,  // This is kept because a pipe that froze and thawed may have burst.
  open_alarm: Reading?,   // Its last reading if that's an alarm, however old it is.
}

spec fn is_true_of(state: State, last: Reading?, standards: Standards) -> Bool {
  match state {
    :never_heard => last is none
    :silent(since) => last is some(reading)
      and since == reading.at
      and standards.now - since > standards.silent_after
    :reporting(reading) => last == reading and standards.now - reading.at <= standards.silent_after
  }
}

pub spec fn is_frost_or_water(reading: Reading) -> Bool {
  match reading.frame.measure() {
    :temperature(degrees) => degrees <= 0
    :wet => true
    :dry => false
  }
}

// Returns a row for each sensor that has a room, and then for each other one that was heard.
pub fn survey(heard: Recording, home: House, standards: Standards) -> List<Row> {
  // No room is left out, and none is made up.
  claim every id, _ in home.rooms { result.any(row => row.id == id) }
  claim every row in result { row.room == home.rooms.get(row.id) }
  claim every row in result { row.is_replaced == home.is_replaced(row.id) }

  // A sensor is shown by its own last reading if that's recent, and otherwise by none.
  claim every row in result {
    is_true_of(row.state, heard.readings_of(row.id).last(), standards)
  }

  // The only older readings that a row keeps are alarms of its own sensor's.
  claim every row in result {
    if heard.readings_of(row.id).last() is some(last) and standards.is_alarm(last) {
      row.open_alarm == last
    } else {
      row.open_alarm is none
    }
  }

  claim every row in result {
    if row.worst_alarm is some(alarm) {
      standards.is_alarm(alarm) and heard.readings_of(row.id).has(alarm)
    }
  }

  // Frost or water is never forgotten for a milder alarm, whichever sensor reported it.
  claim every id: SensorId {
    if not heard.readings_of(id).is_empty() { result.any(row => row.id == id) }
  }

  claim every row in result {
    every reading in heard.readings_of(row.id) {
      if is_frost_or_water(reading) { row.worst_alarm is some(alarm) and is_frost_or_water(alarm) }
    }
  }

  tracks = heard.tracks()
  ids = home.own_sensors_and(tracks.keys())

  prove every id: SensorId {
    if tracks.has(id) { ids.has(id) }
  }

  ids.map(id => {
    track: [Reading] = tracks.get(id) else []
    Row {
      id,
      room: home.rooms.get(id),
      is_replaced: home.is_replaced(id),
      state: standards.state_of(track),
      worst_alarm: worst_alarm(track, standards),
      open_alarm: open_alarm(track, standards),
    }
  })
}

// The latest of the worst kind. A room is COLD while it thaws, which mustn't hide that it froze.
fn worst_alarm(track: [Reading], standards: Standards) -> Reading? {
  claim if result is some(alarm) { standards.is_alarm(alarm) and track.has(alarm) }
  claim every reading in track {
    if is_frost_or_water(reading) { result is some(alarm) and is_frost_or_water(alarm) }
  }

  track.last_where(reading => standards.condition(reading) is :freezing | :wet)
    else track.last_where(reading => standards.is_alarm(reading))
}

fn open_alarm(track: [Reading], standards: Standards) -> Reading? {
  last = try track.last()
  if standards.is_alarm(last) { last } else { none }
}
