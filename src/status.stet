// How each sensor is doing now.
import ./condition { Condition }
import ./decoder { Reading }
import ./house { House, Room }
import ./recording { Recording }
import ./sensor { Celsius, SensorId }

// What a recording is judged by.
pub data Standards { now: Moment, silent_after: Duration, cold_below: Celsius }

pub fn Standards.is_silence(self, from: Moment, until: Moment) -> Bool {
  until - from > @silent_after
}

fn Standards.condition(self, reading: Reading) -> Condition {
  Condition.of(reading.frame.measure(), @cold_below)
}

pub fn Standards.is_alarm(self, reading: Reading) -> Bool { @condition(reading).is_alarm }

// A silent sensor's state holds no reading, so there's nothing to show it as dry or warm by.
pub type State = never_heard | silent(since: Moment) | reporting(Reading)

// `worst_alarm` is kept because a pipe that froze and thawed may have burst.
pub data Row {
  id: SensorId,
  room: Room?,
  is_replaced: Bool,
  state: State,
  last_said_wet: Bool,
  worst_alarm: Reading?,
}

// `track` is one sensor's readings, oldest first.
pub fn state_of(track: [Reading], standards: Standards) -> State {
  last = track.last() else return :never_heard
  if standards.is_silence(last.at, standards.now) { :silent(last.at) } else { :reporting(last) }
}

spec fn is_true_of(state: State, last: Reading?, standards: Standards) -> Bool {
  match state {
    :never_heard => last is none
    :silent(since) => last is some(reading)
      and since == reading.at
      and standards.now - since > standards.silent_after
    :reporting(reading) => last == reading and standards.now - reading.at <= standards.silent_after
  }
}

pub spec fn is_frost_or_water(reading: Reading) -> Bool {
  match reading.frame.measure() {
    :temperature(degrees) => degrees <= 0
    :wet => true
    :dry => false
  }
}

// Returns a row for each sensor that has a room, and then for each other one that was heard.
pub fn survey(heard: Recording, home: House, standards: Standards) -> List<Row> {
  // No room is left out, and none is made up.
  claim every id, _ in home.rooms { result.any(row => row.id == id) }
  claim every row in result { row.room == home.rooms.get(row.id) }
  claim every row in result { row.is_replaced == home.is_replaced(row.id) }

  // A sensor is shown by its own last reading if that's recent, and otherwise by none.
  claim every row in result {
    is_true_of(row.state, heard.readings_of(row.id).last(), standards)
  }

  claim every row in result {
    row.last_said_wet == (heard.readings_of(row.id).last()?.frame.measure() == :wet)
  }

  // The only older reading that a row keeps is an alarm of its own sensor's.
  claim every row in result {
    if row.worst_alarm is some(alarm) {
      standards.is_alarm(alarm) and heard.readings_of(row.id).has(alarm)
    }
  }

  // Frost or water is never forgotten for a milder alarm, whichever sensor reported it.
  claim every id: SensorId {
    if not heard.readings_of(id).is_empty() { result.any(row => row.id == id) }
  }

  claim every row in result {
    every reading in heard.readings_of(row.id) {
      if is_frost_or_water(reading) { row.worst_alarm is some(alarm) and is_frost_or_water(alarm) }
    }
  }

  tracks = heard.tracks()
  ids = home.own_sensors_and(tracks.keys())

  prove every id: SensorId {
    if tracks.has(id) { ids.has(id) }
  }

  ids.map(id => {
    track: [Reading] = tracks.get(id) else []
    Row {
      id,
      room: home.rooms.get(id),
      is_replaced: home.is_replaced(id),
      state: state_of(track, standards),
      last_said_wet: track.last()?.frame.measure() == :wet,
      worst_alarm: worst_alarm(track, standards),
    }
  })
}

// The latest of the worst kind. A room is COLD while it thaws, which mustn't hide that it froze.
fn worst_alarm(track: [Reading], standards: Standards) -> Reading? {
  claim if result is some(alarm) { standards.is_alarm(alarm) and track.has(alarm) }
  claim every reading in track {
    if is_frost_or_water(reading) { result is some(alarm) and is_frost_or_water(alarm) }
  }

  track.last_where(reading => standards.condition(reading) is :freezing | :wet)
    else track.last_where(reading => standards.is_alarm(reading))
}

pub fn Row.needs_attention(self, standards: Standards) -> Bool {
  // A replaced identifier is meant to be silent. If it isn't, it may still be in its room.
  if @is_replaced {
    return @state is :reporting(reading) and standards.is_alarm(reading)
  }

  // A sensor with no room may be a neighbor's outdoor thermometer, so only water makes it urgent.
  // It stays so in silence, since it may have drowned.
  if @room is none { return @last_said_wet }

  :reporting(reading) = @state else return true
  standards.is_alarm(reading) or reading.frame.has_low_battery()
}

// The page's last line and the exit code both come from this, so that they can't disagree.
pub type Verdict = all_is_well | urgent | no_rooms | damaged_recording

// With no rooms nothing is being watched, and a damaged line may have been part of an alarm.
pub fn judge(rows: [Row], heard: Recording, standards: Standards) -> Verdict {
  if rows.any(row => row.needs_attention(standards)) { return :urgent }
  if not rows.any(row => row.room is not none) { return :no_rooms }
  if heard.damage is none { :all_is_well } else { :damaged_recording }
}

// The harm that the rules above exist to prevent, stated on the readings themselves.
pub proof fn good_news_is_true(heard: Recording, home: House, standards: Standards, id: SensorId) {
  require home.rooms.has(id)

  claim if judge(survey(heard, home, standards), heard, standards) == :all_is_well {
    heard.damage is none
      and heard.readings_of(id).last() is some(last)
      and standards.now - last.at <= standards.silent_after
      and not last.frame.has_low_battery()
      and match last.frame.measure() {
        :temperature(degrees) => degrees > 0 and degrees >= standards.cold_below
        :wet => false
        :dry => true
      }
  }
}

// A leak sensor's battery may have been changed, and its new identifier not yet confirmed.
pub proof fn water_is_never_good_news(
  heard: Recording,
  home: House,
  standards: Standards,
  id: SensorId,
) {
  require heard.readings_of(id).last() is some(last)
    and last.frame.measure() == :wet
    and standards.now - last.at <= standards.silent_after

  claim judge(survey(heard, home, standards), heard, standards) == :urgent
}

// A sensor that falls silent after saying WET may have drowned, however long ago that was.
pub proof fn silence_never_clears_water(
  heard: Recording,
  home: House,
  standards: Standards,
  id: SensorId,
) {
  require heard.readings_of(id).last() is some(last) and last.frame.measure() == :wet
  require not (home.replaced_by.get(id) is some(now) and home.rooms.has(now))

  claim judge(survey(heard, home, standards), heard, standards) == :urgent
}

// A `confirm` may have been a mistake, so a room is as cold or as wet as any sensor that it has
// had.
pub proof fn no_alarm_from_a_room_is_ignored(
  heard: Recording,
  home: House,
  standards: Standards,
  id: SensorId,
) {
  require home.rooms.has(id) or (home.replaced_by.get(id) is some(now) and home.rooms.has(now))
  require heard.readings_of(id).last() is some(last)
    and standards.now - last.at <= standards.silent_after
    and match last.frame.measure() {
      :temperature(degrees) => degrees <= 0 or degrees < standards.cold_below
      :wet => true
      :dry => false
    }

  claim judge(survey(heard, home, standards), heard, standards) == :urgent
}

// Status doesn't cry wolf either.
pub proof fn calm_is_good_news(heard: Recording, home: House, standards: Standards) {
  require heard.damage is none and not home.rooms.is_empty()
  require every id, _ in home.rooms {
    heard.readings_of(id).last() is some(last)
      and standards.now - last.at <= standards.silent_after
      and not last.frame.has_low_battery()
      and not standards.is_alarm(last)
  }

  require every id: SensorId {
    if heard.readings_of(id).last() is some(last) {
      if home.replaced_by.get(id) is some(now) and home.rooms.has(now) {
        standards.now - last.at > standards.silent_after or not standards.is_alarm(last)
      } else {
        last.frame.measure() != :wet
      }
    }
  }

  claim judge(survey(heard, home, standards), heard, standards) == :all_is_well

  spec rows = survey(heard, home, standards)
  prove every row in rows {
    if row.state is :reporting(last) { heard.readings.has(last) }
  }

  prove every row in rows {
    if row.room is none { not row.needs_attention(standards) }
  }

  prove home.rooms.keys().first() is some(id) and home.rooms.has(id)
}
