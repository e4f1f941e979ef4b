// Proves that "all is well" can be trusted. The program calls none of this.
//
// The main results come first. They say that all is well only if:
// - each room's sensor is reporting, and has nothing bad to say (good_news_is_true)
// - no identifier that it replaced is reporting an alarm (no_alarm_from_a_room_is_ignored)
// - every incident is acknowledged (no_incident_goes_unseen), which takes in every alarm that
//   counts (no_alarm_goes_unseen) and every long gap between readings (no_gap_goes_unseen)
// The last says that those are enough, if there's a room (calm_is_good_news).
part of verdict

spec fn verdict_on(heard: Recording, home: House, standards: Standards) -> Verdict {
  unacknowledged = incident.find_unacknowledged(heard, home, standards)
  judge(status.survey(heard, home, standards), unacknowledged, standards)
}

// The harm that the verdict exists to prevent, stated on the readings themselves.
pub proof fn good_news_is_true(heard: Recording, home: House, standards: Standards, id: SensorId) {
  require home.rooms.has(id)

  claim if verdict_on(heard, home, standards) == :all_is_well {
    (if heard.damage is some(lines) { home.has_acknowledged(:damage, lines.until) })
      and heard.readings_of(id).last() is some(last)
      and standards.now - last.at <= standards.silent_after
      and not last.frame.has_low_battery()
      and match last.frame.measure() {
        :temperature(degrees) => degrees > 0 and degrees >= standards.cold_below
        :wet => false
        :dry => true
      }
  }
}

// A `confirm` may have been a mistake, so a room is as cold or as wet as any sensor that it has
// had.
pub proof fn no_alarm_from_a_room_is_ignored(
  heard: Recording,
  home: House,
  standards: Standards,
  id: SensorId,
) {
  require home.is_watched(id)
  require heard.readings_of(id).last() is some(last)
    and standards.now - last.at <= standards.silent_after
    and match last.frame.measure() {
      :temperature(degrees) => degrees <= 0 or degrees < standards.cold_below
      :wet => true
      :dry => false
    }

  claim verdict_on(heard, home, standards) == :urgent
}

// An acknowledgment counts only for its own name, and only for what was over by its time.
pub proof fn no_incident_goes_unseen(heard: Recording, home: House, standards: Standards) {
  claim if verdict_on(heard, home, standards) == :all_is_well {
    every one in incident.find_all(heard, home, standards) {
      one.until is some(ended) and home.has_acknowledged(one.subject, ended)
    }
  }
}

// However long ago it was, cold or water is urgent until the owner has acknowledged that very
// sensor, up to when it recovered or, if it has no room, fell silent for good.
pub proof fn no_alarm_goes_unseen(
  heard: Recording,
  home: House,
  standards: Standards,
  id: SensorId,
  index: Int,
) {
  require heard.readings_of(id).get(index) is some(alarm)
    and (alarm.frame.measure() == :wet or standards.is_alarm(alarm) and home.is_watched(id))

  spec track = heard.readings_of(id)
  claim verdict_on(heard, home, standards) == :urgent
    or (any later, reading in track {
      later > index
        and not standards.is_alarm(reading)
        and home.has_acknowledged(:sensor(id), reading.at)
    })
    or (not home.rooms.has(id)
      and track.last() is some(last)
      and standards.now - last.at > standards.silent_after
      and home.has_acknowledged(:sensor(id), last.at + standards.silent_after))

  prove incident.cover_track(incident.find_all(heard, home, standards), id, track, home, standards)
  prove every one in incident.find_all(heard, home, standards) {
    if one.subject == :sensor(id) and not one.is_acknowledged(home) {
      verdict_on(heard, home, standards) == :urgent
    }
  }
}

// A room that went unheard between two readings has to be acknowledged up to the second of them,
// even if that identifier has since been replaced.
pub proof fn no_gap_goes_unseen(
  heard: Recording,
  home: House,
  standards: Standards,
  id: SensorId,
  later: Int,
) {
  require home.is_watched(id)
  require 1 <= later < heard.readings_of(id).size

  spec track = heard.readings_of(id)
  claim if verdict_on(heard, home, standards) == :all_is_well {
    track[later].at - track[later - 1].at <= standards.silent_after
      or home.has_acknowledged(:sensor(id), track[later].at)
  }

  spec from = track[later - 1].at
  spec until = track[later].at
  if until - from > standards.silent_after {
    prove silence.find_all(heard, home, standards).has(silence.Silence { id, from, until })
  }
}

// Status doesn't cry wolf either.
pub proof fn calm_is_good_news(heard: Recording, home: House, standards: Standards) {
  require not home.rooms.is_empty()
  require every one in incident.find_all(heard, home, standards) { one.is_acknowledged(home) }
  require every id, _ in home.rooms {
    heard.readings_of(id).last() is some(last)
      and standards.now - last.at <= standards.silent_after
      and not last.frame.has_low_battery()
      and not standards.is_alarm(last)
  }

  require every id: SensorId {
    if heard.readings_of(id).last() is some(last) and home.is_watched(id) {
      standards.now - last.at > standards.silent_after or not standards.is_alarm(last)
    }
  }

  claim verdict_on(heard, home, standards) == :all_is_well

  spec rows = status.survey(heard, home, standards)
  prove every row in rows {
    if row.room is none { not is_in_trouble(row, standards) }
  }

  prove every row in rows { not is_in_trouble(row, standards) }
  spec unacknowledged = incident.find_unacknowledged(heard, home, standards)
  prove unacknowledged.is_empty()
  prove urgent_rows(rows, unacknowledged, standards).is_empty()
  prove home.rooms.keys().first() is some(id) and home.rooms.has(id)
}

// The rest are special cases. They add nothing to the main results, but each names a harm.

// A case of no_alarm_goes_unseen.
// A leak sensor's battery may have been changed, and its new identifier not yet confirmed.
pub proof fn water_is_never_good_news(
  heard: Recording,
  home: House,
  standards: Standards,
  id: SensorId,
) {
  require heard.readings_of(id).last() is some(last)
    and last.frame.measure() == :wet
    and standards.now - last.at <= standards.silent_after

  claim verdict_on(heard, home, standards) == :urgent

  no_alarm_goes_unseen(heard, home, standards, id, heard.readings_of(id).size - 1)
}

// A case of no_alarm_goes_unseen.
// A sensor that falls silent after saying WET may have drowned, however long ago that was. Only the
// owner can clear that, and only if it has no room.
pub proof fn silence_never_clears_water(
  heard: Recording,
  home: House,
  standards: Standards,
  id: SensorId,
) {
  require heard.readings_of(id).last() is some(last)
    and last.frame.measure() == :wet
    and (home.rooms.has(id)
      or not home.has_acknowledged(:sensor(id), last.at + standards.silent_after))

  claim verdict_on(heard, home, standards) == :urgent

  no_alarm_goes_unseen(heard, home, standards, id, heard.readings_of(id).size - 1)
}

// A case of no_gap_goes_unseen.
// No `confirm` clears such a gap, whether it replaces that identifier, its successor or another.
pub proof fn confirm_never_clears_a_gap(
  heard: Recording,
  before: House,
  after: House,
  standards: Standards,
  successor: SensorId,
  former: SensorId,
  id: SensorId,
  later: Int,
) {
  require before.allows(:confirm(successor, former))
    and before.becomes(after, :confirm(successor, former))
  require before.is_watched(id)
  require 1 <= later < heard.readings_of(id).size

  spec track = heard.readings_of(id)
  claim if verdict_on(heard, after, standards) == :all_is_well {
    track[later].at - track[later - 1].at <= standards.silent_after
      or before.has_acknowledged(:sensor(id), track[later].at)
  }

  no_gap_goes_unseen(heard, after, standards, id, later)
}
