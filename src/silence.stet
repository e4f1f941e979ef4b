// The periods in which a sensor went unheard for too long.
import ./house { House }
import ./outcome { Reading }
import ./recording { Recording }
import ./sensor { SensorId }
import ./standards { Standards }

// `until` is none while it's ongoing.
pub data Silence { id: SensorId, from: Moment, until: Moment? }

// Returns them in the order that they ended, so those that haven't are last.
pub fn find_all(heard: Recording, home: House, standards: Standards) -> List<Silence> {
  claim every id: SensorId { cover_gaps(result, id, heard.readings_of(id), standards) }

  tracks = heard.tracks()
  ids = home.own_sensors_and(tracks.keys())
  var found = List<Silence>()
  for done, id in ids {
    invariant every earlier in ids[..done] {
      cover_gaps(found, earlier, heard.readings_of(earlier), standards)
    }

    var times = (tracks.get(id) else []).map(reading => reading.at)
    if awaited_since(id, times.first(), heard.start, tracks, home, standards) is some(since) {
      times.insert(0, since)
    }

    spec before = found
    spec track = heard.readings_of(id)
    spec shift = times.size - track.size
    prove every index, reading in track { times[index + shift] == reading.at }

    for index in 1..times.size {
      invariant every period in before { found.has(period) }
      invariant every later in 1..min(index - shift, track.size) {
        has_gap(found, id, track[later - 1].at, track[later].at, standards)
      }

      (from, until) = (times[index - 1], times[index])
      if standards.is_silence(from, until) { found.push(Silence { id, from, until }) }
    }

    // The silence after a replaced identifier is listed under its successor.
    if home.is_replaced(id) { continue }
    if times.last() is some(last) and standards.is_silence(last, standards.now) {
      found.push(Silence { id, from: last, until: none })
    }
  }

  prove every id: SensorId {
    if not heard.readings_of(id).is_empty() { ids.has(id) }
  }

  prove every id: SensorId { cover_gaps(found, id, heard.readings_of(id), standards) }

  found.sorted_by(silence => (silence.until else standards.now, silence.until is none))
}

// Each gap between two of a sensor's readings is listed if it's too long.
spec fn cover_gaps(found: [Silence], id: SensorId, track: [Reading], standards: Standards) -> Bool {
  every later in 1..track.size {
    has_gap(found, id, track[later - 1].at, track[later].at, standards)
  }
}

spec fn has_gap(
  found: [Silence],
  id: SensorId,
  from: Moment,
  until: Moment,
  standards: Standards,
) -> Bool {
  until - from <= standards.silent_after or found.has(Silence { id, from, until })
}

// A room waits for its sensor from the recording's start, or from when it was last heard under
// another identifier. Nobody waits for a stranger.
fn awaited_since(
  id: SensorId,
  first_heard: Moment?,
  start: Moment,
  tracks: Map<SensorId, List<Reading>>,
  home: House,
  standards: Standards,
) -> Moment? {
  aliases = home.aliases(id)
  if aliases.is_empty() { return none }
  earlier = aliases.filter_map(alias => {
    track = try tracks.get(alias)
    if first_heard is some(first) { return track.last_where(reading => reading.at < first)?.at }

    // An identifier that's still reporting may be a neighbor's, and can't stand in for this one.
    if standards.state_of(track) is :silent(stopped) { stopped } else { none }
  })

  earlier.max() else start
}
