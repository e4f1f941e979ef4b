// Guesses which known sensor a new identifier is, after a battery change. It only reads the House.
import ./house { House, Room }
import ./outcome { Reading }
import ./recording { Recording }
import ./sensor { SensorId }
import ./standards { Standards }

pub table Clue        | phrase: Str {
  appeared_soon       | "appeared within an hour"
  battery_was_low     | "old battery was low"
  same_speed          | "same pulse speed"
  same_interval       | "same time between readings"
  similar_temperature | "similar temperature"
}

const clues_to_mention = 2
const clues_to_be_probable = 3

// How many readings on each side of the change are compared. Speeds drift over a winter.
const sample_size = 9

pub data Match { id: SensorId, former: SensorId, room: Room, clues: List<Clue> }
pub data Suggestion { pair: Match, is_probable: Bool }

// When several batteries are changed at once, matches compete for the same sensors. One that a
// rival beats is left out, and one that a rival ties with is only possible.
pub fn suggest(heard: Recording, home: House, standards: Standards) -> List<Suggestion> {
  // It never proposes to move a sensor that has a room, or to swap one kind for the other, and it
  // names the room that confirming would give.
  claim every suggestion in result { is_allowed(suggestion.pair, home) }

  matches = find_matches(heard.tracks(), home, standards)
  var suggestions = List<Suggestion>()
  for pair in matches {
    best_rival =
      matches.filter(other => pair.competes_with(other)).map(rival => rival.clues.size).max() else 0
    if pair.clues.size < best_rival { continue }
    is_probable = pair.clues.size >= clues_to_be_probable and pair.clues.size > best_rival
    suggestions.push(Suggestion { pair, is_probable })
  }

  suggestions
}

spec fn is_allowed(pair: Match, home: House) -> Bool {
  not home.rooms.has(pair.id)
    and home.rooms.get(pair.former) == pair.room
    and pair.id.kind == pair.former.kind
}

fn Match.competes_with(self, other: Match) -> Bool {
  (@id == other.id) != (@former == other.former)
}

// Pairs each reporting stranger with each silent sensor that stopped before the stranger began.
fn find_matches(
  tracks: Map<SensorId, List<Reading>>,
  home: House,
  standards: Standards,
) -> List<Match> {
  claim every pair in result { is_allowed(pair, home) }

  var matches = List<Match>()
  for former, room in home.rooms {
    before = tracks.get(former) else continue
    if standards.state_of(before) is not :silent(stopped) { continue }
    for id, after in tracks {
      if home.rooms.has(id) or id.kind != former.kind { continue }
      if standards.state_of(after) is not :reporting(_) or after[0].at <= stopped { continue }

      clues = Clue.all.filter(
        clue => clue.holds(before.last_items(sample_size), after.first_items(sample_size))
      )
      if clues.size >= clues_to_mention { matches.push(Match { id, former, room, clues }) }
    }
  }

  matches
}

fn Clue.holds(self, before: [Reading], after: [Reading]) -> Bool {
  require not before.is_empty() and not after.is_empty()

  last = before[before.size - 1]
  match self {
    :appeared_soon => after[0].at - last.at <= 1h
    :battery_was_low => last.frame.has_low_battery()
    :same_speed => is_within_3_percent(speed(before), speed(after))
    :same_interval => is_within_3_percent(interval(before), interval(after))
    :similar_temperature => tenths_of_degree(before) is some(was)
      and tenths_of_degree(after) is some(now)
      and (now - was).abs() <= 30
  }
}

fn is_within_3_percent(was: Duration?, now: Duration?) -> Bool {
  was is some(earlier) and now is some(later) and (later - earlier).abs() <= earlier * 3 / 100
}

fn speed(readings: [Reading]) -> Duration? { median(readings.map(reading => reading.unit * 1us)) }

fn interval(readings: [Reading]) -> Duration? {
  var gaps = List<Duration>()
  for index in 1..readings.size { gaps.push(readings[index].at - readings[index - 1].at) }
  median(gaps)
}

fn tenths_of_degree(readings: [Reading]) -> Int? {
  median(readings.filter_map(reading => if reading.frame.measure() is :temperature(degrees) {
    degrees.units
  } else {
    none
  }))
}

// A median isn't misled by a lost burst, or by a sensor that was warmed in someone's hand.
fn median<T: Ordered + Copy>(values: [T]) -> T? {
  if values.is_empty() { none } else { values.sorted()[(values.size - 1) / 2] }
}
