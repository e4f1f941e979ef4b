// What the status command prints.
import unicode
import ./house { House }
import ./incident { Incident }
import ./incident_page
import ./outcome { Reading }
import ./recording { Recording }
import ./sensor { SensorId }
import ./standards { Standards }
import ./status { Row }
import ./suggestion { Suggestion }
import ./verdict
import ./wording

// The commands that it suggests begin with `program`.
pub fn render(
  rows: [Row],
  unacknowledged: [Incident],
  heard: Recording,
  home: House,
  standards: Standards,
  program: Str,
) -> Text {
  claim result.starts_with(title(standards) + table_of(lines_for(rows, home, standards)))
  claim result.ends_with("All is well now.\n")
    == (verdict.judge(rows, unacknowledged, standards) == :all_is_well)

  var page = title(standards) + table_of(lines_for(rows, home, standards))
  page += incident_page.reminder(unacknowledged, home, standards, program)
  for one in suggestion.suggest(heard, home, standards) { page += advice(one, program) }

  if standards.is_silence(heard.end, standards.now) {
    page += "The recording stops at {wording.when(heard.end)}. Check the receiver, and --start.\n"
  }

  page + last_line(rows, unacknowledged, standards, program) + "\n"
}

fn title(standards: Standards) -> Text { "Status at {wording.when(standards.now)}\n\n" }

const heading: List<Text> = ["ROOM", "SENSOR", "STATE", "LAST HEARD", "NOTE"]

fn table_of(lines: [List<Text>]) -> Text {
  claim if not lines.is_empty() { result == unicode.format_table([heading] + lines, []) + "\n" }

  if lines.is_empty() { "" } else { unicode.format_table([heading] + lines, []) + "\n" }
}

fn lines_for(rows: [Row], home: House, standards: Standards) -> List<List<Text>> {
  // Every line is true of a row, and only that of a replaced identifier with no alarm may be
  // hidden.
  claim every line in result {
    any row in rows { shows(line, row, home, standards) }
  }

  claim every row in rows {
    if not row.is_replaced or row.worst_alarm is not none {
      any line in result { shows(line, row, home, standards) }
    }
  }

  rows.filter(row => not is_history(row)).map(row => cells(row, home, standards))
}

// A silent sensor's state is only ever SILENT, and its note only ever a past alarm. The note is
// left out only if there's no alarm, or the state shows it.
spec fn shows(line: [Text], row: Row, home: House, standards: Standards) -> Bool {
  [room, sensor, state, _, note] = line else return false
  room == wording.room(home, row.id)
    and sensor == row.id.text()
    and match row.state {
      :never_heard => state == "SILENT"
      :silent(since) => state == "SILENT for {wording.span(standards.now - since)}"
      :reporting(last) =>
        state.starts_with(wording.word_for(last.frame.measure(), standards.cold_below))
    }
    and if row.worst_alarm is some(alarm) and row.state != :reporting(alarm) {
      note.starts_with(
        "at {wording.when(alarm.at)} it was {wording.word_for(alarm.frame.measure(), standards.cold_below)}"
      )
    } else {
      note == ""
    }
}

pub proof fn no_room_is_hidden(heard: Recording, home: House, standards: Standards, row: Row) {
  require status.survey(heard, home, standards).has(row) and home.rooms.has(row.id)

  claim any line in lines_for(status.survey(heard, home, standards), home, standards) {
    shows(line, row, home, standards)
  }
}

// The harm, stated on the readings and the words themselves.
pub proof fn silence_is_never_good_news(
  heard: Recording,
  home: House,
  standards: Standards,
  id: SensorId,
) {
  require every reading in heard.readings_of(id) {
    standards.now - reading.at > standards.silent_after
  }

  claim every line in lines_for(status.survey(heard, home, standards), home, standards) {
    if line[1] == id.text() {
      line[2].starts_with("SILENT")
        and (line[4] == "" or any alarm in heard.readings_of(id) {
          line[4].starts_with("at {wording.when(alarm.at)} it was COLD")
            or line[4].starts_with("at {wording.when(alarm.at)} it was FREEZING")
            or line[4].starts_with("at {wording.when(alarm.at)} it was WET")
        })
    }
  }
}

// A pipe that froze may have burst, so a sensor's line says so, whatever it has reported since.
pub proof fn frost_and_water_are_never_hidden(
  heard: Recording,
  home: House,
  standards: Standards,
  reading: Reading,
) {
  require heard.readings.has(reading) and status.is_frost_or_water(reading)

  spec id = reading.frame.sensor()
  spec word = wording.word_for(reading.frame.measure(), standards.cold_below)
  claim any line in lines_for(status.survey(heard, home, standards), home, standards) {
    line[1] == id.text()
      and (line[2].starts_with(word) or any alarm in heard.readings_of(id) {
        line[4].starts_with("at {wording.when(alarm.at)} it was {word}")
      })
  }

  prove heard.readings_of(id).has(reading)
}

// An identifier that has been replaced is meant to be silent, but its alarms still matter.
fn is_history(row: Row) -> Bool {
  row.is_replaced and row.state is :silent(_) and row.worst_alarm is none
}

fn cells(row: Row, home: House, standards: Standards) -> List<Text> {
  claim shows(result, row, home, standards)

  (state, last_heard): (Text, Text) = match row.state {
    :never_heard => ("SILENT", "never")
    :silent(since) => (wording.silent_for(standards.now - since), wording.when(since))
    :reporting(last) => (wording.reading(last.frame, standards.cold_below), wording.when(last.at))
  }

  [wording.room(home, row.id), "{row.id}", state, last_heard, past_alarm(row, standards)]
}

fn past_alarm(row: Row, standards: Standards) -> Text {
  alarm = row.worst_alarm else return ""
  if row.state == :reporting(alarm) { return "" }
  "at {wording.when(alarm.at)} it was {wording.reading(alarm.frame, standards.cold_below)}"
}

fn advice(one: Suggestion, program: Str) -> Text {
  pair = one.pair
  likelihood = if one.is_probable { "probably" } else { "possibly" }
  clues = pair.clues.map(clue => clue.phrase).join(", ")
  """
    {pair.id} is {likelihood} {pair.room} ({pair.former}) after a battery change.
      Clues: {clues}.
      If it is, run: {program} confirm {pair.id} --replaces {pair.former}


    """
}

fn last_line(rows: [Row], unacknowledged: [Incident], standards: Standards, program: Str) -> Text {
  claim if verdict.judge(rows, unacknowledged, standards) == :all_is_well {
    result == "All is well now."
  } else {
    (result.starts_with("NEEDS ATTENTION: ") or result.starts_with("No sensor has a room"))
      and not result.ends_with("now.")
  }

  match verdict.judge(rows, unacknowledged, standards) {
    :all_is_well => "All is well now."
    :urgent => "NEEDS ATTENTION: {urgent_names(rows, unacknowledged, standards)}"
    :no_rooms => "No sensor has a room yet. Run: {program} assign SENSOR ROOM"
    :damaged_recording =>
      "NEEDS ATTENTION: the recording has damaged lines, so an alarm may be missing."
  }
}

fn urgent_names(rows: [Row], unacknowledged: [Incident], standards: Standards) -> Text {
  claim not result.ends_with(".")

  verdict.urgent_rows(rows, unacknowledged, standards).map(row => name_of(row)).join(", ")
}

// The identifier comes last, so that no name of a room can make the page end as good news does.
fn name_of(row: Row) -> Text {
  claim not result.is_empty() and not result.ends_with(".")

  if row.room is some(room) { "{room} ({row.id})" } else { "{row.id}" }
}
