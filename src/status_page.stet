// What the status command prints.
import unicode
import ./house { House }
import ./recording { Recording }
import ./status { Row, Standards }
import ./suggestion { Suggestion }
import ./wording

pub fn render(rows: [Row], heard: Recording, home: House, standards: Standards) -> Text {
  var page = "Status at {wording.when(standards.now)}\n\n"
  shown = rows.filter(row => not is_history(row, home))
  if not shown.is_empty() {
    heading: List<Text> = ["ROOM", "SENSOR", "STATE", "LAST HEARD", "NOTE"]
    page += unicode.format_table([heading] + shown.map(row => cells(row, home, standards)), [])
      + "\n"
  }

  for one in suggestion.suggest(heard, home, standards) { page += advice(one) }

  if standards.is_silence(heard.end, standards.now) {
    page += "The recording stops at {wording.when(heard.end)}. Check the receiver, and --start.\n"
  }

  page + last_line(rows, heard, standards) + "\n"
}

// An identifier that has been replaced is meant to be silent, but its alarms still matter.
fn is_history(row: Row, home: House) -> Bool {
  home.is_replaced(row.id) and row.state is :silent(_) and row.last_alarm is none
}

fn cells(row: Row, home: House, standards: Standards) -> List<Text> {
  (state, last_heard): (Text, Text) = match row.state {
    :never_heard => ("SILENT", "never")
    :silent(since) => ("SILENT for {wording.span(standards.now - since)}", wording.when(since))
    :reporting(last) => (wording.reading(last.frame, standards.cold_below), wording.when(last.at))
  }

  [wording.room(home, row.id), "{row.id}", state, last_heard, past_alarm(row, standards)]
}

fn past_alarm(row: Row, standards: Standards) -> Text {
  alarm = row.last_alarm else return ""
  if row.state == :reporting(alarm) { return "" }
  "at {wording.when(alarm.at)} it was {wording.reading(alarm.frame, standards.cold_below)}"
}

fn advice(one: Suggestion) -> Text {
  pair = one.pair
  likelihood = if one.is_probable { "probably" } else { "possibly" }
  clues = pair.clues.map(clue => clue.phrase).join(", ")
  """
    {pair.id} is {likelihood} {pair.room} ({pair.former}) after a battery change.
      Clues: {clues}.
      If it is, run: pulses confirm {pair.id} --replaces {pair.former}


    """
}

fn last_line(rows: [Row], heard: Recording, standards: Standards) -> Text {
  match status.judge(rows, heard, standards) {
    :all_is_well => "All is well now."
    :urgent => "NEEDS ATTENTION: {urgent_names(rows, standards)}"
    :no_rooms => "No sensor has a room yet. Run: pulses assign SENSOR ROOM"
    :damaged_recording =>
      "NEEDS ATTENTION: the recording has damaged lines, so an alarm may be missing."
  }
}

fn urgent_names(rows: [Row], standards: Standards) -> Text {
  urgent = rows.filter(row => row.needs_attention(standards))
  urgent
    .map(row => if row.room is some(room) { "{room} ({row.id})" } else { "{row.id}" })
    .join(", ")
}
