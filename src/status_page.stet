// What the status command prints.
import unicode
import ./status { Row, Standards }
import ./wording

pub fn render(rows: [Row], end: Moment, standards: Standards) -> Text {
  var page = "Status at {wording.when(standards.now)}\n\n"
  if not rows.is_empty() {
    heading: List<Text> = ["ROOM", "SENSOR", "STATE", "LAST HEARD", "NOTE"]
    page += unicode.format_table([heading] + rows.map(row => cells(row, standards)), []) + "\n"
  }

  if standards.is_silence(end, standards.now) {
    page += "The recording stops at {wording.when(end)}. Check the receiver, and --start.\n"
  }

  page + verdict(rows, standards) + "\n"
}

fn cells(row: Row, standards: Standards) -> List<Text> {
  (state, last_heard): (Text, Text) = match row.state {
    :never_heard => ("SILENT", "never")
    :silent(since) => ("SILENT for {wording.span(standards.now - since)}", wording.when(since))
    :reporting(last) => (wording.reading(last.frame, standards.cold_below), wording.when(last.at))
  }

  [row.room else wording.no_room, "{row.id}", state, last_heard, past_alarm(row, standards)]
}

fn past_alarm(row: Row, standards: Standards) -> Text {
  alarm = row.last_alarm else return ""
  if row.state == :reporting(alarm) { return "" }
  "at {wording.when(alarm.at)} it was {wording.reading(alarm.frame, standards.cold_below)}"
}

fn verdict(rows: [Row], standards: Standards) -> Text {
  if status.all_is_well(rows, standards) { return "All is well now." }
  urgent = rows.filter(row => row.needs_attention(standards))
  if urgent.is_empty() {
    return "No sensor has a room yet. Run: pulses assign SENSOR ROOM"
  }

  names = urgent.map(row => if row.room is some(room) { "{room} ({row.id})" } else { "{row.id}" })
  "NEEDS ATTENTION: {names.join(", ")}"
}
