// What the incidents command prints.
import unicode
import ./house { House }
import ./incident { Incident }
import ./status { Standards }
import ./wording

const heading: List<Text> = ["ROOM", "SENSOR", "WORST", "FROM", "UNTIL", "LASTED", "NOTE"]

pub fn render(incidents: [Incident], home: House, standards: Standards) -> Text {
  if incidents.is_empty() { return "No incidents.\n" }
  unicode.format_table([heading] + incidents.map(one => cells(one, home, standards)), [])
}

fn cells(one: Incident, home: House, standards: Standards) -> List<Text> {
  room: Text = if one.subject is :sensor(id) { wording.room(home, id) } else { "(recording)" }
  worst: Text = match one.trouble {
    :alarm(measure) => wording.measurement(measure, standards.cold_below)
    :silence => "SILENT"
    :damage(line_count) => wording.damaged_lines(line_count)
  }

  until: Text = if one.until is some(ended) { wording.when(ended) } else { "ongoing" }
  lasted = wording.span((one.until else standards.now) - one.from)
  note: Text = if one.is_acknowledged(home) { "acknowledged" } else { "" }
  [room, one.subject.text(), worst, wording.when(one.from), until, lasted, note]
}
