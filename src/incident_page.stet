// What the incidents command prints, and what status says of incidents.
import unicode
import ./house { House }
import ./incident { Incident }
import ./standards { Standards }
import ./subject { Subject }
import ./wording

const heading: List<Text> = ["ROOM", "SENSOR", "WORST", "FROM", "UNTIL", "LASTED", "NOTE"]

pub fn render(incidents: [Incident], home: House, standards: Standards) -> Text {
  if incidents.is_empty() { return "No incidents.\n" }
  unicode.format_table([heading] + incidents.map(one => cells(one, home, standards)), [])
}

// Lists those that are over, and the commands that acknowledge them, which begin with `program`.
pub fn reminder(
  unacknowledged: [Incident],
  home: House,
  standards: Standards,
  program: Str,
) -> Text {
  var over = List<Incident>(), latest_ends = Map<Subject, Moment>()
  for one in unacknowledged {
    ended = one.until else continue
    over.push(one)
    edit latest = latest_ends.get_or_insert(one.subject, ended)
    latest = max(latest, ended)
  }

  if over.is_empty() { return "" }
  var text = "Over, but not acknowledged:\n{render(over, home, standards)}\n"
  text += "Once you've looked into these, run:\n"
  for subject, ended in latest_ends {
    text += "  {program} acknowledge {subject} --until {wording.when(ended)}\n"
  }

  text + "\n"
}

fn cells(one: Incident, home: House, standards: Standards) -> List<Text> {
  room: Text = if one.subject is :sensor(id) { wording.room(home, id) } else { "(recording)" }
  worst: Text = match one.trouble {
    :alarm(measure) => wording.measurement(measure, standards.cold_below)
    :silence => "SILENT"
    :damage(line_count) => wording.damaged_lines(line_count)
  }

  until: Text = if one.until is some(ended) { wording.when(ended) } else { "ongoing" }
  lasted = wording.span((one.until else standards.now) - one.from)
  note: Text = if one.is_acknowledged(home) { "acknowledged" } else { "" }
  [room, one.subject.text(), worst, wording.when(one.from), until, lasted, note]
}
