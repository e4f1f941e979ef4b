// What the status command prints with --brief.
import ./incident { Incident }
import ./status { Row, Standards }
import ./wording

pub fn render(rows: [Row], unacknowledged: [Incident], standards: Standards) -> Text {
  var items = room_items(rows, standards)
  if items.is_empty() { items.push("no rooms") }
  if not unacknowledged.is_empty() {
    items.push(unacknowledged.size.with_noun("unacknowledged incident"))
  }

  is_well = status.judge(rows, unacknowledged, standards) == :all_is_well
  "{if is_well { "OK" } else { "ATTENTION" }}: {items.join("; ")}\n"
}

fn room_items(rows: [Row], standards: Standards) -> List<Text> {
  rows.filter_map(row => "{try row.room} {latest_news(row, standards)}")
}

// A sensor's latest reading, unless that would show a silent one as dry or warm.
fn latest_news(row: Row, standards: Standards) -> Text {
  match row.state {
    :never_heard => "never heard"
    :reporting(last) => wording.reading(last.frame, standards.cold_below)
    :silent(since) => if row.open_alarm is some(last) {
      wording.reading(last.frame, standards.cold_below)
    } else {
      "SILENT for {wording.span(standards.now - since)}"
    }
  }
}
