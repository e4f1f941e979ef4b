// What the status command prints with --brief.
import ./house { House }
import ./incident { Incident }
import ./recording { Recording }
import ./standards { Standards }
import ./status { Row }
import ./verdict
import ./wording

pub fn render(rows: [Row], unacknowledged: [Incident], standards: Standards) -> Text {
  claim result.starts_with(
    if verdict.judge(rows, unacknowledged, standards) == :all_is_well {
      "OK: "
    } else {
      "ATTENTION: "
    }
  )

  var items = room_items(rows, standards)
  if items.is_empty() { items.push("no rooms") }
  if not unacknowledged.is_empty() {
    items.push(unacknowledged.size.with_noun("unacknowledged incident"))
  }

  is_well = verdict.judge(rows, unacknowledged, standards) == :all_is_well
  "{if is_well { "OK" } else { "ATTENTION" }}: {items.join("; ")}\n"
}

fn room_items(rows: [Row], standards: Standards) -> List<Text> {
  rows.filter_map(row => "{try row.room} {latest_news(row, standards)}")
}

// A silent sensor's latest reading is given only if it was an alarm.
fn latest_news(row: Row, standards: Standards) -> Text {
  match row.state {
    :never_heard => "never heard"
    :reporting(last) => wording.reading(last.frame, standards.cold_below)
    :silent(since) => {
      silent = wording.silent_for(standards.now - since)
      last = row.open_alarm else return silent
      silent + ", was {wording.reading(last.frame, standards.cold_below)}"
    }
  }
}

// A sensor's item goes by its own last reading, which stands alone only while it's recent.
pub proof fn news_is_true(heard: Recording, home: House, standards: Standards, row: Row) {
  require status.survey(heard, home, standards).has(row)

  claim if heard.readings_of(row.id).last() is some(last) {
    if standards.now - last.at <= standards.silent_after {
      latest_news(row, standards)
        .starts_with(wording.word_for(last.frame.measure(), standards.cold_below))
    } else if standards.is_alarm(last) {
      latest_news(row, standards)
        == "SILENT for {wording.span(standards.now - last.at)}"
          + ", was {wording.reading(last.frame, standards.cold_below)}"
    } else {
      latest_news(row, standards) == "SILENT for {wording.span(standards.now - last.at)}"
    }
  } else {
    latest_news(row, standards) == "never heard"
  }
}

// The harm, stated on the readings and the words themselves.
pub proof fn silence_is_never_good_news(
  heard: Recording,
  home: House,
  standards: Standards,
  row: Row,
) {
  require status.survey(heard, home, standards).has(row)
  require every reading in heard.readings_of(row.id) {
    standards.now - reading.at > standards.silent_after
  }

  // So it never begins "warm" or "dry", and no old alarm passes for a new one.
  claim latest_news(row, standards).starts_with("SILENT for ")
    or latest_news(row, standards) == "never heard"

  news_is_true(heard, home, standards, row)
}
