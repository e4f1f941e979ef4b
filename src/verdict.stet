// Whether all is well, and if it isn't, who needs attention.
part good_news

import ./house { House }
import ./incident { Incident }
import ./recording { Recording }
import ./sensor { SensorId }
import ./silence
import ./standards { Standards }
import ./status { Row }

// The page's last line and the exit code both come from this, so that they can't disagree.
pub type Verdict = all_is_well | urgent | no_rooms | damaged_recording

// With no rooms nothing is being watched, and a damaged line may have been part of an alarm.
pub fn judge(rows: [Row], unacknowledged: [Incident], standards: Standards) -> Verdict {
  if not urgent_rows(rows, unacknowledged, standards).is_empty() { return :urgent }
  if not rows.any(row => row.room is not none) { return :no_rooms }
  if unacknowledged.is_empty() { :all_is_well } else { :damaged_recording }
}

// The rows that need attention.
pub fn urgent_rows(rows: [Row], unacknowledged: [Incident], standards: Standards) -> List<Row> {
  claim every row in rows {
    result.has(row)
      == (is_in_trouble(row, standards)
        or unacknowledged.any(one => one.subject == :sensor(row.id)))
  }

  subjects = Set.of(unacknowledged.map(one => one.subject))
  rows.filter(row => is_in_trouble(row, standards) or subjects.has(:sensor(row.id)))
}

// Whether a sensor needs attention whatever has been acknowledged.
fn is_in_trouble(row: Row, standards: Standards) -> Bool {
  // A replaced identifier is meant to be silent. If it isn't, it may still be in its room.
  if row.is_replaced {
    return row.state is :reporting(reading) and standards.is_alarm(reading)
  }

  // A sensor with no room may be a neighbor's, so only its incidents count.
  if row.room is none { return false }

  :reporting(reading) = row.state else return true
  standards.is_alarm(reading) or reading.frame.has_low_battery()
}
