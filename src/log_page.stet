// What the log command prints.
import ./house { House }
import ./recording { Recording }
import ./sensor { SensorId }
import ./silence { Silence }
import ./standards { Standards }
import ./wording

// A silence is listed where it ends, so the log's last word on a silent sensor is that it's silent.
pub fn each_line<E>(heard: Recording, home: House, standards: Standards, print: fn(Str) fails E) {
  silences = silence.find_all(heard, home, standards)
  var next = 0
  for reading in heard.readings {
    while silences.get(next) is some(over) and over.until is some(ended) and ended <= reading.at {
      print(silence_line(over, home, standards.now))
      next += 1
    }

    frame = reading.frame
    print(line(reading.at, frame.sensor(), home, wording.reading(frame, standards.cold_below)))
  }

  for ongoing in silences[next..] { print(silence_line(ongoing, home, standards.now)) }
}

fn silence_line(period: Silence, home: House, now: Moment) -> Text {
  tense = if period.until is none { "still" } else { "was" }
  until = period.until else now
  silent = wording.silent_for(until - period.from)
  line(until, period.id, home, "{tense} {silent}, since {wording.when(period.from)}")
}

fn line(at: Moment, id: SensorId, home: House, event: Str) -> Text {
  "{wording.when(at)}  {id}  {wording.room(home, id)}  {event}\n"
}
