// What a recording is judged by: when a sensor is silent, and when a reading is an alarm.
import ./condition { Condition }
import ./outcome { Reading }
import ./sensor { Celsius }

pub data Standards { now: Moment, silent_after: Duration, cold_below: Celsius }

pub fn Standards.is_silence(self, from: Moment, until: Moment) -> Bool {
  until - from > @silent_after
}

pub fn Standards.condition(self, reading: Reading) -> Condition {
  Condition.of(reading.frame.measure(), @cold_below)
}

pub fn Standards.is_alarm(self, reading: Reading) -> Bool { @condition(reading).is_alarm }

// A silent sensor's state holds no reading, so there's nothing to show it as dry or warm by.
pub type State = never_heard | silent(since: Moment) | reporting(Reading)

// `track` is one sensor's readings, oldest first.
pub fn Standards.state_of(self, track: [Reading]) -> State {
  last = track.last() else return :never_heard
  if @is_silence(last.at, @now) { :silent(last.at) } else { :reporting(last) }
}
