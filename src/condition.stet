// What a measure means for the pipes.
import ./sensor { Celsius, Measure }

pub table Condition | word: Str  | is_alarm: Bool {
  warm              | "warm"     | false
  cold              | "COLD"     | true
  freezing          | "FREEZING" | true
  dry               | "dry"      | false
  wet               | "WET"      | true
}

pub fn Condition.of(measure: Measure, cold_below: Celsius) -> Condition {
  claim result.is_alarm == match measure {
    :temperature(degrees) => degrees < cold_below or degrees <= 0
    :wet => true
    :dry => false
  }

  claim if not result.is_alarm {
    result == (if measure == :dry { :dry } else { :warm })
  }

  match measure {
    :temperature(degrees) if degrees <= 0 => :freezing
    :temperature(degrees) if degrees < cold_below => :cold
    :temperature(_) => :warm
    :wet => :wet
    :dry => :dry
  }
}

expect Condition.of(:temperature(5.0), 5.0) == :warm
expect Condition.of(:temperature(each(4.9, 0.1)), 5.0) == :cold
expect Condition.of(:temperature(each(0.0, -0.1)), each(5.0, -10.0)) == :freezing
expect Condition.of(:wet, 5.0) == :wet
