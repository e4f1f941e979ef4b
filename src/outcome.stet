// What the decoder makes of a recording.
import ./frame { Frame }
import ./timing { Microseconds }

// `unit` is the speed that the burst was sent at.
pub data Reading { at: Moment, frame: Frame, unit: Microseconds }

// The oldest is first, and none is from outside the period.
pub spec fn are_in_order(readings: [Reading], from: Moment, until: Moment) -> Bool {
  from <= until
    and (every reading in readings { from <= reading.at <= until })
    and every later in 0..readings.size {
      every earlier in 0..later { readings[earlier].at <= readings[later].at }
    }
}

pub spec fn is_among(sent: Frame, readings: [Reading]) -> Bool {
  any reading in readings { reading.frame == sent }
}

// What the bursts that have ended came to.
pub data Decoded { readings: List<Reading> = [], unreadable_bursts: Size = 0 }
