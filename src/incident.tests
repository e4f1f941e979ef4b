import ./recording { Damage }
import ./sensor { Kind }
import ./transmitter { Value, leak_sensor, recording_of, said, thermometer }

const test_standards = Standards { now: Moment.epoch() + 300m, silent_after: 100m, cold_below: 5.0 }

// Of each kind, number 0 has a room, and has replaced number 1. Number 2 is a stranger.
fn hall() -> House {
  var home = House.new()
  for kind in Kind.all {
    home.assign(SensorId { kind, number: 1 }, "Hall")
    home.confirm(SensorId { kind, number: 0 }, SensorId { kind, number: 1 })
  }

  home
}

fn minute_of(at: Moment) -> Int { (at - Moment.epoch()) / 1m }

fn describe(one: Incident) -> Text {
  trouble: Text = match one.trouble {
    :alarm(:temperature(degrees)) => "{degrees.units}"
    :alarm(measure) => if measure == :wet { "wet" } else { "dry" }
    :silence => "silent"
    :damage(line_count) => "{line_count}"
  }

  until = if one.until is some(ended) { "{minute_of(ended)}" } else { "" }
  "{one.subject} {trouble} {minute_of(one.from)}-{until}"
}

// Takes each of one sensor's readings as a minute and a value.
fn alarms_from(id: SensorId, readings: [(Int, Value)]) -> List<Text> {
  heard = recording_of(readings.map(((minute, value)) => said(minute * 1m, id, value)), 300m)
  find_all(heard, hall(), test_standards).filter(one => one.trouble is :alarm(_)).map(describe)
}

expect alarms_from(thermometer(0), [(0, 50), (10, 49), (20, -60), (30, 0), (40, 50), (50, 90)])
  == ["T-0000 -60 10-40"]

test "alarms are one incident if there's at most an hour between them" {
  expect alarms_from(leak_sensor(0), [(0, 1), (10, 0), (70, 1)]) == ["L-0000 wet 0-"]
  expect alarms_from(leak_sensor(0), [(0, 1), (10, 0), (20, 0), (71, 1)])
    == ["L-0000 wet 0-10", "L-0000 wet 71-"]
}

test "silence ends an alarm only if its sensor has no room, and is silent now" {
  expect alarms_from(leak_sensor(0), [(10, 1)]) == ["L-0000 wet 10-"]
  id = leak_sensor(each(1, 2))
  expect alarms_from(id, [(10, 1), (199, 1)]) == ["{id} wet 10-299"]
  expect alarms_from(id, [(10, 1), (200, 1)]) == ["{id} wet 10-"]
  expect alarms_from(id, [(10, 1), (150, 0)]) == ["{id} wet 10-150"]
}

expect alarms_from(thermometer(1), [(10, -30)]) == ["T-0001 -30 10-110"]
expect alarms_from(thermometer(2), [(10, -30)]).is_empty()

test "ties go by identifier, with an alarm before a silence, and damage last" {
  lines = Damage { first_line: 1, line_count: 2, from: Moment.epoch(), until: Moment.epoch() + 9m }
  sent = [said(0m, thermometer(0), 10), said(0m, leak_sensor(0xA), 1), said(0m, leak_sensor(9), 1)]
  expect find_all(recording_of(sent, 300m, lines), hall(), test_standards).map(describe) == [
    "L-0000 silent 0-",
    "L-0009 wet 0-100",
    "L-000A wet 0-100",
    "T-0000 10 0-",
    "T-0000 silent 0-",
    "damage 2 0-9",
  ]
}

// Times are in tens of minutes, so that a gap is often right at a limit.
type Tick = Int where 0 <= it < 30
type Number = u16 where it < 3
type Level = Int where 0 <= it < 4
data Report { tick: Tick, level: Level }

fn Report.value_for(self, id: SensorId) -> Value {
  if id.kind == :leak { @level / 2 } else { [90, 50, 49, -20][@level] }
}

// Paints the minutes that were in alarm, fills the short gaps, and reads off what's painted.
fn painted_alarms(id: SensorId, reports: [Report]) -> List<Text> {
  if id == thermometer(2) { return [] }
  is_bad = List.filled_by(30, tick => {
    reports.last_where(report => report.tick <= tick) is some(report) and report.level >= 2
  })

  is_painted = List.filled_by(30, tick => {
    before = is_bad[..tick + 1].find_last_where(bad => bad) else return false
    after = tick + (is_bad[tick..].find(true) else return false)
    after - before - 1 <= 6
  })

  var expected = List<Text>()
  for from in 0..30 {
    if not is_painted[from] or from > 0 and is_painted[from - 1] { continue }
    end = from + (is_painted[from..].find(false) else (30 - from))
    during = reports.filter(report => from <= report.tick < end)
    lowest = during.map(report => report.value_for(id)).min() else panic("no reading")
    last = during[during.size - 1].tick
    until = if end < 30 {
      "{end * 10}"
    } else if id.number != 0 and last < 20 {
      "{last * 10 + 100}"
    } else {
      ""
    }

    expected.push("{id} {if id.kind == :leak { "wet" } else { "{lowest}" }} {from * 10}-{until}")
  }

  expected
}

test "a sensor's alarms match a painted timeline" (generated: List<Report>, number: Number) {
  id = each(thermometer(number), leak_sensor(number))
  var reports = generated.sorted_by(report => report.tick)
  reports.dedup_by(report => report.tick)
  expect alarms_from(id, reports.map(report => (report.tick * 10, report.value_for(id))))
    == painted_alarms(id, reports)
}

test "a confirm that's undone leaves the same incidents" (
  reports: List<(Number, Kind, Report)>,
  renamed: List<(Kind, Number, Number)>,
) {
  var home = hall()
  for (kind, number, former) in renamed {
    home.confirm(SensorId { kind, number }, SensorId { kind, number: former }) catch _ {}
  }

  sent = reports.map(((number, kind, report)) => {
    id = SensorId { kind, number }
    said(report.tick * 10m, id, report.value_for(id))
  })

  heard = recording_of(sent, 300m)
  had = find_all(heard, home, test_standards)
  for former in home.rooms.keys() {
    for id in [SensorId { ..former, number: 2 }, SensorId { ..former, number: 9 }] {
      if not home.aliases(id).is_empty() { continue }
      home.confirm(id, former)
      home.assign(former, "Hall")
      home.forget(id)
      expect find_all(heard, home, test_standards) == had
    }
  }
}
