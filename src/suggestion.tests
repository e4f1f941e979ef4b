import ./transmitter { Sent, Value, leak_sensor, recording_of, said, thermometer }

const test_standards = Standards { now: Moment.epoch() + 5h, silent_after: 30m, cold_below: 5.0 }

// A sensor that reports steadily for a while.
data Spell {
  id: SensorId,
  from: Duration,
  until: Duration,
  interval: Duration = 5m,
  unit: Int = 500,
  value: Value = 100,
  has_low_battery: Bool = false,
}

fn suggestions(spells: [Spell]) -> List<Suggestion> {
  var sent = List<Sent>(), home = House.new()
  for spell in spells {
    for count in 0..=(spell.until - spell.from) / spell.interval {
      after = spell.from + spell.interval * count
      sent.push(said(after, spell.id, spell.value, spell.has_low_battery, spell.unit))
    }
  }

  home.assign(thermometer(1), "Loft")
  home.assign(thermometer(2), "Hall")
  home.assign(leak_sensor(3), "Cellar")
  suggest(recording_of(sent, 5h), home, test_standards)
}

fn verdicts(spells: [Spell]) -> List<Text> {
  suggestions(spells).map(one => {
    "{one.pair.id.number} is {if one.is_probable { "probably" } else { "possibly" }} {one.pair.room}"
  })
}

const loft = Spell { id: thermometer(1), from: 0s, until: 2h }
const hall = Spell { id: thermometer(2), from: 0s, until: 2h }
const newcomer = Spell { id: thermometer(8), from: 3h, until: 5h }

expect verdicts([loft, newcomer]) == ["8 is probably Loft"]

test "each clue holds up to its limit, and no further" {
  tired = Spell { ..loft, has_low_battery: true }
  (near, far, clue) = each(
    (newcomer, Spell { ..newcomer, from: 3h + 1s }, Clue.appeared_soon),
    (Spell { ..newcomer, unit: 515 }, Spell { ..newcomer, unit: 484 }, Clue.same_speed),
    (
      Spell { ..newcomer, interval: 291s },
      Spell { ..newcomer, interval: 310s },
      Clue.same_interval,
    ),
    (Spell { ..newcomer, value: 130 }, Spell { ..newcomer, value: 69 }, Clue.similar_temperature),
  )
  expect suggestions([tired, near])[0].pair.clues == Clue.all
  expect suggestions([tired, far])[0].pair.clues == Clue.all.filter(other => other != clue)
}

test "two clues make a match possible, and one isn't mentioned" {
  unlike = Spell { ..newcomer, unit: 900, interval: 1m }
  expect verdicts([loft, unlike]) == ["8 is possibly Loft"]
  expect verdicts([loft, Spell { ..unlike, value: -50 }]).is_empty()
}

// A neighbor's sensor that was heard alongside the loft's can't be the loft's.
expect verdicts([loft, Spell { ..newcomer, from: 2h }]).is_empty()

// Nor can one of another kind, or one that has a room.
expect verdicts([loft, Spell { ..newcomer, id: each(leak_sensor(8), thermometer(2)) }]).is_empty()

// The known sensor has to be silent, and the new one mustn't be.
expect verdicts([Spell { ..loft, until: 270m }, Spell { ..newcomer, from: 275m }]).is_empty()
expect verdicts([loft, Spell { ..newcomer, until: 4h }]).is_empty()

test "a leak sensor is followed too" {
  cellar = Spell { ..loft, id: leak_sensor(3), value: 0 }
  expect verdicts([cellar, Spell { ..newcomer, id: leak_sensor(8), value: 0 }])
    == ["8 is probably Cellar"]
}

test "sensors that can't be told apart are only possible" {
  expect verdicts([loft, hall, newcomer]) == ["8 is possibly Loft", "8 is possibly Hall"]
  expect verdicts([loft, newcomer, Spell { ..newcomer, id: thermometer(9) }])
    == ["8 is possibly Loft", "9 is possibly Loft"]
}

test "two batteries changed in one visit are told apart by speed" {
  spells = [
    loft,
    Spell { ..hall, unit: 540 },
    Spell { ..newcomer, unit: 538 },
    Spell { ..newcomer, id: thermometer(9) },
  ]
  expect verdicts(spells) == ["9 is probably Loft", "8 is probably Hall"]
}
