import ./transmitter { thermometer }

// With so few, steps often name the same one.
type Number = u16 where it < 4
type Step = assign(Number, is_loft: Bool) | confirm(Number, Number) | forget(Number)

// One physical sensor, and each number that it has had. The last is its number now.
data Device { room: Text, numbers: List<u16> }

fn find(devices: [Device], number: u16) -> Size? {
  devices.find_where(device => device.numbers.last() == number)
}

fn release(edit devices: List<Device>, number: u16) {
  for edit device in devices { device.numbers.retain(other => other != number) }
}

// Removes and returns the numbers that a device in this room had before this one.
fn take_back(edit devices: List<Device>, number: u16, room: Str) -> List<u16> {
  for edit device in devices {
    if device.room == room and device.numbers.find(number) is some(at) {
      rest = device.numbers.split_off(at)
      return replace(edit device.numbers, rest)
    }
  }

  []
}

test "a replaced identifier takes back just the earlier ones, and just in its old room" {
  saved = `{"rooms":{"T-0001":"Loft"},`
    + `"replaced_by":{"T-0004":"T-0001","T-0003":"T-0001","T-0002":"T-0001"}}`
  var home = json.decode_saved<House>(saved)
  (room, heir) = each(("Loft", thermometer(3)), ("Hall", thermometer(1)))
  home.assign(thermometer(3), room)
  expect home.replaced_by
    == Map.of_pairs([(thermometer(4), heir), (thermometer(2), thermometer(1))])
}

test "a house agrees with a plain list of devices, and reads back as saved" (steps: List<Step>) {
  var home = House.new(), devices = List<Device>()
  for step in steps {
    match step {
      :assign(number, is_loft) => {
        room = if is_loft { "Loft" } else { "Hall" }
        home.assign(thermometer(number), room) catch _ {}
        if find(devices, number) is none {
          earlier = take_back(edit devices, number, room)
          release(edit devices, number)
          devices.push(Device { room, numbers: earlier + [number] })
        }
      }
      :confirm(number, former) => {
        home.confirm(thermometer(number), thermometer(former)) catch _ {}
        if find(devices, former) is some(at) and find(devices, number) is none {
          release(edit devices, number)
          devices[at].numbers.push(number)
        }
      }
      :forget(number) => {
        home.forget(thermometer(number)) catch _ {}
        devices.retain(device => device.numbers.last() != number)
      }
    }

    for number in u16(0)..4 {
      room = devices.first_where(device => device.numbers.has(number))?.room
      is_current = find(devices, number) is not none
      expect home.rooms.get(thermometer(number)) == if is_current { room } else { none }
      expect home.former_room(thermometer(number)) == if is_current { none } else { room }
      numbers = devices.first_where(device => device.numbers.has(number))?.numbers else []
      expect home.aliases(thermometer(number)) == numbers.map(thermometer)
    }
  }

  read_back = json.decode_saved<House>(json.pretty(json.encode(home)))
  expect read_back == home and read_back.replaced_by.keys() == home.replaced_by.keys()
}
