import ./transmitter { thermometer }

// With so few, steps often name the same one.
type Number = u16 where it < 4
type Step = assign(Number, is_loft: Bool) | confirm(Number, Number) | forget(Number)

// One physical sensor, and each number that it has had. The last is its number now.
data Device { room: Text, numbers: List<u16> }

fn find(devices: [Device], number: u16) -> Size? {
  devices.find_where(device => device.numbers.last() == number)
}

fn release(edit devices: List<Device>, number: u16) {
  for edit device in devices { device.numbers.retain(other => other != number) }
}

test "a house agrees with a plain list of devices, and reads back as saved" (steps: List<Step>) {
  var home = House.new(), devices = List<Device>()
  for step in steps {
    match step {
      :assign(number, is_loft) => {
        room = if is_loft { "Loft" } else { "Hall" }
        home.assign(thermometer(number), room) catch _ {}
        if find(devices, number) is none {
          release(edit devices, number)
          devices.push(Device { room, numbers: [number] })
        }
      }
      :confirm(number, former) => {
        home.confirm(thermometer(number), thermometer(former)) catch _ {}
        if find(devices, former) is some(at) and find(devices, number) is none {
          release(edit devices, number)
          devices[at].numbers.push(number)
        }
      }
      :forget(number) => {
        home.forget(thermometer(number)) catch _ {}
        devices.retain(device => device.numbers.last() != number)
      }
    }

    for number in u16(0)..4 {
      room = devices.first_where(device => device.numbers.has(number))?.room
      is_current = find(devices, number) is not none
      expect home.rooms.get(thermometer(number)) == if is_current { room } else { none }
      expect home.former_room(thermometer(number)) == if is_current { none } else { room }
    }
  }

  expect json.decode_saved<House>(json.encode(home)) == home
}
