import ./transmitter { Message, leak_sensor }

const wet: Bits = Message { id: leak_sensor(7), value: 1 }.bits()
const dry: Bits = Message { id: leak_sensor(7), value: 0 }.bits()

fn agreed(copies: [Bits]) -> Bits? { agreed_frame(copies)?.bits }

expect agreed([]) is none
expect agreed([wet]) == wet
expect agreed([wet, wet, wet]) == wet

// One valid copy is enough, even if more copies share the same damage.
expect agreed([wet ^ 4, wet, wet ^ 4]) == wet

// Valid copies that disagree need a majority.
expect agreed([dry, wet, wet]) == wet
expect agreed([dry, wet]) is none
expect agreed([dry, wet, dry ^ 1]) is none

// Another sensor's copies have no say.
const stranger: Bits = Message { id: leak_sensor(8), value: 0 }.bits()

expect agreed([wet ^ 4, wet, stranger, stranger]) == wet
expect agreed([dry, stranger, wet, wet, stranger]) == wet

// Copies that agree still need the checksum.
expect agreed([wet ^ 4, wet ^ 4, wet ^ 4]) is none
expect agreed([wet ^ 4, wet ^ 4, wet ^ 8]) is none
expect agreed([wet ^ 4, wet ^ 8]) is none

type Place = Int where 0 <= it < 16

test "three copies that are damaged in different places are repaired" (
  message: Message,
  places: [Place; 3],
) {
  sent = message.bits()
  copies = List<Bits>.filled_by(3, index => sent ^ (1 << (3 * places[index] + index)))
  expect agreed(copies) == sent
}

// A stuck transmitter sends ten copies a second, and its value moves on as the hours pass.
test "a day of copies with no majority is judged within the time limit" {
  other = Message { id: leak_sensor(7), value: 2 }.bits()
  expect agreed([dry, wet, other].flat_map(bits => List<Bits>.filled(300_000, bits))) is none
}

test "so are as many that are late to a majority, all damaged, or mostly another sensor's" {
  (early, late, expected): (Bits, Bits, Bits?) =
    each((dry, wet, wet), (wet ^ 4, wet ^ 8, none), (wet, stranger, wet))
  expect agreed(List<Bits>.filled(400_000, early) + List<Bits>.filled(500_000, late)) == expected
}
