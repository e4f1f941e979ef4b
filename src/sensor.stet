// What a sensor is called, and what it can measure.

pub table Kind | letter: Str | noun: Str {
  thermometer  | "T"         | "thermometer"
  leak         | "L"         | "leak sensor"
}

// A sensor picks a new number whenever its battery is changed. The kind is part of the identifier,
// so that a thermometer that picks a leak sensor's number can't speak for it.
pub data SensorId { kind: Kind, number: u16 }

pub SensorId is Shown {
  fn text(self) -> Text {
    // The file of rooms keeps an identifier as its text.
    claim SensorId.read(result) == self

    "{@kind.letter}-{@number.hex(4).upper_ascii()}"
  }
}

pub SensorId is FromText {
  misfit = "must be an identifier such as T-3A7F or L-0C21"

  fn read(text: Str) -> SensorId? {
    (letter, some(digits)) = text.cut('-') else return none
    if digits.size != 4 { return none }
    kind = try Kind.all.first_where(kind => kind.letter.equals_no_case_ascii(letter))
    SensorId { kind, number: try u16.of(try digits.parse_digits(16)) }
  }
}

pub type Celsius = Decimal(1)
pub type Measure = temperature(Celsius) | wet | dry

test "an identifier reads back from its text" (id: SensorId) { expect SensorId.read("{id}") == id }

expect SensorId.read("l-0c21") == SensorId { kind: :leak, number: 0x0C21 }
expect SensorId.read(each("", "T", "T-", "3A7F", "X-3A7F", "T-3A7", "T-3A7FF", "T-+A7F")) is none
