// What an incident is about, which is the name that the owner acknowledges it by.
import ./sensor { SensorId }

pub type Subject = sensor(SensorId) | damage

pub Subject is Shown {
  fn text(self) -> Text {
    // The file of rooms keeps a subject as its text.
    claim Subject.read(result) == self

    match self {
      :sensor(id) => id.text()
      :damage => "damage"
    }
  }
}

pub Subject is FromText {
  misfit = "must be an identifier such as T-3A7F or L-0C21, or damage"

  fn read(text: Str) -> Subject? {
    if text == "damage" { :damage } else { :sensor(try SensorId.read(text)) }
  }
}
