// What an incident is about, which is the name that the owner acknowledges it by.
import ./sensor { SensorId }

pub type Subject = sensor(SensorId) | damage

pub Subject is Shown {
  fn text(self) -> Text {
    match self {
      :sensor(id) => id.text()
      :damage => "damage"
    }
  }
}
