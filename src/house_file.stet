// Keeps the House in a JSON file. A missing file is a house with no rooms yet, but a damaged one is
// an error, since saving over it would erase the owner's work.
import io
import json
import ./house { House }

pub data Damaged { reason: Text }

pub Damaged is Shown {
  fn text(self) -> Text { "the file of rooms is damaged: {@reason}" }
}

pub fn load(path: Path) -> House {
  saved = io.read(path) catch io.Error { reason: :missing, .. } { return House.new() }
  parse(saved)
}

// Other runs wait their turn, and a crash leaves either the old file or the new one.
pub fn change<E>(path: Path, apply: readonly fn(edit House) fails E) {
  io.update(path, contents => {
    var changed = if contents is some(saved) { parse(saved) } else { House.new() }
    apply(edit changed)
    "{json.pretty(json.encode(changed))}\n".into_bytes()
  })
}

fn parse(saved: [u8]) -> House {
  json.decode_saved<House>(saved) catch e { fail Damaged { reason: "{e}" } }
}
