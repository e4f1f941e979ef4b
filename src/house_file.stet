// Keeps the House in a JSON file. A missing file is a house with no rooms yet, but a damaged one is
// an error, since saving over it would erase the owner's work.
import io
import json
import ./house { Change, House }

pub data Damaged { reason: Text }

pub Damaged is Shown {
  fn text(self) -> Text { "the file of rooms is damaged: {@reason}" }
}

// Whether the file stands for this house. Its contents are none if it's missing.
spec fn holds(contents: [u8]?, home: House) -> Bool {
  saved = contents
    else return home.rooms.is_empty() and home.replaced_by.is_empty() and home.acknowledged is none
  json.means_as_saved(json.unmarked(saved), home)
}

pub fn load(path: Path) -> House {
  claim if succeeds {
    (any io.read(from, _) returned saved { from == path and holds(saved, result) })
      or (io.read failed io.Error { reason: :missing, .. } and holds(none, result))
  }

  saved = io.read(path) catch io.Error { reason: :missing, .. } { return House.new() }
  parse(saved)
}

// Other runs wait their turn, and a crash leaves either the old file or the new one.
pub fn save_change(path: Path, change: Change) {
  claim before io.update(updated, _, _, _) { updated == path }
  claim io.update.calls.size <= 1
  claim if succeeds { io.update returned _ }

  io.update(path, contents => {
    claim if succeeds { result == changed_contents(contents, change) }

    changed_contents(contents, change)
  })
}

fn changed_contents(contents: [u8]?, change: Change) -> List<u8> {
  // What's saved is the house that the file held, with just this change. So a file that holds no
  // house is never saved over.
  claim if succeeds {
    any before: House {
      any after: House {
        holds(contents, before)
          and before.allows(change)
          and before.becomes(after, change)
          and holds(result, after)
      }
    }
  }

  var home = if contents is some(saved) { parse(saved) } else { House.new() }
  home.apply(change)
  "{json.pretty(json.encode(home))}\n".into_bytes()
}

fn parse(saved: [u8]) -> House {
  json.decode_saved<House>(saved) catch e { fail Damaged { reason: "{e}" } }
}
