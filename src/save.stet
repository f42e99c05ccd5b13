// What's kept of a game between sittings, and how it's written. A star isn't kept, since it follows
// from the best.
import json { Json }
import ./plan { Beat, Whistle }

pub data Save { open_hill: Int, hills: List<SavedHill> }  // The first hill is number 1.

pub Save is Json { is_saved = true }

pub data SavedHill {
  whistles: List<Whistle>,
  playhead: Beat,
  seen: Beat,
  hints: Size,
  has_hints_up: Bool,
  best: SavedWin?,
}

SavedHill is Json

pub data SavedWin { whistles: List<Whistle>, beat: Beat }

pub fn SavedHill.untouched() -> SavedHill {
  SavedHill { whistles: [], playhead: 0, seen: 0, hints: 0, has_hints_up: false, best: none }
}

// Why some bytes aren't a game that play could have given.
pub type Damage = malformed | hills | in_hill(number: Int, flaw: Flaw)

pub table Flaw | title: LogLine {
  whistles     | "whistles that their hill doesn't allow"
  playhead     | "a playhead or gap bars that play couldn't give"
  hints        | "hints that play couldn't give"
  false_best   | "a best that doesn't win as it says"
  missed_best  | "a win that should have been the best"
}

pub fn Damage.message(self) -> LogLine {
  match self {
    :malformed => "it's cut short, or isn't a save"
    :hills => "it doesn't have this game's hills"
    :in_hill(number, flaw) => "hill {number} has {flaw.title}"
  }
}

// It doesn't end in a newline, so that a save that's short of even one byte is damaged.
pub fn Save.encode(self) -> Text {
  claim json.spells(result, self)

  json.encode(self)
}

// This checks only the form. `App.restore` checks what it holds.
pub fn Save.decode(contents: [u8]) -> Save {
  claim every saved: Save {
    if json.spells(contents, saved) { succeeds and result == saved }
  }

  json.decode_saved<Save>(contents) catch _ { fail Damage.malformed }
}

// Finds the first hill with a value that `decode` refuses, such as a playhead of 61. Returns that
// damage, after the save with that hill and the later ones reset. It's none if there's no such
// hill.
pub fn find_bad_value(contents: [u8]) -> (Save, Damage)? {
  {
    document = json.parse(contents)
    entries = document.at("hills").items().list()
    var lower = Save {
      open_hill: document.at("open_hill").int(),
      hills: List.filled(entries.size, SavedHill.untouched()),
    }

    for index, entry in entries {
      lower.hills[index] = entry.decode<SavedHill>() catch e {
        if e.cause is :missing { return none }

        // The path is like hills[2].whistles[0].beat.
        field = (try e.path.split('.').get(1)).cut('[').0
        return (lower, :in_hill(index + 1, try flaw_in(field)))
      }
    }

    none
  } catch _ {
    none
  }
}

table flaw_in(field: Str) -> Flaw? {
  "whistles"                => :whistles
  "playhead" or "seen"      => :playhead
  "hints" or "has_hints_up" => :hints
  "best"                    => :false_best
  else                      => none
}
