// What's kept of a game between sittings, and how it's written. A star isn't kept, since it follows
// from the best.
import json { Json }
import ./levels
import ./plan { Beat, Whistle }

pub data Save { open_hill: Int, hills: List<SavedHill> }  // The first hill is number 1.

pub Save is Json { is_saved = true }

pub data SavedHill {
  whistles: List<Whistle>,
  playhead: Beat,
  seen: Beat,
  hints: Size,
  has_hints_up: Bool,
  best: SavedWin?,
}

pub SavedHill is Json

pub data SavedWin { whistles: List<Whistle>, beat: Beat }

pub fn SavedHill.untouched() -> SavedHill {
  SavedHill { whistles: [], playhead: 0, seen: 0, hints: 0, has_hints_up: false, best: none }
}

// Whether a save with this many hills has all of this game's, with one of them open.
pub fn has_games_hills(count: Int, open_hill: Int) -> Bool {
  count == levels.all.size and 1 <= open_hill <= count
}

// Why some bytes aren't a game that play could have given.
pub type Damage = malformed | hills | in_hill(number: Int, flaw: Flaw)

pub table Flaw | title: LogLine {
  whistles     | "whistles that their hill doesn't allow"
  playhead     | "a playhead or gap bars that play couldn't give"
  hints        | "hints that play couldn't give"
  false_best   | "a best that doesn't win as it says"
  missed_best  | "a win that should have been the best"
}

pub fn Damage.message(self) -> LogLine {
  match self {
    :malformed => "it's cut short, or isn't a save"
    :hills => "it doesn't have this game's hills"
    :in_hill(number, flaw) => "hill {number} has {flaw.title}"
  }
}

// It doesn't end in a newline, so that a save that's short of even one byte is damaged.
pub fn Save.encode(self) -> Text {
  claim json.spells(result, self)

  json.encode(self)
}

// This checks only the form. `App.restore` checks what it holds.
pub fn Save.decode(contents: [u8]) -> Save? {
  claim every saved: Save {
    if json.spells(contents, saved) { result == saved }
  }

  json.decode_saved<Save>(contents) catch _ { none }
}
