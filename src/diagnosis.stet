// Works out what to tell the player of a file that `Save.decode` refused. That takes a save whole
// or not at all, so this reads it a hill at a time, to name the one that she can reset.
import json
import ./attempt { Attempt }
import ./levels { LevelIndex }
import ./save { Damage, Flaw, SavedHill }

// The fields of a SavedHill, and what she's told that a hill has if one's value is bad.
table Field    | flaw: Flaw {
  whistles     | :whistles
  playhead     | :playhead
  seen         | :playhead
  hints        | :hints
  has_hints_up | :hints
  best         | :false_best
}

// A hill is named only if the first entry that can't be decoded has a bad value, such as a playhead
// of 61. The rest is then judged in the same order as in a save that did decode.
pub fn damage_in(contents: [u8]) -> Damage {
  {
    document = json.parse(contents)
    open_hill = document.at("open_hill").int()
    entries = document.at("hills").items().list()
    bad = entries.find_where(entry => decode_error(entry) is not none) else return :malformed
    flaw = bad_value_in(entries[bad], bad) else return :malformed

    if not save.has_games_hills(entries.size, open_hill) { return :hills }
    for index, entry in entries[..bad] {
      if flaw_in(entry.decode<SavedHill>(), index) is some(lower) {
        return :in_hill(index + 1, lower)
      }
    }

    :in_hill(bad + 1, flaw)
  } catch json.Error(_) {
    :malformed
  }
}

// It's none if what stops this entry is something missing, and not a value that's there.
fn bad_value_in(entry: json.Node, index: Int) -> Flaw? {
  error = try decode_error(entry)
  if error.cause is :missing { return none }
  Field.all.first_where(field => error.path.starts_with("hills[{index}].{field.name}"))?.flaw
}

fn decode_error(entry: json.Node) -> json.Error? {
  _ = entry.decode<SavedHill>() catch e { return e }
  none
}

// Why play couldn't have given this hill, which only playing its whistles can show.
fn flaw_in(saved: SavedHill, level_index: LevelIndex) -> Flaw? {
  if saved == SavedHill.untouched() { return none }
  _ = Attempt.restore(saved, level_index) catch flaw { return flaw }
  none
}
