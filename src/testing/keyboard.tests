// What a terminal sends for each key, and runs of keys that tests often type.
import random
import ../levels
import ../plan { Whistle }

pub const right = "\x1b[C"
pub const left = "\x1b[D"
pub const up = "\x1b[A"
pub const down = "\x1b[B"
pub const home = "\x1b[H"
pub const end = "\x1b[F"

// Some keys that the game has no use for: z, Enter, Shift-Tab and Ctrl-A.
pub const unused_keys: List<Text> = ["z", "\r", "\x1b[Z", "\x01"]

// The keys that place these whistles, from the start of a gather.
pub fn keys_for(whistles: [Whistle]) -> Text {
  var keys = "", playhead = 0
  for whistle in whistles {
    keys.add(right.repeat(whistle.beat - playhead) + "{whistle.command.key}")
    playhead = whistle.beat
  }

  keys
}

pub fn solution_keys(index: Int) -> Text { keys_for(levels.all[index].solution) }

// Each is one of these letters, or a key that moves the playhead.
pub fn random_keys(letters: Str, count: Size, edit rng: random.Rng) -> List<Text> {
  keys: List<Text> = [right, right, right, right, left, up, down, home, end]
    + letters.char_list().map(key => "{key}")
  List.filled_by(count, _ => keys[rng.below(keys.size)])
}
