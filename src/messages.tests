// What she's told under the timeline. hints.tests and quitting.tests have the rest.
import random
import ./levels
import ./plan { Whistle }
import ./testing/keyboard { down, end, home, keys_for, left, right, solution_keys }
import ./testing/player { playhead_after_waiting, screen_after }
import ./testing/screen { Screen }

// The whistles heard and the beat of the win, as the best gives them after one gather.
fn score_on(screen: Screen) -> (Int, Int)? {
  numbers = screen.best().words().filter_map(word => word.to_int())
  (try numbers.get(0), try numbers.get(1))
}

test "a refusal is explained until the next key" {
  keys = "w" + right + "d" + right + "l"
  expect screen_after(keys).contains("No whistles left")
  expect not screen_after(keys + left).contains("No whistles left")
}

test "each refusal says what's really in the way" {
  (keys, message) = each(
    ("w" + right + "d" + right + "l", "No whistles left. Shift one, or remove one."),
    (end + "w", "It's too dark to whistle at dusk. Rewind first."),
    ("w[", "That whistle is already at the start."),
    (end + left + "w]", "That whistle is already at the last beat before dusk."),
    ("w" + end + "d", "The gate is shut. Rewind to change a whistle."),
    ("u", "There's nothing to undo."),
    ("w" + right.repeat(8) + "b", "You haven't won this hill yet."),
    (each("t", "hnt"), "You haven't had a hint on this hill yet."),
    (
      right + "w" + right + "dht",
      "There aren't enough whistles left for the hints. Remove some of your own.",
    ),
    (right + "w" + left + "x", "There's no whistle here or earlier."),
    ("w" + right + "d[", "Another whistle is in the way."),
  )
  expect screen_after(keys).message_row(0) == message
}

test "the gather ends in a win or at dusk" {
  expect screen_after("w" + end).contains("Every pair is in")
    and screen_after("w" + end).contains("★")
  expect not screen_after("w").contains("★")
  expect screen_after(end).contains("sheep still out")
}

test "a win is compared with the old shepherd's" {
  expect screen_after("w" + end).contains("with 1 whistle. The old shepherd does no better.")
  expect screen_after("d" + right + "w" + end)
    .contains("with 2 whistles. The old shepherd does it with 1.")
  short_cut =
    keys_for([Whistle(0, :circle_left), Whistle(23, :circle_right), Whistle(25, :walk_up)])
  expect screen_after("nnn" + short_cut + end).contains("Even the old shepherd needs 4!")
}

test "with as many whistles, the old shepherd does better if he's sooner" {
  (keys, beat, news) = each(
    (right.repeat(40) + "w", 49, "1 whistle. The old shepherd does it by beat 9."),
    (right + "w", 10, "1 whistle. The old shepherd does it by beat 9."),
    ("w", 9, "1 whistle. The old shepherd does no better."),
    ("nr" + right.repeat(9) + "w", 20, "2 whistles. The old shepherd does it by beat 19."),
    ("nr" + right.repeat(8) + "w", 19, "2 whistles. The old shepherd does no better."),
    ("nr" + right.repeat(6) + "w", 17, "2 whistles. The old shepherd does no better."),
  )
  screen = screen_after(keys + end)
  expect screen.beat() == beat and screen.message_row(0) == "Every pair is in, with {news}"
}

test "what she's told of the old shepherd is true of his hints, on any hill" (seed: u64) {
  var rng = random.new(seed)
  index = rng.below(levels.all.size)
  solution = levels.all[index].solution
  opening = "n".repeat(index)
  (needed, his_beat) = score_on(screen_after(opening + "h".repeat(solution.size) + "t" + end))
    else panic("his hints don't win")

  // She starts late and is a little off. Her spare whistle may be heard, or be left after the win.
  delay = rng.below(3)
  var whistles = solution.map(his => Whistle(his.beat + delay + rng.below(2), his.command))
  if rng.below(2) == 0 {
    whistles.push(Whistle(rng.below(60), whistles[whistles.size - 1].command))
  }

  placing = whistles.sorted_by(whistle => -whistle.beat).map(whistle => home + keys_for([whistle]))
  screen = screen_after(opening + placing.join("") + end + down)
  if not screen.message_row(0).starts_with("Every pair is in") { return }

  (heard, her_beat) = score_on(screen) else panic("a win has no best")
  for (verdict, is_true) in [
    ("Even the old shepherd needs {needed}!", heard < needed),
    ("The old shepherd does it with {needed}.", heard > needed),
    ("The old shepherd does it by beat {his_beat}.", heard == needed and his_beat < her_beat),
    ("The old shepherd does no better.", heard == needed and her_beat <= his_beat),
  ] {
    expect screen.message_row(0).ends_with(verdict) == is_true
  }
}

test "a whistle that's left after the win isn't counted" {
  expect screen_after(right.repeat(30) + "d" + home + "w" + end).contains("with 1 whistle.")
  keys = "nnn"
    + keys_for([Whistle(58, :lie_down), Whistle(59, :walk_up)])
    + home
    + keys_for([Whistle(0, :circle_left), Whistle(23, :circle_right), Whistle(25, :walk_up)])
  expect screen_after(keys + down + down).contains("with 3 whistles.")
}

test "past the win, the screen still tells of the win, and Space plays it again" {
  keys = keys_for([Whistle(30, :lie_down)]) + home + "w"
  at_win = screen_after(keys + end)
  past_win = screen_after(keys + down)
  expect at_win.beat() == 9 and past_win.beat() == 30
  expect past_win.above_timeline() == at_win.above_timeline()
  expect playhead_after_waiting(keys + down + " ") == 3
  expect playhead_after_waiting(keys + end + left + " ") == 9
}

test "one win isn't the whole game" {
  expect screen_after("w" + end).contains("Press n for the next hill.")
}

test "the whole game can be won from the keyboard" {
  keys = List.filled_by(levels.all.size, index => solution_keys(index) + end)
  screen = screen_after(keys.join("n"))
  expect screen.contains("hills ★★★★★★★★") and screen.contains("every hill")
}
