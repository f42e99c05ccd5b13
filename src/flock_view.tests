import ./grid
import ./plan { Whistle }
import ./testing/keyboard { end, home, keys_for, right, solution_keys }
import ./testing/player { Player, screen_after, styled_after }

// Steps from the start to dusk after these keys, and returns each beat at which his line changes.
fn dog_lines_after(keys: Str) -> List<(Int, Text)> {
  var player = Player.new(keys + home), changes = List<(Int, Text)>()
  for beat in 0..=60 {
    line = player.look().dog_line()
    if changes.last()?.1 != line { changes.push((beat, line)) }
    player.press(right)
  }

  changes
}

test "the panel says which whistle the dog is obeying" {
  (key, doing) =
    each(("l", "circling left"), ("r", "circling right"), ("w", "walking up"), ("d", "lying down"))
  expect screen_after(key + right).contains("@  {doing}")
}

test "the panel says when a circling dog is stuck behind the pen" {
  stuck: List<(Int, Text)> = [
    (0, "lying down"),
    (1, "circling left"),
    (15, "blocked from circling left"),
  ]
  expect dog_lines_after("l") == stuck
  expect dog_lines_after("l" + right.repeat(20) + "r")
    == stuck + [(21, "circling right"), (49, "blocked from circling right")]
}

test "the panel says why a dog who's walking up stands still" {
  expect dog_lines_after("pw") == [
    (0, "lying down"),
    (1, "walking up"),
    (15, "blocked from walking up"),
    (16, "walking up"),
    (19, "in the middle of the flock"),
  ]
}

test "the panel says when two pairs block each other until dusk" {
  keys = "pp" + keys_for([
    Whistle(0, :circle_right),
    Whistle(27, :walk_up),
    Whistle(40, :circle_right),
    Whistle(43, :walk_up),
    Whistle(48, :circle_right),
  ])
  (onward, beat) = each((right.repeat(4), 52), (end, 60))
  screen = screen_after(keys + onward)
  expect screen.beat() == beat and screen.field_row(grid.rows - 1).contains("B a b A ")
  expect screen.panel().contains("B  cut off from her lamb")
  expect screen.panel().contains("b  blocked from its mother")
}

test "Tab goes through the sheep, and each gives its reason" {
  keys = "w" + right.repeat(3)
  expect screen_after(keys).contains("▸A  fleeing the dog")
  expect screen_after(keys).contains("Ewe A, at beat 3, fled south")
  expect screen_after(keys + "\t").contains("Lamb a, at beat 3, fled")
  expect screen_after(keys + "\t\t") == screen_after(keys)
}

test "Tab reaches every sheep of three pairs, and only the one that's asked is marked" {
  presses = each(0..=6)
  name = ["Ewe A", "Lamb a", "Ewe B", "Lamb b", "Ewe C", "Lamb c", "Ewe A"][presses]
  keys = "p" + "\t".repeat(presses)
  screen = screen_after(keys)
  letter = name.last_bytes(1)
  expect screen.contains("{name} hasn't moved yet.")
  expect screen.text.count("▸") == 1 and screen.contains("▸{letter}")
  expect styled_after(keys, style => style.underline) == "{letter} "
}

test "the best leaves room for the longest reason, on the hill with the most sheep" {
  var player = Player.new("p" + solution_keys(7) + end + "cw")
  expect player.look().best() == "best: 4 whistles, beat 34"

  // Seven rows of the panel are for the animals, two for a heading and one for the best.
  way = each(grid.Direction.all).word
  reason = "Ewe A, at beat {each(9, 60)}, ran {way}, back to her lamb {each(5, 10)} steps away. "
    + "The dog was close, but her lamb comes first."
  var panel = ui.Session.new((31, grid.rows - 10))
  shown = panel.render((edit provider) => with ui.View = edit provider { ui.text(reason) }).text()
  expect shown.replace("\n", " ").trim() == reason
}
