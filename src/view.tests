import random
import ./levels
import ./plan { Whistle }
import ./reasons
import ./testing/keyboard { end, home, keys_for, right, solution_keys }
import ./testing/player { Player, screen_after }
import ./testing/playing { random_whistles }
import ./testing/screen { Screen }

// The arrows for a move, by the signs of its two parts.
const arrows: [[Str; 3]; 3] = [["↖", "↑", "↗"], ["←", " ", "→"], ["↙", "↓", "↘"]]

// What the dog did in the last beat that was played, going by where the animals stood.
fn what_dog_did(app: App) -> Text {
  timeline = app.attempt.timeline
  beat = min(app.attempt.playhead, timeline.last_beat())
  if beat == 0 { return "lying down" }
  (before, dog) = (timeline.scenes[beat - 1], timeline.scenes[beat].dog)
  if dog.command is :lie_down or dog.at != before.dog.at { return dog.command.doing }
  if dog.command is :walk_up and before.center(timeline.hill) == dog.at {
    return "in the middle of the flock"
  }

  "blocked from {dog.command.doing}"
}

// Compares the header, the field and the panel with the scene at the playhead.
fn expect_true_screen(screen: Screen, app: App) {
  now = app.attempt.scene()
  map = app.attempt.level().map.lines()
  pairs_in = now.pairs.count(pair => [pair.ewe.at, pair.lamb.at].all(at => map[at.y][at.x] == '_'))
  expect screen.header().contains("pairs in {pairs_in}/{now.pairs.size}")
  expect screen.contains("Every pair is in") == (pairs_in == now.pairs.size)
  expect screen.cell(now.dog.at) == "@{now.dog.command.key}"
  expect screen.panel_row(0).ends_with("@  {what_dog_did(app)}")

  for index, sheep in now.pairs.flat_map(pair => [pair.ewe, pair.lamb]) {
    letter = "AaBbCc".char_list()[index]
    arrow = arrows[(sheep.at.y - sheep.came_from.y).sign() + 1][
      (sheep.at.x - sheep.came_from.x).sign() + 1
    ]
    expect screen.cell(sheep.at) == "{letter}{arrow}"
    expect screen.panel_row(1 + index)
      .ends_with("{letter}  {reasons.doing(sheep.reason, arrow != " ")}")
  }

  attempt = app.attempt
  expect screen.panel()
    .contains(reasons.last_move(attempt.timeline.scenes, attempt.playhead, attempt.chosen_sheep))
}

test "the first screen has the hill, the animals and the brief" {
  screen = screen_after("")
  expect screen.contains("▒▒##......##▒▒") and screen.contains("@d") and screen.contains("Press w")
}

test "a pair isn't in while its lamb is still out" {
  half_penned = screen_after("w" + right.repeat(7))
  expect half_penned.contains("A  settling in the pen") and half_penned.contains("pairs in 0/1")
  expect not half_penned.contains("Every pair is in") and not half_penned.contains("★")
  expect screen_after("w" + end).contains("pairs in 1/1")
}

test "a pair isn't in while its ewe is still out" {
  screen = screen_after(
    "n" + keys_for([Whistle(0, :circle_right), Whistle(1, :walk_up)]) + right.repeat(22)
  )
  expect screen.field_row(10).contains("a")
  for y in 10..grid.rows { expect not screen.field_row(y).contains("A") }
  expect screen.contains("pairs in 0/1") and not screen.contains("Every pair is in")
}

test "the screen shows the scene at every beat of a gather" {
  index = each(0..levels.all.size)
  var player = Player.new("n".repeat(index) + each(solution_keys(index), "w") + home)
  loop {
    expect_true_screen(player.look(), player.sitting.app)
    if player.sitting.app.attempt.is_over() { break }
    player.press(right + "\t")
  }
}

test "the dog's line is true of the beat just played, whatever is whistled" (seed: u64) {
  var rng = random.new(seed), player = Player.new()
  index = rng.below(levels.all.size)
  whistles = random_whistles(levels.all[index], edit rng).sorted_by(whistle => whistle.beat)
  player.press("n".repeat(index) + keys_for(whistles) + home)
  for _ in 0..20 {
    expect player.look().dog_line() == what_dog_did(player.sitting.app)
    player.press(right.repeat(1 + rng.below(5)))
  }
}

test "nothing is cut short on any hill" {
  index = each(0..levels.all.size)
  every_hint = "h".repeat(levels.all[index].solution.size)
  screen = screen_after("n".repeat(index) + each("", every_hint, "?"))
  expect not screen.contains("…")
}

test "the warning that it's not saved takes nothing's place, on any hill or page" {
  keys = "n".repeat(each(0..levels.all.size)) + each("", "?", "u", "hhhh", "w" + end)
  var player = Player.new(keys)
  player.trouble = :replaced
  warned = player.look()
  expect warned.header().contains("  not saved")
  expect warned.without_warning() == screen_after(keys)
}

test "in a small terminal, the warning that it's not saved comes after the notice" {
  var player = Player.new(size: (70, 20))
  player.trouble = :replaced
  expect player.look().text.trim() == screen_after("", (70, 20)).text.trim() + "\nnot saved"
}

test "the game is centered in a large terminal, and asks for more of a small one" {
  expect screen_after("", (100, 30)).rows()[3].starts_with(" ".repeat(10) + "1. First Light")
  expect screen_after("", each((79, 24), (80, 23))).contains("at least 80 by 24")
}
