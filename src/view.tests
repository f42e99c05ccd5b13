import random
import system { FsError }
import ./levels
import ./reasons
import ./save_file { Trouble }
import ./testing/keyboard { down, end, home, keys_for, left, random_keys, right, solution_keys, up }
import ./testing/player { Player, playhead_after_waiting, screen_after }
import ./testing/playing { random_whistles }
import ./testing/samples { choice }
import ./testing/screen { Screen }

// The arrows for a move, by the signs of its two parts.
const arrows: [[Str; 3]; 3] = [["↖", "↑", "↗"], ["←", " ", "→"], ["↙", "↓", "↘"]]

// What the dog did in the last beat that was played, going by where the animals stood.
fn what_dog_did(app: App) -> Text {
  timeline = app.attempt.timeline
  beat = min(app.attempt.playhead, timeline.last_beat())
  if beat == 0 { return "lying down" }
  (before, dog) = (timeline.scenes[beat - 1], timeline.scenes[beat].dog)
  if dog.command is :lie_down or dog.at != before.dog.at { return dog.command.doing }
  if dog.command is :walk_up and before.center(timeline.hill) == dog.at {
    return "in the middle of the flock"
  }

  "blocked from {dog.command.doing}"
}

// Compares the header, the field and the panel with the scene at the playhead.
fn expect_true_screen(screen: Screen, app: App) {
  now = app.attempt.scene()
  map = app.level().map.lines()
  pairs_in = now.pairs.count(pair => [pair.ewe.at, pair.lamb.at].all(at => map[at.y][at.x] == '_'))
  expect screen.header().contains("pairs in {pairs_in}/{now.pairs.size}")
  expect screen.contains("Every pair is in") == (pairs_in == now.pairs.size)
  expect screen.cell(now.dog.at) == "@{now.dog.command.key}"
  expect screen.panel_row(0).ends_with("@  {what_dog_did(app)}")

  for index, sheep in now.pairs.flat_map(pair => [pair.ewe, pair.lamb]) {
    letter = "AaBbCc".char_list()[index]
    arrow = arrows[(sheep.at.y - sheep.came_from.y).sign() + 1][
      (sheep.at.x - sheep.came_from.x).sign() + 1
    ]
    expect screen.cell(sheep.at) == "{letter}{arrow}"
    expect screen.panel_row(1 + index)
      .ends_with("{letter}  {reasons.doing(sheep.reason, arrow != " ")}")
  }

  attempt = app.attempt
  expect screen.panel()
    .contains(reasons.last_move(attempt.timeline.scenes, attempt.playhead, attempt.chosen_sheep))
}

// The whistles heard and the beat of the win, as the best gives them after one gather.
fn score_on(screen: Screen) -> (Int, Int)? {
  numbers = screen.best().words().filter_map(word => word.to_int())
  (try numbers.get(0), try numbers.get(1))
}

// All that the game has a use for, and some that it hasn't.
fn many_keys() -> List<Key> {
  keys: List<Key> = [:enter, :escape, :page_up, :page_down, :insert, :delete, :function(1)]
  keys + bindings.map(binding => binding.0) + "lrwdqzCQZé".char_list().map(char => Key.char(char))
}

// The game after these keys, once it has failed to save and is asking whether to quit.
fn asking_after(keys: Str, trouble: Trouble = :replaced) -> Player {
  var player = Player.new(keys)
  _ = player.look()
  player.app.start_quitting()
  player.app.ask_to_quit_anyway(trouble.message().unquoted())
  player
}

// Types `before`, shrinks the terminal, types `unseen` and waits, and then makes it large again.
fn screen_after_shrinking(before: Str, unseen: Str) -> Screen {
  var player = Player.new(before)
  _ = player.look()

  player.session.resize((70, 20))
  player.press(unseen)
  for _ in 0..12 {
    _ = player.look()
    player.wait_a_beat()
  }

  player.session.resize((80, 24))
  player.look()
}

test "the first screen has the hill, the animals and the brief" {
  screen = screen_after("")
  expect screen.contains("▒▒##......##▒▒") and screen.contains("@d") and screen.contains("Press w")
}

test "a refusal is explained until the next key" {
  keys = "w" + right + "d" + right + "l"
  expect screen_after(keys).contains("No whistles left")
  expect not screen_after(keys + left).contains("No whistles left")
}

test "each refusal says what's really in the way" {
  (keys, message) = each(
    ("w" + right + "d" + right + "l", "No whistles left. Shift one, or remove one."),
    (end + "w", "It's too dark to whistle at dusk. Rewind first."),
    ("w[", "That whistle is already at the start."),
    (end + left + "w]", "That whistle is already at the last beat before dusk."),
    ("w" + end + "d", "The gate is shut. Rewind to change a whistle."),
    ("u", "There's nothing to undo."),
    ("w" + right.repeat(8) + "b", "You haven't won this hill yet."),
    (each("t", "hnt"), "You haven't had a hint on this hill yet."),
    (
      right + "w" + right + "dht",
      "There aren't enough whistles left for the hints. Remove some of your own.",
    ),
    (right + "w" + left + "x", "There's no whistle here or earlier."),
    ("w" + right + "d[", "Another whistle is in the way."),
  )
  expect screen_after(keys).message_row(0) == message
}

test "the gather ends in a win or at dusk" {
  expect screen_after("w" + end).contains("Every pair is in")
    and screen_after("w" + end).contains("★")
  expect not screen_after("w").contains("★")
  expect screen_after(end).contains("sheep still out")
}

test "Space plays the gather until it's over" {
  var player = Player.new("w ")
  for _ in 0..20 {
    _ = player.look()
    player.wait_a_beat()
  }

  expect player.app.attempt.is_won() and not player.app.is_playing
}

test "a gather plays a beat at a time, until a key pauses it" {
  expect playhead_after_waiting("w ") == 3
  expect playhead_after_waiting("w " + each(" ", "\t", "?", "x")) == 0
}

test "Space plays a finished gather again" { expect playhead_after_waiting("w" + end + " ") == 3 }

test "a pair isn't in while its lamb is still out" {
  half_penned = screen_after("w" + right.repeat(7))
  expect half_penned.contains("A  settling in the pen") and half_penned.contains("pairs in 0/1")
  expect not half_penned.contains("Every pair is in") and not half_penned.contains("★")
  expect screen_after("w" + end).contains("pairs in 1/1")
}

test "a pair isn't in while its ewe is still out" {
  screen = screen_after("n" + keys_for([(0, :circle_right), (1, :walk_up)]) + right.repeat(22))
  expect screen.field_row(10).contains("a")
  for y in 10..grid.rows { expect not screen.field_row(y).contains("A") }
  expect screen.contains("pairs in 0/1") and not screen.contains("Every pair is in")
}

test "the screen shows the scene at every beat of a gather" {
  index = each(0..levels.all.size)
  var player = Player.new("n".repeat(index) + each(solution_keys(index), "w") + home)
  loop {
    expect_true_screen(player.look(), player.app)
    if player.app.attempt.is_over() { break }
    player.press(right + "\t")
  }
}

test "the dog's line is true of the beat just played, whatever is whistled" (seed: u64) {
  var rng = random.new(seed), player = Player.new()
  index = rng.below(levels.all.size)
  whistles = random_whistles(levels.all[index], edit rng)
    .map(((beat, command)) => (Int(beat), command))
    .sorted_by(((beat, _)) => beat)
  player.press("n".repeat(index) + keys_for(whistles) + home)
  for _ in 0..20 {
    expect player.look().dog_line() == what_dog_did(player.app)
    player.press(right.repeat(1 + rng.below(5)))
  }
}

test "a hill is kept as it was left" {
  keys = "w" + right.repeat(3)
  expect screen_after(keys + "n").contains("2. Away to Me")
  expect screen_after(keys + "np") == screen_after(keys)
  expect screen_after("p").contains("8. The Whole Hill")
}

test "a win is compared with the old shepherd's" {
  expect screen_after("w" + end).contains("with 1 whistle. The old shepherd does no better.")
  expect screen_after("d" + right + "w" + end)
    .contains("with 2 whistles. The old shepherd does it with 1.")
  short_cut = keys_for([(0, :circle_left), (23, :circle_right), (25, :walk_up)])
  expect screen_after("nnn" + short_cut + end).contains("Even the old shepherd needs 4!")
}

test "with as many whistles, the old shepherd does better if he's sooner" {
  (keys, beat, news) = each(
    (right.repeat(40) + "w", 49, "1 whistle. The old shepherd does it by beat 9."),
    (right + "w", 10, "1 whistle. The old shepherd does it by beat 9."),
    ("w", 9, "1 whistle. The old shepherd does no better."),
    ("nr" + right.repeat(9) + "w", 20, "2 whistles. The old shepherd does it by beat 19."),
    ("nr" + right.repeat(8) + "w", 19, "2 whistles. The old shepherd does no better."),
    ("nr" + right.repeat(6) + "w", 17, "2 whistles. The old shepherd does no better."),
  )
  screen = screen_after(keys + end)
  expect screen.beat() == beat and screen.message_row(0) == "Every pair is in, with {news}"
}

test "what she's told of the old shepherd is true of his hints, on any hill" (seed: u64) {
  var rng = random.new(seed)
  index = rng.below(levels.all.size)
  solution = levels.all[index].solution
  opening = "n".repeat(index)
  (needed, his_beat) = score_on(screen_after(opening + "h".repeat(solution.size) + "t" + end))
    else panic("his hints don't win")

  // She starts late and is a little off. Her spare whistle may be heard, or be left after the win.
  delay = rng.below(3)
  var whistles = solution.map(((beat, command)) => (beat + delay + rng.below(2), command))
  if rng.below(2) == 0 {
    whistles.push((rng.below(60), whistles[whistles.size - 1].1))
  }

  placing = whistles.sorted_by(whistle => -whistle.0).map(whistle => home + keys_for([whistle]))
  screen = screen_after(opening + placing.join("") + end + down)
  if not screen.message_row(0).starts_with("Every pair is in") { return }

  (heard, her_beat) = score_on(screen) else panic("a win has no best")
  for (verdict, is_true) in [
    ("Even the old shepherd needs {needed}!", heard < needed),
    ("The old shepherd does it with {needed}.", heard > needed),
    ("The old shepherd does it by beat {his_beat}.", heard == needed and his_beat < her_beat),
    ("The old shepherd does no better.", heard == needed and her_beat <= his_beat),
  ] {
    expect screen.message_row(0).ends_with(verdict) == is_true
  }
}

test "a whistle that's left after the win isn't counted" {
  expect screen_after(right.repeat(30) + "d" + home + "w" + end).contains("with 1 whistle.")
  keys = "nnn"
    + keys_for([(58, :lie_down), (59, :walk_up)])
    + home
    + keys_for([(0, :circle_left), (23, :circle_right), (25, :walk_up)])
  expect screen_after(keys + down + down).contains("with 3 whistles.")
}

test "past the win, the screen still tells of the win, and Space plays it again" {
  keys = keys_for([(30, :lie_down)]) + home + "w"
  at_win = screen_after(keys + end)
  past_win = screen_after(keys + down)
  expect at_win.beat() == 9 and past_win.beat() == 30
  expect past_win.above_timeline() == at_win.above_timeline()
  expect playhead_after_waiting(keys + down + " ") == 3
  expect playhead_after_waiting(keys + end + left + " ") == 9
}

test "the help and the keys under the timeline name b" {
  expect screen_after("").footer() == [
    "l circle left  r circle right  w walk up  d lie down  x remove  u undo  b best",
    "← → step  ↑ ↓ whistles  [ ] shift  Space play  n p hill  h hint  ? help  q quit",
  ]
  expect screen_after("?")
    .contains("u c  h  b     undo, clear all whistles, get a hint, and bring back your best win")
}

test "one win isn't the whole game" {
  expect screen_after("w" + end).contains("Press n for the next hill.")
}

test "the whole game can be won from the keyboard" {
  keys = List.filled_by(levels.all.size, index => solution_keys(index) + end)
  screen = screen_after(keys.join("n"))
  expect screen.contains("hills ★★★★★★★★") and screen.contains("every hill")
}

test "the help fits, and the key that closes it does nothing else" {
  expect screen_after("?").contains("Press any key to go back.")
  expect screen_after("?w") == screen_after("")
}

test "Shift-Tab, Ctrl-→, Alt-a and Ctrl-A close the help too, and do nothing else" {
  screen = screen_after("?" + each("\x1b[Z", "\x1b[1;5C", "\x1ba", "\x01"))
  expect screen.contains("▸A") and screen.contains("beat 0 ") and screen == screen_after("")
}

test "every key but Ctrl-C and Ctrl-Z closes the help, and does nothing else" {
  mods = each(Mods.all)
  before = "w" + right.repeat(3)
  (game_screen, help_screen) = (screen_after(before), screen_after("?"))
  for key in many_keys() {
    var player = Player.new(before + "?")
    player.press_with(key, mods)
    is_left_alone = mods is :ctrl and key is :char('c') | :char('z')
    expect player.look() == if is_left_alone { help_screen } else { game_screen }
    expect is_left_alone or not player.session.has_quit()
  }
}

test "the help names t, and still has its last rule and its last row" {
  screen = screen_after("?")
  expect screen.rows().has("t             take the hints that you've had, each at its own beat")
  expect screen.rows().has("Sheep can't cross walls (▒▒) or water (~~), but the dog can.")
  expect screen.footer()[1].ends_with("Press any key to go back.")
}

test "the help says that the game is saved" {
  expect screen_after("?").contains("The game is saved")
}

test "the help says how the dog's reach is marked" {
  expect screen_after("?").text
    .replace("\n", " ")
    .contains("A colon marks the grass (:) and heather (:\")")
}

test "nothing is cut short on any hill" {
  index = each(0..levels.all.size)
  every_hint = "h".repeat(levels.all[index].solution.size)
  screen = screen_after("n".repeat(index) + each("", every_hint, "?"))
  expect not screen.contains("…")
}

test "the warning that it's not saved takes nothing's place, on any hill or page" {
  keys = "n".repeat(each(0..levels.all.size)) + each("", "?", "u", "hhhh", "w" + end)
  var player = Player.new(keys)
  player.has_save_failed = true
  warned = player.look()
  expect warned.header().contains("  not saved")
  expect warned.without_warning() == screen_after(keys)
}

test "in a small terminal, the warning that it's not saved comes after the notice" {
  var player = Player.new(size: (70, 20))
  player.has_save_failed = true
  expect player.look().text.trim() == screen_after("", (70, 20)).text.trim() + "\nnot saved"
}

test "the question takes the two message rows, and pauses the game" {
  keys = each("w ", "w" + end, "h", "u")
  var player = asking_after(keys)
  plain = screen_after(keys)
  news = "Couldn't save the game: something else has been put in its place."
  for _ in 0..3 {
    expect player.look().rows() == plain.above_message() + [news, choice] + plain.footer()
    player.wait_a_beat()
  }
}

test "the question is shown whole, however long its reason is" {
  cause = each(FsError.all)
  trouble = each<Trouble>(:cannot_read(cause), :cannot_write(cause), :cannot_lock(cause))
  var player = asking_after("", trouble)
  screen = player.look()
  wanted = "Couldn't save the game: {trouble.message()}. {choice}"
  expect wanted
    == screen.message() + if wanted.size > 160 { " {screen.message_row(2)}" } else { "" }
  expect screen.above_message() == screen_after("").above_message()
}

test "q answers the question, and any other key but Ctrl-C and Ctrl-Z only puts it away" {
  mods = each(Mods.all)
  before = "w" + right.repeat(3)
  (asking, game_screen) = (asking_after(before), screen_after(before))
  for key in many_keys() {
    var player = copy asking
    player.press_with(key, mods)
    screen = player.look()
    expect player.session.has_quit() == ((key, mods) is (:char('q'), :plain) | (:char('c'), :ctrl))
    is_left_alone = player.session.has_quit() or (mods is :ctrl and key is :char('c') | :char('z'))
    expect if is_left_alone { screen.contains(choice) } else { screen == game_screen }
  }
}

test "the q that asks is the one key for which hints cover the news, or are covered" {
  (keys, plain) = each((end + "h", end), ("hu", "h"))
  var player = asking_after(keys)
  player.press("z")
  expect player.look() == screen_after(plain)
}

test "the question waits while the terminal is too small to show it" {
  var player = asking_after("")
  player.session.resize((70, 20))
  player.press("c")
  _ = player.look()
  player.session.resize((80, 24))
  expect player.look().contains(choice)
}

test "the game is centered in a large terminal, and asks for more of a small one" {
  expect screen_after("", (100, 30)).rows()[3].starts_with(" ".repeat(10) + "1. First Light")
  expect screen_after("", each((79, 24), (80, 23))).contains("at least 80 by 24")
}

test "no star is won while the terminal is too small to show it" {
  (before, unseen) = each(("w ", ""), ("w", end))
  expect screen_after_shrinking(before, unseen).contains("hills ········")
}

test "nothing happens to the game while the terminal is too small to show it" (seed: u64) {
  var rng = random.new(seed)
  letters = "wlrd[]x\x7fubcnpht\t ?"
  before = random_keys(letters, 10, edit rng).join("")
  unseen = random_keys(letters, rng.below(10), edit rng).join("")
  expect screen_after_shrinking(before, unseen) == screen_after(before)
}

test "q quits a terminal that's too small, as it says, even if the help was open" {
  var player = Player.new(each("", "?"))
  _ = player.look()
  player.session.resize((70, 20))
  expect player.look().contains("press q to quit")
  player.press("q")
  _ = player.look()
  expect player.session.has_quit()
}

test "any keys leave a whole screen, and the gather that the whistles give afresh" (seed: u64) {
  var rng = random.new(seed), player = Player.new()
  player.press("n".repeat(rng.below(levels.all.size)))
  keys: List<Text> = [right, right.repeat(4), right.repeat(7), left, up, down, end, home]
    + "wwwlrd[]xubcn\t ".char_list().map(key => "{key}")
  for _ in 0..40 {
    player.press(keys[rng.below(keys.size)])
    player.wait_a_beat()
    expect not player.look().contains("…")
    expect player.app.attempt.playhead <= player.app.attempt.timeline.farthest_beat()
  }

  timeline = player.app.attempt.timeline
  expect timeline.scenes == player.app.level().open().with_plan(timeline.plan).scenes
  expect timeline.plan.used() <= player.app.level().allowance
}
