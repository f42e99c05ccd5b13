// Playing a gather, changing hills, and waiting while the terminal is too small.
import random
import ./levels
import ./testing/keyboard { down, end, home, left, random_keys, right, up }
import ./testing/player { Player, playhead_after_waiting, screen_after }
import ./testing/screen { Screen }

// Types `before`, shrinks the terminal, types `unseen` and waits, and then makes it large again.
fn screen_after_shrinking(before: Str, unseen: Str) -> Screen {
  var player = Player.new(before)
  _ = player.look()

  player.session.resize((70, 20))
  player.press(unseen)
  for _ in 0..12 {
    _ = player.look()
    player.wait_a_beat()
  }

  player.session.resize((80, 24))
  player.look()
}

// All that the game has a use for, and some that it hasn't.
pub fn many_keys() -> List<Key> {
  keys: List<Key> = [:enter, :escape, :page_up, :page_down, :insert, :delete, :function(1)]
  keys + bindings.map(binding => binding.0) + "lrwdqzCQZé".char_list().map(char => Key.char(char))
}

test "Space plays the gather until it's over" {
  var player = Player.new("w ")
  for _ in 0..20 {
    _ = player.look()
    player.wait_a_beat()
  }

  expect player.sitting.app.attempt.is_won() and not player.sitting.app.is_playing
}

test "a gather plays a beat at a time, until a key pauses it" {
  expect playhead_after_waiting("w ") == 3
  expect playhead_after_waiting("w " + each(" ", "\t", "?", "x")) == 0
}

test "Space plays a finished gather again" { expect playhead_after_waiting("w" + end + " ") == 3 }

test "a hill is kept as it was left" {
  keys = "w" + right.repeat(3)
  expect screen_after(keys + "n").contains("2. Away to Me")
  expect screen_after(keys + "np") == screen_after(keys)
  expect screen_after("p").contains("8. The Whole Hill")
}

test "no star is won while the terminal is too small to show it" {
  (before, unseen) = each(("w ", ""), ("w", end))
  expect screen_after_shrinking(before, unseen).contains("hills ········")
}

test "a gather that's playing waits for a terminal that's too small, and then plays on" {
  var player = Player.new("w ")
  _ = player.look()
  player.session.resize((70, 20))
  for _ in 0..30 {
    _ = player.look()
    player.session.advance(100ms)
  }

  player.session.resize((80, 24))
  for beat in 0..9 {
    expect player.look().beat() == beat
    player.wait_a_beat()
  }

  won = player.look()
  expect won.beat() == 9 and won.message().starts_with("Every pair is in")
}

test "nothing happens to the game while the terminal is too small to show it" (seed: u64) {
  var rng = random.new(seed)
  letters = "wlrd[]x\x7fubcnpht\t ?"
  before = random_keys(letters, 10, edit rng).join("")
  unseen = random_keys(letters, rng.below(10), edit rng).join("")
  expect screen_after_shrinking(before, unseen) == screen_after(before)
}

test "any keys leave a whole screen, and the gather that the whistles give afresh" (seed: u64) {
  var rng = random.new(seed), player = Player.new()
  player.press("n".repeat(rng.below(levels.all.size)))
  keys: List<Text> = [right, right.repeat(4), right.repeat(7), left, up, down, end, home]
    + "wwwlrd[]xubcn\t ".char_list().map(key => "{key}")
  for _ in 0..40 {
    player.press(keys[rng.below(keys.size)])
    player.wait_a_beat()
    expect not player.look().contains("…")
    expect player.sitting.app.attempt.playhead
      <= player.sitting.app.attempt.timeline.farthest_beat()
  }

  timeline = player.sitting.app.attempt.timeline
  expect timeline.scenes
    == player.sitting.app.attempt.level().open().with_plan(timeline.plan).scenes
  expect timeline.plan.used() <= player.sitting.app.attempt.level().allowance
}
