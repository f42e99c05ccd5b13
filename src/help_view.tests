import extra/tui { Mods }
import ./keys { many_keys }
import ./testing/keyboard { right }
import ./testing/player { Player, screen_after }

test "the help and the keys under the timeline name b" {
  expect screen_after("").footer() == [
    "l circle left  r circle right  w walk up  d lie down  x remove  u undo  b best",
    "← → step  ↑ ↓ whistles  [ ] shift  Space play  n p hill  h hint  ? help  q quit",
  ]
  expect screen_after("?")
    .contains("u c  h  b     undo, clear all whistles, get a hint, and bring back your best win")
}

test "the help fits, and the key that closes it does nothing else" {
  expect screen_after("?").contains("Press any key to go back.")
  expect screen_after("?w") == screen_after("")
}

test "Shift-Tab, Ctrl-→, Alt-a and Ctrl-A close the help too, and do nothing else" {
  screen = screen_after("?" + each("\x1b[Z", "\x1b[1;5C", "\x1ba", "\x01"))
  expect screen.contains("▸A") and screen.contains("beat 0 ") and screen == screen_after("")
}

test "every key but Ctrl-C and Ctrl-Z closes the help, and does nothing else" {
  mods = each(Mods.all)
  before = "w" + right.repeat(3)
  (game_screen, help_screen) = (screen_after(before), screen_after("?"))
  for key in many_keys() {
    var player = Player.new(before + "?")
    player.press_with(key, mods)
    is_left_alone = mods is :ctrl and key is :char('c') | :char('z')
    expect player.look() == if is_left_alone { help_screen } else { game_screen }
    expect is_left_alone or not player.session.has_quit()
  }
}

test "the help names t, and still has its last rule and its last row" {
  screen = screen_after("?")
  expect screen.rows().has("t             take the hints that you've had, each at its own beat")
  expect screen.rows().has("Sheep can't cross walls (▒▒) or water (~~), but the dog can.")
  expect screen.footer()[1].ends_with("Press any key to go back.")
}

test "the help says that the game is saved" {
  expect screen_after("?").contains("The game is saved")
}

test "the help says how the dog's reach is marked" {
  expect screen_after("?").text
    .replace("\n", " ")
    .contains("A colon marks the grass (:) and heather (:\")")
}
