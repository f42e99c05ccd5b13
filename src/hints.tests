// Asking for hints with h, and taking them with t.
import ./dog { Command }
import ./levels
import ./plan { Whistle }
import ./refusal { Refusal }
import ./testing/keyboard { end, home, keys_for, left, right, unused_keys }
import ./testing/player { Player, best_after, playhead_after_waiting, screen_after }
import ./testing/samples { dusk_message }

fn message_after(keys: Str) -> Text { screen_after(keys).message() }

// The whistles that a message of hints names, read as a player would.
fn hinted_whistles(message: Str) -> List<Whistle> {
  message.trim_prefix("The old shepherd whistles ").split_text(", then ").map(clause => {
    (title, some(rest)) = clause.cut_text(" at beat ") else panic("a hint names no beat")
    digits = rest[..rest.skip(0, ascii_set("0123456789"))]
    command = Command.all.first_where(known => known.title == title) else panic("no such whistle")
    Whistle(digits.to_int() else panic("a hint's beat isn't a number"), command)
  })
}

fn whistles_after(keys: Str) -> List<Whistle> { screen_after(keys).whistles() }

fn expect_win_at(keys: Str, beat: Int) {
  screen = screen_after(keys)
  expect screen.beat() == beat and screen.message().starts_with("Every pair is in")
}

test "hints give away the shepherd's whistles one at a time" {
  expect screen_after("nh").contains("whistles circle right at beat 0… (h for more, t to take)")
  expect screen_after("nhh").contains("whistles circle right at beat 0, then walk up at beat 8.")
  expect screen_after("n" + end + "h").contains("circle right at beat 0")
  expect not screen_after("nhn").contains("The old shepherd")
}

test "dusk is announced after a hint, which then covers it for only one key" {
  hints = "The old shepherd whistles walk up at beat 0. (h to hide, t to take)"
  expect message_after("h" + end) == dusk_message
  expect message_after("h" + end + "h") == hints
  expect message_after("h" + end + "h\t") == dusk_message
  expect message_after("h" + end + "h\t" + left) == hints
}

test "the hints can be put away, and brought back" {
  hints = "The old shepherd whistles walk up at beat 0, then lie down at beat 8, "
    + "then walk up at beat 14. (h to hide, t to take)"
  expect message_after("nnhhh") == hints
  expect message_after("nnhhhh" + each("", right, right + "np")) == levels.all[2].brief
  expect message_after("nnhhhh" + right + "nph" + each("", "w", "wc", "wcu")) == hints
}

test "at a win, h gives away no hint without showing it" {
  won = "nr" + right.repeat(8) + "w" + end
  first = "The old shepherd whistles circle right at beat 0"
  expect screen_after(won).beat() == 19
  expect message_after(won + "h") == "{first}… (h for more, t to take)"
  expect message_after(won + "h\t").starts_with("Every pair is in")
  expect message_after(won + "h\th") == "{first}… (h for more, t to take)"
  expect message_after(won + "h\thh") == "{first}, then walk up at beat 8. (h to hide, t to take)"
}

test "the hints, followed just as they're shown, win every hill" {
  index = each(0..levels.all.size)
  var keys = "n".repeat(index), known = List<Whistle>()
  while not message_after(keys).ends_with("(h to hide, t to take)") {
    keys.add("h")
    hinted = hinted_whistles(message_after(keys))
    expect hinted.size == known.size + 1 and hinted[..known.size] == known
    known = hinted
  }

  expect message_after(keys + keys_for(known) + end).starts_with("Every pair is in")
}

test "the last hill's hints name the beats that win it at beat 34" {
  hinted = hinted_whistles(message_after("phhhh"))
  expect hinted == [
    Whistle(0, :circle_left),
    Whistle(17, :circle_right),
    Whistle(23, :walk_up),
    Whistle(31, :lie_down),
  ]
  screen = screen_after("phhhh" + keys_for(hinted) + end)
  expect screen.contains("Every pair is in") and screen.beat() == 34
}

test "a refusal covers the hints for one key, and h then adds none" {
  expect message_after("nhu") == "There's nothing to undo."
  expect message_after("nhu" + each("h", right, "z")) == message_after("nh")
}

test "a key that the game has no use for brings back dusk, but doesn't pause a gather" {
  key = unused_keys[each(0..unused_keys.size)]
  expect message_after(end + "h" + key) == dusk_message
  expect playhead_after_waiting("hw " + key) == 3
}

test "a gather that plays to its end says how it ended, over the hints" {
  (keys, news) = each(("hw ", "Every pair is in"), ("h ", dusk_message))
  var player = Player.new(keys)
  expect player.look().contains("(h to hide, t to take)")
  while player.sitting.app.is_playing {
    player.wait_a_beat()
    _ = player.look()
  }

  expect player.look().contains(news)
}

test "t takes a hint, and leaves the win to be watched" {
  expect message_after("th")
    == "The old shepherd whistles walk up at beat 0. (h to hide, t to take)"
  screen = screen_after("tht")
  expect screen.whistles() == [Whistle(0, :walk_up)]
    and screen.header().contains("whistles left 1/2")
  expect screen.beat() == 0 and screen.header().ends_with("hills ········")
  expect_win_at("tht" + end, 9)
}

test "t takes only the hints that she's had, and leaves them and the gap bars as they were" {
  screen = screen_after("nnhht")
  expect screen.whistles() == [Whistle(0, :walk_up), Whistle(8, :lie_down)]
  expect screen.header().contains("whistles left 2/4")
  expect screen.beat() == 0 and screen.gap_bars().size == 1
  expect screen.message() == message_after("nnhh")
  expect screen.message().ends_with("lie down at beat 8… (h for more, t to take)")
  expect whistles_after("nnhhtht")
    == [Whistle(0, :walk_up), Whistle(8, :lie_down), Whistle(14, :walk_up)]
  expect_win_at("nnhhtht" + end, 25)
}

test "t keeps her own whistles, and the playhead" {
  keys = "n" + right.repeat(6) + "wht"
  expect whistles_after(keys) == [Whistle(0, :circle_right), Whistle(6, :walk_up)]
  expect screen_after(keys).beat() == 6
  expect best_after(keys + end) == "best: 2 whistles, beat 17"
}

test "t replaces a whistle on a hint's beat, and is a step to undo only if it changes something" {
  expect whistles_after("nlhht") == [Whistle(0, :circle_right), Whistle(8, :walk_up)]
  expect screen_after("nlhhtt") == screen_after("nlhht")
  expect whistles_after("nlhhttu") == [Whistle(0, :circle_left)]
  expect message_after("nlhhttu") == message_after("nhh")
}

test "t takes hints that are put away, and leaves them there" {
  expect whistles_after("phhhhht") == [
    Whistle(0, :circle_left),
    Whistle(17, :circle_right),
    Whistle(23, :walk_up),
    Whistle(31, :lie_down),
  ]
  expect message_after("phhhhht") == levels.all[7].brief
  expect_win_at("phhhhht" + end, 34)
}

test "t at dusk brings the playhead back to the win, which counts" {
  expect_win_at(end + "ht", 9)
  expect screen_after(end + "ht").contains("hills ★·······")
  expect best_after(end + "ht") == "best: 1 whistle, beat 9"
}

test "t works at a win, where a whistle would be refused" {
  won = right.repeat(3) + "w" + end
  expect_win_at(won, 12)
  expect whistles_after(won + "ht") == [Whistle(0, :walk_up), Whistle(3, :walk_up)]
  expect_win_at(won + "ht", 9)
}

test "t can undo a win and lengthen the gap bars, and u brings both back" {
  keys = "n" + end + home + "l" + right.repeat(20) + "w" + end
  for won in [keys, keys + "htu"] {
    expect_win_at(won, 31)
    expect screen_after(won).gap_bars().size == 32
  }

  taken = screen_after(keys + "ht")
  expect taken.whistles() == [Whistle(0, :circle_right), Whistle(20, :walk_up)]
    and taken.beat() == 31
  expect taken.header().contains("pairs in 0/1") and taken.gap_bars().size == 61
}

test "every hint, once it's taken, wins its hill" {
  index = each(0..levels.all.size)
  keys = "n".repeat(index) + "h".repeat(levels.all[index].solution.size) + "t" + end
  expect message_after(keys).starts_with("Every pair is in")
}

test "t takes no hint unless there's a whistle for each" {
  own: List<Whistle> = [Whistle(1, :lie_down), Whistle(2, :circle_left)]
  keys = "n" + keys_for(own) + "hh"
  screen = screen_after(keys + "t")
  expect screen.above_message() == screen_after(keys).above_message()
    and screen.header().contains("whistles left 1/3")
  expect screen.message() == Refusal.too_few_left.message
  expect whistles_after(keys + "tu") == own[..1]
  expect whistles_after(keys + "txt")
    == [Whistle(0, :circle_right), Whistle(1, :lie_down), Whistle(8, :walk_up)]
}

test "a hint that replaces a whistle needs none to spare" {
  expect whistles_after("d" + right + "lht") == [Whistle(0, :walk_up), Whistle(1, :circle_left)]
}
