import ./levels
import ./plan { Whistle }
import ./testing/keyboard { down, end, home, keys_for, left, right, solution_keys, up }
import ./testing/player { screen_after, styled_after }
import ./testing/playing { play }

test "a whistle goes on the timeline, and stepping moves the animals" {
  screen = screen_after("w" + right.repeat(3))
  expect screen.contains("whistles  w───") and screen.contains("whistles left 1/2")
  expect screen.contains("beat 3") and screen.contains("@w") and screen.contains("A↓")
}

test "the ruler leaves out a number that the playhead would cover in part" {
  (beat, ruler) = each(
    (9, "0········▼10···"),
    (10, "0·········▼···"),
    (11, "0··········▼···"),
    (12, "0·········10▼···"),
  )
  expect screen_after(right.repeat(beat)).ruler(0, ruler.char_count()) == ruler
}

test "a whistle can be shifted and removed" {
  expect screen_after("w]]]" + right + up + "[").contains("whistles    w───")
  expect screen_after("wx").contains("whistles left 2/2")
}

test "the highlighted whistle is the one that x removes" {
  keys = "nn" + keys_for([Whistle(2, :walk_up), Whistle(8, :lie_down)])
  expect styled_after(keys, style => style.reverse) == "d"
  expect styled_after(keys + left, style => style.reverse) == "w"
  expect styled_after(keys + home, style => style.reverse) == ""
  expect screen_after(keys + left + "x").whistle_row().starts_with("whistles          d╌")
}

test "the timeline shows each gap only as far as the player has stepped" {
  // The lamb is five steps behind at beat 10, and its mother runs back on the next two.
  expect screen_after("nnw" + right.repeat(13) + home).gap_row(0) == "gap A-a   ▁▁▁▁▃▃▅▅▇▇!!!▁"
  expect screen_after("nnw" + right.repeat(13) + "c").gap_row(0) == "gap A-a   ▁"
}

test "undoing a clear brings back the gap bars" {
  screen = screen_after("nnw" + end + home + "cu")
  bars = screen.gap_bars()
  expect screen.beat() == 0 and bars.size == 61
  expect bars[9..=13] == "▇!!!▁".char_list()
}

test "undoing a clear keeps the gap bars that were stepped to since" {
  keys = "nnw" + right.repeat(5) + home + "c" + right.repeat(20) + each("u", "cu")
  expect screen_after(keys).gap_bars().size == 21
}

test "each pair has its own row of gaps" {
  screen = screen_after("pw" + right.repeat(14))
  timeline = play(levels.all[7], [Whistle(0, :walk_up)])
  for index, label in ["gap A-a", "gap B-b", "gap C-c"] {
    bars = timeline.scenes[..=14].map(scene => {
      pair = scene.pairs[index]
      gap = timeline.hill.steps(pair.ewe.at, pair.lamb.at)
      if gap >= 5 or pair.ewe.reason is :returning { "!" } else { ["▁", "▃", "▅", "▇"][gap - 1] }
    })

    expect screen.gap_row(index) == "{label}   {bars.join("")}"
  }
}

test "the timeline gives away the win only once the player has stepped to it" {
  keys = "nn" + solution_keys(2)
  whistles = "whistles  w───────d╌╌╌╌╌w"
  expect screen_after(keys).whistle_row() == whistles + "─".repeat(45)
  expect screen_after(keys + end + home).whistle_row() == whistles + "─".repeat(10) + "★"
}

// The first hill is won at beat 9, if the dog walks up at the start.
test "a whistle that's shifted past the win stays the one that's shifted" {
  keys = keys_for([Whistle(0, :walk_up), Whistle(8, :lie_down)])
  expect screen_after(keys + "]]]").whistle_row() == "whistles  w────────★ d"
  expect screen_after(keys + "]][[").whistle_row() == "whistles  w───────d★"
}

test "a whistle that's left after the win can be reached and removed" {
  keys = right.repeat(30) + "d" + home + "w"
  expect screen_after(keys + down + "x").whistle_row() == "whistles  w────────★"
}

test "a whistle on the winning beat can be seen" {
  keys = keys_for([Whistle(0, :walk_up), Whistle(8, :lie_down)]) + "]"
  expect styled_after(keys, style => style.reverse) == "d"
}

test "wherever a whistle is in a gather that's won, it's shown and can be chosen" {
  beat = each(1..60)
  keys = keys_for([Whistle(beat, :walk_up)]) + home + "w" + end + home + down
  expect screen_after(keys).ruler(beat, 1) == "▼"
  expect styled_after(keys, style => style.reverse) == "w"
}
