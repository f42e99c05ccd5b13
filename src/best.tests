// A hill's star and its best win, and bringing that back with b.
import ./testing/keyboard { end, home, right, up }
import ./testing/player { best_after, screen_after }

test "a hill earns its star only when the win is watched, and keeps it" {
  expect screen_after("w").contains("hills ········")
  expect screen_after("w" + end + "xn").contains("hills ★·······")
}

test "an earlier win is a better one, and a later one leaves the best alone" {
  won = "nr" + right.repeat(8) + "w" + end
  expect best_after(won) == "best: 2 whistles, beat 19"
  expect best_after(won + "[[") == "best: 2 whistles, beat 17"
  later = screen_after(won + "[[]]" + end)
  expect later.beat() == 19 and later.message().starts_with("Every pair is in")
  expect later.best() == "best: 2 whistles, beat 17"
}

test "fewer whistles are better than an earlier beat" {
  won = "w" + right.repeat(5) + "l" + end
  expect best_after(won) == "best: 2 whistles, beat 9"
  expect best_after(won + "c" + right.repeat(3) + "w" + end) == "best: 1 whistle, beat 12"
}

test "a whistle on the winning beat or after it is no part of the best" {
  expect best_after(right.repeat(each(9, 20)) + "d" + home + "w" + end) == "best: 1 whistle, beat 9"
}

test "a win counts only once it's reached, and only for its own hill" {
  expect best_after("w" + right.repeat(8)) == ""
  expect best_after("w" + right.repeat(9) + each("", "c", "u", "np")) == "best: 1 whistle, beat 9"
  expect best_after("w" + end + "n") == ""
}

test "b brings back the older of two wins that tie" {
  tied = "w" + right.repeat(5) + "l" + end + up + "d" + end
  expect screen_after(tied).whistle_row() == "whistles  w────d╌╌╌★"
  expect screen_after(tied + "b").whistle_row() == "whistles  w────l───★"
}

test "b is one step to undo, and none if the whistles are already the best's" {
  won = right.repeat(20) + "d" + home + "w" + end
  screen = screen_after(won + "b")
  expect screen.whistle_row() == "whistles  w────────★"
    and screen.header().contains("whistles left 1/2")
  expect screen_after(won + "b" + each("b", home + "b")) == screen
  expect screen_after(won + "bbu").whistle_row() == "whistles  w────────★          d"
}
