import ./app { Action, App }
import ./testing/samples { untouched_hill }

fn played(actions: [Action]) -> App {
  var game = App.new()
  for action in actions { game.act(action) }
  game
}

// The first hill is won with a hint, and the second is open.
const sample: Text = `{"open_hill":2,"hills":[`
  + `{"whistles":[{"beat":0,"command":"walk_up"}],"playhead":9,"seen":9,"hints":1,`
  + `"has_hints_up":true,"best":{"whistles":[{"beat":0,"command":"walk_up"}],"beat":9}}`
  + ",{untouched_hill}".repeat(7)
  + "]}"

fn decoded_sample() -> Save { Save.decode(sample) else panic("the sample is sound") }

// Restores a game with this as its first hill, both when that's open and when it isn't.
fn restore_first(first: SavedHill) -> App {
  var saved = Save { ..App.new().saved(), open_hill: each(1, 2) }
  saved.hills[0] = first
  App.restore(saved)
}

// Restores a game whose third hill has these whistles and two hints, and was never stepped.
fn restore_unstepped(whistles: [Whistle]) -> App {
  var saved = Save { ..App.new().saved(), open_hill: each(1, 3) }
  saved.hills[2] = SavedHill { ..SavedHill.untouched(), whistles, hints: 2, has_hints_up: true }

  App.restore(saved)
}

test "a save is written and read as it always has been" {
  expect played([:hint, :whistle(:walk_up), :go_to_end, :next_level]).saved().encode() == sample
  expect App.load(sample).saved().encode() == sample
}

test "a save that's cut short anywhere is damaged" {
  for size in 0..sample.size { expect App.load(sample[..size]) fails :malformed }
}

test "a save of the wrong form is damaged" {
  (good, bad) = each(
    (`"seen":9,`, ""),
    (`"seen":9`, `"seen":9,"star":true`),
    (`"seen":9`, `"seen":9,"seen":9`),
    (`"open_hill":2`, `"open_hill":"2"`),
    (untouched_hill, "0"),
    ("false}]}", "false}]}x"),
  )
  expect App.load(sample.replace(good, bad)) fails :malformed
}

test "a value that its field can't hold is damage to that hill" {
  (good, bad, flaw) = each<(Str, Str, Flaw)>(
    (`"playhead":9`, `"playhead":61`, :playhead),
    (`"playhead":9`, `"playhead":-1`, :playhead),
    (`"seen":9`, `"seen":61`, :playhead),
    (`"hints":1`, `"hints":-1`, :hints),
    (`"beat":0`, `"beat":61`, :whistles),
    ("walk_up", "sit", :whistles),
  )
  wanted = Damage.in_hill(1, flaw)
  expect App.load(sample.replace(good, bad)) fails wanted
}

// Each row has the numbers of the first two hills, with two things wrong among them.
test "a save that can't be decoded is judged by the first thing in it that can't" {
  (first, second, wanted) = each<(Str, Str, Damage)>(
    (
      `"playhead":61,"seen":0,"hints":-1`,
      `"playhead":0,"seen":0,"hints":0`,
      :in_hill(1, :playhead),
    ),
    (`"hints":-1,"playhead":61,"seen":0`, `"playhead":0,"seen":0,"hints":0`, :in_hill(1, :hints)),
    (`"playhead":0,"hints":-1`, `"playhead":0,"seen":0,"hints":0`, :in_hill(1, :hints)),
    (`"playhead":0,"seen":0,"hints":-1`, `"playhead":0,"hints":0`, :in_hill(1, :hints)),
    (`"playhead":0,"hints":0`, `"playhead":0,"seen":0,"hints":-1`, :malformed),
    (
      `"playhead":0,"seen":0,"hints":0,"star":1`,
      `"playhead":0,"seen":0,"hints":-1`,
      :in_hill(2, :hints),
    ),
  )
  entries =
    [first, second].map(fields => untouched_hill.replace(`"playhead":0,"seen":0,"hints":0`, fields))
  contents = `{"open_hill":1,"hills":[` + entries.join(",") + ",{untouched_hill}".repeat(6) + "]}"
  expect App.load(contents) fails wanted
}

test "a save has every hill, and one of them is open" {
  saved = decoded_sample()
  expect App.restore(Save { ..saved, open_hill: each(0, 9, Int.min_value()) }) fails :hills
  hills = each(copy saved.hills[..7], saved.hills + [SavedHill.untouched()])
  expect App.restore(Save { ..saved, hills }) fails :hills
}

test "whistles that a hill doesn't allow are damage, in the best too" {
  whistles = each<List<Whistle>>(
    [Whistle(0, :walk_up), Whistle(1, :walk_up), Whistle(2, :walk_up)],
    [Whistle(0, :walk_up), Whistle(0, :walk_up)],
    [Whistle(0, :walk_up), Whistle(0, :lie_down)],
    [Whistle(1, :walk_up), Whistle(0, :walk_up)],
    [Whistle(0, :walk_up), Whistle(60, :walk_up)],
  )
  blank = SavedHill { ..SavedHill.untouched(), seen: 60 }
  expect restore_first(SavedHill { ..blank, whistles }) fails :in_hill(1, :whistles)
  expect restore_first(SavedHill { ..blank, best: SavedWin { whistles, beat: 9 } }) fails :in_hill(
    1,
    :whistles,
  )
}

test "a playhead past the win or the gap bars is damage, and so is a whistle past the bars" {
  won = decoded_sample().hills[0]
  expect restore_first(
    each(
      SavedHill { ..won, playhead: 10, seen: 10 },
      SavedHill { ..won, seen: 8 },
      SavedHill { ..won, whistles: [Whistle(0, :walk_up), Whistle(10, :lie_down)] },
    )
  ) fails :in_hill(1, :playhead)
}

test "a whistle past the gap bars is damage unless it's a hint that she's had" {
  taken: List<Whistle> = [Whistle(0, :circle_left), Whistle(8, :lie_down)]
  expect restore_unstepped(taken).saved().hills[2].whistles == taken

  // These have the wrong command, the wrong beat, and the hint that she has yet to have.
  expect restore_unstepped([Whistle(0, :walk_up), Whistle(8, :walk_up)]) fails :in_hill(
    3,
    :playhead,
  )
  expect restore_unstepped([
    Whistle(0, :walk_up),
    Whistle(each(1, 7, 9), :lie_down),
  ]) fails :in_hill(3, :playhead)
  expect restore_unstepped(taken + [Whistle(14, :walk_up)]) fails :in_hill(3, :playhead)
}

test "hints that h couldn't give are damage" {
  (hints, has_hints_up) = each((0, true), (1, false), (3, true), (3, false))
  var saved = App.new().saved()
  saved.hills[1] = SavedHill { ..SavedHill.untouched(), hints, has_hints_up }
  expect App.restore(saved) fails :in_hill(2, :hints)
}

test "a best that doesn't win as it says is damage" {
  (whistles, beat) = each<(List<Whistle>, Beat)>(
    ([Whistle(0, :lie_down)], 9),
    ([Whistle(0, :lie_down)], 60),
    ([], 0),
    ([Whistle(0, :walk_up)], 8),
    ([Whistle(0, :walk_up)], 10),
    ([Whistle(0, :walk_up), Whistle(9, :lie_down)], 9),
  )
  best = SavedWin { whistles, beat }
  expect restore_first(SavedHill { ..SavedHill.untouched(), best }) fails :in_hill(1, :false_best)
}

test "a win at the playhead that would have been the best is damage, but not one ahead of it" {
  won = decoded_sample().hills[0]
  best = each<SavedWin?>(none, SavedWin { whistles: [Whistle(3, :walk_up)], beat: 12 })
  expect restore_first(SavedHill { ..won, best }) fails :in_hill(1, :missed_best)
  ahead = SavedHill { ..won, best, playhead: 8 }
  expect restore_first(ahead).saved().hills[0] == ahead
}

test "whatever is played, the save opens, with only the hills kept" (actions: List<Action>) {
  left = played(actions)
  var back = App.load(left.saved().encode())
  expect back.saved() == left.saved() and back.hills_won() == left.hills_won()
  expect back.attempt.timeline.scenes == left.attempt.timeline.scenes
  expect not back.is_playing and not back.shows_help
  expect back.attempt.chosen_sheep.letter() == "A"
  back.act(:undo)
  expect back.message() == :refusal(:nothing_to_undo)
}
