// The third hill, with a whistle at each of these beats.
fn long_field(whistles: [Whistle]) -> Attempt { whistled(2, whistles) }

fn whistled(level_index: LevelIndex, whistles: [Whistle]) -> Attempt {
  var attempt = Attempt.new(level_index)
  for whistle in whistles {
    attempt.go_to(whistle.beat)
    attempt.whistle(whistle.command)
  }

  attempt
}

fn whistled_beats(attempt: Attempt) -> List<Int> {
  List
    .filled_by(dusk + 1, beat => Int(beat))
    .filter(beat => attempt.timeline.plan.whistles[beat] is not none)
}

test "the playhead stops at the start, at dusk and at a win" {
  var attempt = long_field([])
  attempt.go_to(-1)
  expect attempt.playhead == 0
  attempt.go_to(dusk + 1)
  expect attempt.playhead == dusk and attempt.is_over() and not attempt.is_won()
  expect attempt.whistle(:walk_up) fails :after_dusk

  attempt = long_field(levels.all[2].solution)
  attempt.go_to(dusk)
  expect attempt.playhead == 25 and attempt.is_over() and attempt.is_won()
  expect attempt.whistle(:lie_down) fails :already_won
}

test "the playhead jumps between whistles" {
  var attempt = long_field([Whistle(3, :walk_up), Whistle(9, :lie_down)])
  for beat in [3, 0, 0] {
    attempt.go_to_previous_whistle()
    expect attempt.playhead == beat
  }

  for beat in [3, 9, 9] {
    attempt.go_to_next_whistle()
    expect attempt.playhead == beat
  }
}

test "shifting one whistle turns a lost gather into a won one" {
  var attempt = long_field([Whistle(0, :walk_up), Whistle(11, :lie_down), Whistle(14, :walk_up)])
  expect not attempt.timeline.is_won_at(dusk)
  attempt.go_to_previous_whistle()
  for _ in 0..3 { attempt.shift_whistle(:earlier) }
  expect attempt.playhead == 8 and whistled_beats(attempt) == [0, 8, 14]
  expect attempt.timeline.is_won_at(dusk)
}

test "a playhead that's past the whistle stays, unless the gather now ends sooner" {
  var attempt = long_field([Whistle(0, :walk_up), Whistle(8, :lie_down), Whistle(15, :walk_up)])
  attempt.go_to(20)
  attempt.shift_whistle(:later)
  expect attempt.playhead == 20 and whistled_beats(attempt) == [0, 8, 16]
  attempt.go_to(dusk)
  won_at = attempt.playhead
  attempt.shift_whistle(:earlier)
  expect attempt.playhead == won_at - 1 and attempt.is_won()
}

test "a shift earns no star for a win that's still ahead of the playhead" {
  var attempt = whistled(4, [
    Whistle(0, :circle_right),
    Whistle(4, :walk_up),
    Whistle(13, :lie_down),
    Whistle(18, :walk_up),
    Whistle(23, :lie_down),
  ])
  attempt.shift_whistle(:earlier)
  expect attempt.playhead == 22 and not attempt.is_won()
  expect not attempt.has_been_won()
  attempt.go_to(23)
  expect attempt.is_won() and attempt.has_been_won()
}

test "a removal takes the whistle that the dog is obeying" {
  var attempt = long_field([Whistle(2, :walk_up), Whistle(8, :lie_down)])
  attempt.go_to(7)
  attempt.remove_whistle()
  expect whistled_beats(attempt) == [8]
  expect attempt.remove_whistle() fails :no_whistle
}

test "undo takes back one change at a time, even a clearing" {
  var attempt = long_field([Whistle(2, :walk_up), Whistle(8, :lie_down)])
  attempt.whistle(:lie_down)  // This changes nothing, so it isn't a step to undo.
  attempt.shift_whistle(:later)
  attempt.clear()
  expect whistled_beats(attempt).is_empty() and attempt.playhead == 0

  attempt.undo()
  expect whistled_beats(attempt) == [2, 9] and attempt.playhead == 9
  attempt.undo()
  expect whistled_beats(attempt) == [2, 8] and attempt.playhead == 8
  attempt.undo()
  expect whistled_beats(attempt) == [2]
  attempt.undo()
  expect attempt.undo() fails :nothing_to_undo
}
