test "whistles run out, but one can still be changed or removed" {
  var plan = Plan.new(1)
  plan.place(3, :walk_up)
  expect plan.place(4, :lie_down) fails :none_left
  plan.place(3, :circle_left)
  expect plan.whistles[3] == :circle_left and plan.used() == 1
  plan.remove(3)
  plan.place(4, :lie_down)
}

test "a whistle is in force until the next" {
  var plan = Plan.new(2)
  plan.place(3, :walk_up)
  plan.place(6, :lie_down)
  expect plan.in_force(2) is none and plan.in_force(3) == 3 and plan.in_force(5) == 3
  expect plan.in_force(dusk) == 6
}

test "a shift stops at the start, at dusk and at another whistle" {
  var plan = Plan.new(3)
  for beat in [0, 1, dusk - 1] { plan.place(beat, :walk_up) }
  expect plan.shift(0, -1) fails :before_start
  expect plan.shift(0, 1) fails :beat_taken
  expect plan.shift(dusk - 1, dusk) fails :past_end
  expect plan.shift(5, 6) fails :no_whistle
  plan.shift(1, 2)
  expect plan.whistles[..3] == [:walk_up, none, :walk_up]
}
