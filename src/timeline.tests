fn lane() -> Timeline {
  map = "@.aA___=\n========"
  Timeline.new(Frozen.of(Hill.new(map)), Scene.new(map), Plan.new(1))
}

test "a gather that isn't won runs until dusk" { expect lane().last_beat() == dusk }

test "a gather ends at the beat that wins it" {
  var plan = Plan.new(1)
  whistled_at = each(0, 10)
  plan.place(whistled_at, :walk_up)
  timeline = lane().with_plan(plan)
  expect timeline.last_beat() == whistled_at + 3
  expect timeline.is_won_at(timeline.last_beat())
    and not timeline.is_won_at(timeline.last_beat() - 1)
}
