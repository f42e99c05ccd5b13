import random
import ./grid
import ./hill { Ground }
import ./plan { dusk }
import ./testing/playing { play, random_whistles }
import ./timeline { Timeline }
import ./dog { Command }

// She runs two cells a beat, so even a long way around a wall takes only a few beats.
fn expect_ewes_to_get_back(timeline: Timeline) {
  for index in 0..timeline.scenes[0].pairs.size {
    var beats_running = 0
    for now in timeline.scenes[..=timeline.last_beat()] {
      beats_running = if now.pairs[index].ewe.reason is :returning { beats_running + 1 } else { 0 }
      expect beats_running <= 8
    }
  }
}

test "every map is whole, and spelled with known symbols" {
  level = all[each(0..all.size)]
  expect level.map.lines().size == grid.rows
  for line in level.map.lines() {
    expect line.size == grid.columns
    expect line.bytes.all(
      symbol => "@ABCabc".has(symbol) or Ground.all.any(kind => kind.symbol == symbol)
    )
  }
}

// `Scene.new` would pass over a lamb that has no ewe, or a letter that's used twice.
test "every animal on a map is in its gather" {
  level = all[each(0..all.size)]
  animals = level.map.bytes.count(symbol => symbol == '@' or symbol.is_letter())
  expect animals == 1 + 2 * Scene.new(level.map).pairs.size
}

test "every pair starts together, and outside the pen" {
  timeline = all[each(0..all.size)].open()
  start = timeline.scenes[0]
  expect not start.pairs.is_empty() and start.pairs.all(pair => pair.gap(timeline.hill) == 1)
  expect start.pairs_penned(timeline.hill) == 0
}

test "the shepherd wins every hill, and needs each of his whistles" {
  level = all[each(0..all.size)]
  expect play(level, level.solution).is_won_at(dusk)
  for left_out in level.solution {
    expect not play(level, level.solution.filter(whistle => whistle != left_out)).is_won_at(dusk)
  }
}

test "only the first hill gives in to a single whistle" {
  index = each(0..all.size)
  expect Command.all.any(command => play(all[index], [Whistle(0, command)]).is_won_at(dusk))
    == (index == 0)
}

test "the long field is lost to a ewe who turns back, if the dog lies down too late" {
  timeline = play(all[2], [Whistle(0, :walk_up), Whistle(11, :lie_down), Whistle(17, :walk_up)])
  expect timeline.scenes[11].pairs[0].ewe.reason == :returning and not timeline.is_won_at(dusk)
}

// The proof that no animal shares a cell or stands in a wall starts from this.
test "every animal starts on its own cell of grass" {
  timeline = all[each(0..all.size)].open()
  cells = timeline.scenes[0].sheep_cells() + [timeline.scenes[0].dog.at]
  expect Set.of(cells).size == cells.size and cells.all(cell => timeline.hill.at(cell) is :grass)
}

test "whatever is whistled, a ewe who turns back reaches her lamb" (seed: u64) {
  var rng = random.new(seed)
  level = all[rng.below(all.size)]
  expect_ewes_to_get_back(play(level, random_whistles(level, edit rng)))
}

test "a ewe gets back past a pair that's grazing along the dyke" {
  expect_ewes_to_get_back(play(all[4], [
    Whistle(0, :circle_right),
    Whistle(2, :walk_up),
    Whistle(10, :circle_right),
    Whistle(33, :walk_up),
    Whistle(41, :lie_down),
  ]))
}

test "a ewe gets back past the dog and another ewe, in the lane behind the pen" {
  expect_ewes_to_get_back(play(all[6], [
    Whistle(0, :circle_left),
    Whistle(6, :walk_up),
    Whistle(9, :circle_right),
    Whistle(13, :circle_left),
    Whistle(15, :walk_up),
  ]))
}
