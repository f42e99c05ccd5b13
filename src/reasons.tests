import random
import ./grid { Cell }
import ./hill { Steps }
import ./levels
import ./plan { Whistle }
import ./testing/playing { play, random_whistles }
import ./timeline { Timeline }

const ewe = SheepId { pair: 0, is_lamb: false }
const lamb = SheepId { pair: 0, is_lamb: true }

// The long field, with a dog who walks up and never stops.
fn hard_drive() -> List<Scene> { play(levels.all[2], [Whistle(0, :walk_up)]).scenes }

fn went_east(reason: Reason, gap: Steps, was_frightened: Bool) -> Text {
  explain(Sheep {
    at: Cell { x: 1, y: 0 },
    came_from: Cell { x: 0, y: 0 },
    reason,
    gap,
    was_frightened,
  })
}

fn compass(from: Cell, to: Cell) -> Text {
  vertical = if to.y < from.y { "north" } else if to.y > from.y { "south" } else { "" }
  horizontal = if to.x < from.x { "west" } else if to.x > from.x { "east" } else { "" }
  [vertical, horizontal].filter(word => not word.is_empty()).join("-")
}

// What one sheep should say at each beat. It goes only by where the animals stood, and reads
// nothing that a sheep recorded.
fn story(timeline: Timeline, id: SheepId) -> List<Text> {
  name =
    (if id.is_lamb { ["Lamb a", "Lamb b", "Lamb c"] } else { ["Ewe A", "Ewe B", "Ewe C"] })[id.pair]
  var told: List<Text> = ["{name} hasn't moved yet."], is_parted = false
  for beat in 1..=timeline.last_beat() {
    before = timeline.scenes[beat - 1].pairs[id.pair]
    after = timeline.scenes[beat].pairs[id.pair]
    (from, to, other) = if id.is_lamb {
      (before.lamb.at, after.lamb.at, after.ewe.at)
    } else {
      (before.ewe.at, after.ewe.at, before.lamb.at)
    }

    gap = timeline.hill.steps(from, other)
    is_dog_close = timeline.scenes[beat].dog.frightens(from)
    is_parted = not id.is_lamb and (gap >= 5 or (is_parted and gap >= 2))
    way = compass(from, to)
    why = if is_parted and is_dog_close {
      "ran {way}, back to her lamb {gap} steps away. The dog was close, but her lamb comes first."
    } else if is_parted {
      "ran {way}, back to her lamb {gap} steps away."
    } else if timeline.hill.at(from) is :pen {
      "went {way}, to the back of the pen."
    } else if is_dog_close {
      "fled {way}, because the dog was close."
    } else {
      "went {way}, after its mother {gap} steps away."
    }

    told.push(if to == from { told[beat - 1] } else { "{name}, at beat {beat}, {why}" })
  }

  told
}

fn expect_true_stories(timeline: Timeline) {
  for id in timeline.scenes[0].sheep_ids() {
    for beat, words in story(timeline, id) { expect last_move(timeline.scenes, beat, id) == words }
  }
}

test "a sheep that has only grazed has no move to explain" {
  expect last_move(hard_drive(), 1, ewe) == "Ewe A hasn't moved yet."
}

test "a resting lamb still explains its last step" {
  expect hard_drive()[4].sheep(lamb).reason == :resting
  expect last_move(hard_drive(), 4, lamb)
    == "Lamb a, at beat 3, fled north-east, because the dog was close."
}

test "a ewe says that her lamb outranks the dog" {
  expect last_move(hard_drive(), 10, ewe)
    == "Ewe A, at beat 10, fled east, because the dog was close."
  expect last_move(hard_drive(), 11, ewe)
    == "Ewe A, at beat 11, ran north-west, back to her lamb 5 steps away. "
      + "The dog was close, but her lamb comes first."
}

test doing {
  :returning, true  => "running back to her lamb"
  :returning, false => "cut off from her lamb"
  :settling, true   => "settling in the pen"
  :settling, false  => "in the pen"
  :fleeing, true    => "fleeing the dog"
  :fleeing, false   => "cornered by the dog"
  :following, true  => "following its mother"
  :following, false => "blocked from its mother"
  :resting, false   => "catching its breath"
  :grazing, false   => "grazing"
}

test went_east {
  :returning, 7, false  => "ran east, back to her lamb 7 steps away."
  :returning, 12, true  => "ran east, back to her lamb 12 steps away. The dog was close, but her lamb comes first."
  :following, 2, false  => "went east, after its mother 2 steps away."
  :following, 12, false => "went east, after its mother 12 steps away."
  :fleeing, 3, true     => "fled east, because the dog was close."
  :settling, 3, false   => "went east, to the back of the pen."
  :settling, 3, true    => "went east, to the back of the pen."
}

test "every sheep tells what really happened, in a good gather and a hard drive" {
  level = levels.all[each(0..levels.all.size)]
  expect_true_stories(play(level, level.solution))
  expect_true_stories(play(level, [Whistle(0, :walk_up)]))
}

test "every sheep tells what really happened, whatever is whistled" (seed: u64) {
  var rng = random.new(seed)
  level = levels.all[rng.below(levels.all.size)]
  expect_true_stories(play(level, random_whistles(level, edit rng)))
}
