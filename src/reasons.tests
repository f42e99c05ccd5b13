import ./levels

const ewe = SheepId { pair: 0, is_lamb: false }
const lamb = SheepId { pair: 0, is_lamb: true }

// The long field, with a dog who walks up and never stops.
fn hard_drive() -> List<Scene> {
  timeline = levels.all[2].open()
  var whistles = copy timeline.plan
  whistles.place(0, :walk_up)
  timeline.with_plan(whistles).scenes
}

test "a sheep that has only grazed has no move to explain" {
  expect last_move(hard_drive(), 1, ewe) == "Ewe A hasn't moved yet."
}

test "a resting lamb still explains its last step" {
  expect hard_drive()[4].sheep(lamb).reason == :resting
  expect last_move(hard_drive(), 4, lamb)
    == "Lamb a, at beat 3, fled north-east, because the dog was close."
}

test "a ewe says that her lamb outranks the dog" {
  expect last_move(hard_drive(), 10, ewe)
    == "Ewe A, at beat 10, fled east, because the dog was close."
  expect last_move(hard_drive(), 11, ewe)
    == "Ewe A, at beat 11, ran north-west, back to her lamb 5 steps away. "
      + "The dog was close, but her lamb comes first."
}
