// Lemmas about one pair's turn, for the loop in `Scene.next` and for `beat_does_no_harm`.
part of scene

// The pair at `index` has had its turn, in these surroundings, and no other has changed.
spec fn is_turn(
  before: [Pair],
  after: [Pair],
  index: Int,
  hill: Hill,
  around_ewe: Surroundings,
  around_lamb: Surroundings,
) -> Bool {
  0 <= index < before.size
    and after.size == before.size
    and (every i in 0..before.size { i == index or after[i] == before[i] })
    and around_lamb.dog == around_ewe.dog
    and around_ewe.sheep == before.map(pair => pair.ewe.at) + before.map(pair => pair.lamb.at)
    and around_lamb.sheep == after.map(pair => pair.ewe.at) + before.map(pair => pair.lamb.at)
    and rules.is_ewes_turn(before[index], after[index].ewe, hill, around_ewe.dog, around_ewe.sheep)
    and rules.is_lambs_turn(before[index], after[index], hill, around_lamb.dog, around_lamb.sheep)
}

proof fn takes_turn(
  start: [Pair],
  before: [Pair],
  after: [Pair],
  index: Int,
  hill: Hill,
  around_ewe: Surroundings,
  around_lamb: Surroundings,
) {
  require start.size == before.size and is_turn(before, after, index, hill, around_ewe, around_lamb)
  require every i in index..start.size { before[i] == start[i] }
  require every i in 0..index { keeps_rules(start, before, i, hill, around_ewe.dog) }

  claim every i in 0..=index { keeps_rules(start, after, i, hill, around_ewe.dog) }

  prove every i in 0..index { keeps_rules(start, after, i, hill, around_ewe.dog) } by {
    prove identical(after[..i], before[..i]) and identical(after[..i + 1], before[..i + 1])
  }

  prove identical(after[..index] + start[index..], before)
}

proof fn turn_keeps_order(
  before: Scene,
  after: Scene,
  index: Int,
  hill: Hill,
  around_ewe: Surroundings,
  around_lamb: Surroundings,
) {
  require is_turn(before.pairs, after.pairs, index, hill, around_ewe, around_lamb)
  require after.dog == before.dog and around_ewe.dog == before.dog

  claim if before.is_orderly(hill) { after.is_orderly(hill) }

  prove every pair in before.pairs {
    around_ewe.sheep.has(pair.ewe.at)
      and around_ewe.sheep.has(pair.lamb.at)
      and around_lamb.sheep.has(pair.lamb.at)
  }
}

// Partway through a beat, each sheep is either where it began the beat or where it ends it.
proof fn flock_is_taken(now: Scene, next: Scene, turns: Int) {
  require next.pairs.size == now.pairs.size and 0 <= turns <= now.pairs.size

  claim every cell in flock_between(now.pairs, next.pairs, turns, turns) {
    is_taken(cell, now, next)
  }
}
