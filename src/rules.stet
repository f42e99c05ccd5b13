// The rules for one sheep's turn, as the claims state them. They're written apart from the code in
// sheep.stet, and share none of its helpers or numbers, so that one slip can't change both.
import ./dog { Dog }
import ./grid { Cell }
import ./hill { Hill, no_way }
import ./sheep { Pair, Sheep }

// Whether a ewe's usual run can get her there: by one step, or by two with ground that holds her
// between them.
pub spec fn is_within_run(from: Cell, to: Cell, hill: Hill) -> Bool {
  from.touches(to) or any stride: Cell {
    from.touches(stride) and hill.at(stride).holds_sheep and stride.touches(to)
  }
}

// What a sheep's reason says about a move to `to`. `other` is the other sheep of its pair.
spec fn serves_reason(moved: Sheep, to: Cell, other: Cell, hill: Hill, dog: Dog) -> Bool {
  from = moved.came_from
  match moved.reason {
    :returning => (is_within_run(from, to, hill) or hill.steps(from, to) < no_way)
      and hill.steps(to, other) < hill.steps(from, other)
    :following => from.touches(to) and hill.steps(to, other) < hill.steps(from, other)
    :fleeing => from.touches(to) and to.distance_squared(dog.at) > from.distance_squared(dog.at)
    :settling => from.touches(to) and hill.at(to) is :pen and hill.depth(to) > hill.depth(from)
    :resting | :grazing => false
  }
}

// `flock` is where all the sheep stand as this one takes its turn.
spec fn is_free(cell: Cell, hill: Hill, dog: Dog, flock: [Cell]) -> Bool {
  hill.at(cell).holds_sheep and cell != dog.at and not flock.has(cell)
}

// A sheep moves to a free cell that serves its reason, and stands still only if there's none. So
// one that's said to be cornered, blocked or cut off really is.
pub spec fn reason_is_true(moved: Sheep, other: Cell, hill: Hill, dog: Dog, flock: [Cell]) -> Bool {
  if moved.at != moved.came_from {
    is_free(moved.at, hill, dog, flock) and serves_reason(moved, moved.at, other, hill, dog)
  } else {
    every cell: Cell {
      not (is_free(cell, hill, dog, flock) and serves_reason(moved, cell, other, hill, dog))
    }
  }
}

// Of the free cells that serve its reason, none is a shorter walk from the other of its pair.
spec fn keeps_closest(moved: Sheep, other: Cell, hill: Hill, dog: Dog, flock: [Cell]) -> Bool {
  every cell: Cell {
    if is_free(cell, hill, dog, flock) and serves_reason(moved, cell, other, hill, dog) {
      hill.steps(moved.at, other) <= hill.steps(cell, other)
    }
  }
}

// She gets as near to her lamb as her run allows. She goes beyond her run only if no free cell in
// it is nearer, and then no farther than she must.
spec fn runs_back(ewe: Sheep, lamb: Cell, hill: Hill, dog: Dog, flock: [Cell]) -> Bool {
  from = ewe.came_from
  every cell: Cell {
    if is_free(cell, hill, dog, flock) and serves_reason(ewe, cell, lamb, hill, dog) {
      if is_within_run(from, cell, hill) {
        is_within_run(from, ewe.at, hill) and hill.steps(ewe.at, lamb) <= hill.steps(cell, lamb)
      } else {
        is_within_run(from, ewe.at, hill) or hill.steps(from, ewe.at) <= hill.steps(from, cell)
      }
    }
  }
}

// She moves before her lamb does, so she goes by where it was.
pub spec fn is_ewes_turn(before: Pair, ewe: Sheep, hill: Hill, dog: Dog, flock: [Cell]) -> Bool {
  from = before.ewe.at
  is_parted = ewe.gap > 4 or (before.ewe.reason is :returning and ewe.gap > 1)
  ewe.came_from == from
    and ewe.gap == hill.steps(from, before.lamb.at)
    and ewe.was_frightened == dog.frightens(from)
    and match ewe.reason {
      // Her lamb outranks everything else, and nothing else turns her back.
      :returning => is_parted and runs_back(ewe, before.lamb.at, hill, dog, flock)
      :settling => not is_parted and hill.at(from) is :pen
      :fleeing => not is_parted and hill.at(from) != :pen and dog.frightens(from)
      :grazing => not is_parted and hill.at(from) != :pen and not dog.frightens(from)
      :following | :resting => false
    }
    and reason_is_true(ewe, before.lamb.at, hill, dog, flock)
}

// Its mother has already moved, so it goes by where she is in `after`.
pub spec fn is_lambs_turn(before: Pair, after: Pair, hill: Hill, dog: Dog, flock: [Cell]) -> Bool {
  lamb = after.lamb
  from = before.lamb.at
  is_loose = before.rest == 0 and hill.at(from) != :pen
  lamb.came_from == from
    and lamb.gap == hill.steps(after.ewe.at, from)
    and lamb.was_frightened == dog.frightens(from)
    and match lamb.reason {
      :resting => before.rest > 0
      :settling => before.rest == 0 and hill.at(from) is :pen
      :fleeing => is_loose and dog.frightens(from)
      :following => is_loose and not dog.frightens(from) and lamb.gap > 1
      :grazing => is_loose and not dog.frightens(from) and lamb.gap <= 1
      :returning => false
    }
    and reason_is_true(lamb, after.ewe.at, hill, dog, flock)
    and (lamb.reason is :settling or keeps_closest(lamb, after.ewe.at, hill, dog, flock))
    and after.rest
      == if lamb.at == from {
        max(before.rest - 1, 0)
      } else if hill.at(lamb.at) is :heather {
        2
      } else {
        1
      }
}
