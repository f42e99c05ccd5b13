// Why the breadth-first search in `steps_from` finds the shortest walks.
part of hill

// `steps` is 0 at these cells, and nowhere else.
spec fn starts_at(steps: StepCounts, starts: [Cell]) -> Bool {
  every cell: Cell { (steps[cell.index()] == 0) == starts.has(cell) }
}

// If a sheep can stand on `next`, it's at most one step farther than `cell`.
spec fn is_reached_from(cell: Cell, next: Cell, steps: StepCounts, ground: Terrain) -> Bool {
  (not ground[next.index()].holds_sheep or steps[next.index()] <= steps[cell.index()] + 1)
}

// No count is too high because of a step from this cell.
spec fn is_finished(cell: Cell, steps: StepCounts, ground: Terrain) -> Bool {
  every next: Cell {
    if cell.touches(next) { is_reached_from(cell, next, steps, ground) }
  }
}

// This cell's count isn't too low: unless it's a start, a neighbor's is one less.
spec fn has_way_back(cell: Cell, steps: StepCounts, ground: Terrain) -> Bool {
  opaque
  (steps[cell.index()] == no_way
    or (ground[cell.index()].holds_sheep
      and (steps[cell.index()] == 0 or any back: Cell {
        cell.touches(back) and steps[back.index()] + 1 == steps[cell.index()]
      })))
}

// Only the shortest walks from the cells at 0 meet this.
spec fn counts_up(steps: StepCounts, ground: Terrain) -> Bool {
  opaque
  every cell: Cell {
    has_way_back(cell, steps, ground) and is_finished(cell, steps, ground)
  }
}

spec fn has_walks(steps_to: [StepCounts], ground: Terrain) -> Bool {
  opaque
  steps_to.size == cell_count and every goal: Cell {
    counts_up(steps_to[goal.index()], ground)
      and starts_at(steps_to[goal.index()], [goal].filter(cell => ground[cell.index()].holds_sheep))
  }
}

spec fn has_depths(depths: StepCounts, ground: Terrain) -> Bool {
  opaque
  counts_up(depths, ground) and every cell: Cell {
    (depths[cell.index()] == 0)
      == (ground[cell.index()].holds_sheep and ground[cell.index()] != :pen)
  }
}

// Partway through, only the waiting cells are unfinished. They're in order, and no cell that has
// been reached is more than a step beyond the first of them.
spec fn is_searching(steps: StepCounts, ground: Terrain, waiting: [Cell]) -> Bool {
  opaque
  (every cell: Cell { has_way_back(cell, steps, ground) })
    and (every cell: Cell { waiting.has(cell) or is_finished(cell, steps, ground) })
    and (every i, cell in waiting {
      every j in 0..i { steps[waiting[j].index()] <= steps[cell.index()] }
    })
    and (every cell: Cell {
      if waiting.size > 0 and (steps[cell.index()] < no_way or waiting.has(cell)) {
        steps[cell.index()] <= steps[waiting[0].index()] + 1
      }
    })
}

proof fn search_starts(steps: StepCounts, ground: Terrain, starts: [Cell]) {
  require every cell in starts { ground[cell.index()].holds_sheep }
  require every cell: Cell {
    steps[cell.index()] == if starts.has(cell) { 0 } else { no_way }
  }

  claim is_searching(steps, ground, starts)
}

proof fn search_reaches(
  before: StepCounts,
  after: StepCounts,
  ground: Terrain,
  waiting: [Cell],
  next: Cell,
) {
  require is_searching(before, ground, waiting) and waiting.size > 0 and waiting[0].touches(next)
  require ground[next.index()].holds_sheep and before[next.index()] == no_way
  require after[next.index()] == before[waiting[0].index()] + 1
  require every cell: Cell { cell == next or after[cell.index()] == before[cell.index()] }

  claim is_searching(after, ground, waiting + [next])
}

proof fn search_moves_on(steps: StepCounts, ground: Terrain, cell: Cell, rest: [Cell]) {
  require is_searching(steps, ground, [cell] + rest) and is_finished(cell, steps, ground)

  claim is_searching(steps, ground, rest)
}

// A cell's count is the length of its shortest walk to any cell that's at 0.
proof fn counts_are_walks(hill: Hill, steps: StepCounts, from: Cell, length: Int) {
  require counts_up(steps, hill.ground) and 0 <= length < no_way
  decreases length

  claim (steps[from.index()] <= length) == any goal: Cell {
    steps[goal.index()] == 0 and hill.has_walk(from, goal, length)
  }

  prove every next: Cell {
    if length > 0
        and from.touches(next)
        and hill.at(from).holds_sheep
        and steps[next.index()] <= length - 1 {
      any goal: Cell {
        steps[goal.index()] == 0 and hill.has_walk(from, goal, length)
      }
    }
  } by {
    counts_are_walks(hill, steps, next, length - 1)
  }

  prove every next: Cell {
    every goal: Cell {
      if length > 0
          and from.touches(next)
          and hill.at(from).holds_sheep
          and steps[goal.index()] == 0
          and hill.has_walk(next, goal, length - 1) {
        steps[from.index()] <= length
      }
    }
  } by {
    if length > 0 { counts_are_walks(hill, steps, next, length - 1) }
  }
}
