test "a map spells each kind of ground" {
  hill = Hill.new(".,_\n#~^=")
  expect hill.at(Cell { x: 1, y: 0 }) == :heather and hill.at(Cell { x: 2, y: 0 }) == :pen
  expect hill.at(Cell { x: 0, y: 1 }) == :wall and hill.at(Cell { x: 1, y: 1 }) == :water
  expect hill.at(Cell { x: 2, y: 1 }) == :crag and hill.at(Cell { x: 3, y: 1 }) == :fence
}

test "there's grass under an animal, and where the map stops short" {
  hill = Hill.new("A#")
  expect hill.at(Cell { x: 0, y: 0 }) == :grass and hill.at(Cell { x: 23, y: 13 }) == :grass
}

test "a walk goes around a wall, and may cut a corner" {
  hill = Hill.new(".#.\n.#.\n.#.")
  expect hill.steps(Cell { x: 0, y: 0 }, Cell { x: 2, y: 0 }) == 6
  expect hill.steps(Cell { x: 5, y: 5 }, Cell { x: 8, y: 7 }) == 3
}

test "there's no way into a closed yard" {
  expect Hill.new(".#\n##").steps(Cell { x: 5, y: 5 }, Cell { x: 0, y: 0 }) == no_way
}

test "the pen gets deeper away from its gate" {
  hill = Hill.new("...\n=_=\n=_=\n===")
  expect [0, 1, 2].map(y => hill.depth(Cell { x: 1, y })) == [0, 1, 2]
}

// Only the true shortest walks satisfy this equation at every cell.
test "a walk is one step longer than its best neighbor's" (walls: List<Cell>, goal: Cell) {
  ground: List<Ground> = grid.all_cells().map(cell => {
    if walls.has(cell) and cell != goal { Ground.wall } else { Ground.grass }
  })

  steps = steps_from(ground, [goal])
  expect steps[goal.index()] == 0
  for cell in grid.all_cells().filter(cell => cell != goal) {
    best = cell.neighbors().map(next => steps[next.index()]).min() else panic("no neighbors")
    expect steps[cell.index()] == if walls.has(cell) { no_way } else { min(best + 1, no_way) }
  }
}
