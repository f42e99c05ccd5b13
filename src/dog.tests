const center = Cell { x: 10, y: 7 }
const above = Cell { x: 10, y: 2 }

// The cells that the dog visits, around a flock that stands still.
fn path(
  start: Cell,
  command: Command,
  beats: Int,
  map: Str = "",
  sheep: [Cell] = [],
) -> List<Cell> {
  hill = Hill.new(map)
  var dog = Dog { at: start, command }, cells = List<Cell>()
  for _ in 0..beats {
    dog.at = dog.next_cell(hill, center, sheep)
    cells.push(dog.at)
  }

  cells
}

test "circling left goes clockwise, and circling right goes the other way" {
  expect path(above, :circle_left, 7).last() == Cell { x: 15, y: 7 }
  expect path(above, :circle_right, 7).last() == Cell { x: 5, y: 7 }
}

test "a whole circle comes back to its start, and never frightens the flock" {
  command: Command = each(:circle_left, :circle_right)
  cells = path(above, command, 28)
  expect cells.last() == above and cells.all(at => not Dog { at, command }.frightens(center))
}

test "he casts out to his circle from too near, and comes in to it from too far" {
  start = each(center, Cell { x: 10, y: 6 }, Cell { x: 23, y: 0 })
  expect cells_off_circle(center, path(start, :circle_left, 12)[11]) == 0
}

test "he walks straight at the flock, and stops short of a sheep" {
  expect path(above, :walk_up, 6, sheep: [center]).map(cell => (cell.x, cell.y))
    == [(10, 3), (10, 4), (10, 5), (10, 6), (10, 6), (10, 6)]
}

test "he leaps a wall or a burn, but goes around a crag and the pen" {
  expect path(above, :walk_up, 1, "\n\n\n.........." + each("#", "~")) == [Cell { x: 10, y: 3 }]
  expect path(above, :walk_up, 1, "\n\n\n.........." + each("^", "=", "_"))
    == [Cell { x: 11, y: 3 }]
}

test "lying down, he stays put and frightens only the sheep beside him" {
  expect path(above, :lie_down, 2) == [above, above]
  expect Dog { at: above }.frightens(Cell { x: 11, y: 3 })
  expect not Dog { at: above }.frightens(Cell { x: 10, y: 4 })
  expect Dog { at: above, command: :walk_up }.frightens(Cell { x: 12, y: 5 })
  expect not Dog { at: above, command: :walk_up }.frightens(Cell { x: 10, y: 6 })
}
