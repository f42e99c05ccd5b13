// Places on a hill, and the geometry between them. North is up the screen, and so is uphill.

pub const columns = 24
pub const rows = 14

pub type Column = Int where 0 <= it < columns
pub type Row = Int where 0 <= it < rows
pub data Cell { x: Column, y: Row }

// The position of this cell in a list that has one item for each, row by row.
pub fn Cell.index(self) -> Size { @y * columns + @x }

pub fn all_cells() -> List<Cell> {
  claim result.size == columns * rows and every cell: Cell { result[cell.index()] == cell }

  List.filled_by(columns * rows, index => Cell { x: index % columns, y: index / columns })
}

expect all_cells().map(cell => cell.index()) == List.filled_by(columns * rows, index => index)

// The way from one place to another.
pub data Offset { x: Int, y: Int }

pub fn Cell.offset_to(self, other: Cell) -> Offset { Offset { x: other.x - @x, y: other.y - @y } }

// The square of the distance as the crow flies, which compares as the distance does and is exact.
pub fn Cell.distance_squared(self, other: Cell) -> Int {
  (other.x - @x) * (other.x - @x) + (other.y - @y) * (other.y - @y)
}

// How well the step from here to `next` follows `heading`, where more is better. A diagonal step is
// about 7/5 as long as a straight one, and mustn't score more for that.
pub fn Cell.alignment(self, next: Cell, heading: Offset) -> Int {
  step = @offset_to(next)
  (step.x * heading.x + step.y * heading.y) * if step.x != 0 and step.y != 0 { 5 } else { 7 }
}

// A tie between steps goes to the one that's listed first, so animals tend downhill.
pub table Direction | x: Int | y: Int | arrow: Str | word: Str {
  south             | 0      | 1      | "↓"        | "south"
  south_east        | 1      | 1      | "↘"        | "south-east"
  south_west        | -1     | 1      | "↙"        | "south-west"
  east              | 1      | 0      | "→"        | "east"
  west              | -1     | 0      | "←"        | "west"
  north_east        | 1      | -1     | "↗"        | "north-east"
  north_west        | -1     | -1     | "↖"        | "north-west"
  north             | 0      | -1     | "↑"        | "north"
}

// Roughly which way another cell lies, or none for this cell itself.
pub fn Cell.direction_to(self, other: Cell) -> Direction? {
  way = @offset_to(other)
  Direction.all.first_where(
    direction => direction.x == way.x.sign() and direction.y == way.y.sign()
  )
}

// Whether two cells meet at a side or a corner.
pub spec fn Cell.touches(self, other: Cell) -> Bool {
  self != other and -1 <= other.x - @x <= 1 and -1 <= other.y - @y <= 1
}

pub fn Cell.neighbors(self) -> List<Cell> {
  claim every cell in result { @touches(cell) }
  claim every cell: Cell {
    if @touches(cell) { result.has(cell) }
  }

  Direction.all.filter_map(way => Cell { x: try Column.of(@x + way.x), y: try Row.of(@y + way.y) })
}

test "a cell has eight neighbors, or fewer at the edge" {
  expect Cell { x: 5, y: 5 }.neighbors().size == 8
  expect Cell { x: 0, y: 0 }.neighbors()
    == [Cell { x: 0, y: 1 }, Cell { x: 1, y: 1 }, Cell { x: 1, y: 0 }]
}
