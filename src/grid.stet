// Places on a hill, and the geometry between them. North is up the screen, and so is uphill.

pub const columns = 24
pub const rows = 14

pub type Column = Int where 0 <= it < columns
pub type Row = Int where 0 <= it < rows
pub data Cell { x: Column, y: Row }

// The position of this cell in a list that has one item for each, row by row.
pub fn Cell.index(self) -> Size { @y * columns + @x }

pub fn all_cells() -> List<Cell> {
  List.filled_by(columns * rows, index => Cell { x: index % columns, y: index / columns })
}

expect all_cells().map(cell => cell.index()) == List.filled_by(columns * rows, index => index)
