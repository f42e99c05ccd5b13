// The ground of a hill, which doesn't change during a gather.
import ./grid { Cell }

// `symbol` is how a map spells it. The dog leaps walls and water, but keeps out of the pen.
pub table Ground | symbol: u8 | holds_sheep: Bool | holds_dog: Bool {
  grass          | '.'        | true              | true
  heather        | ','        | true              | true
  pen            | '_'        | true              | false
  wall           | '#'        | false             | true
  water          | '~'        | false             | true
  crag           | '^'        | false             | false
  fence          | '='        | false             | false
}

pub type Hill { ground: List<Ground> } where ground.size == grid.columns * grid.rows

// Reads a map that has a line for each row. Any cell that isn't spelled as some other ground is
// grass, so a map may mark animals on it, or stop short of the edges.
pub fn Hill.new(map: Str) -> Hill {
  lines = map.lines()
  ground = grid.all_cells().map(cell => {
    symbol = lines.get(cell.y)?.get(cell.x)
    Ground.all.first_where(kind => symbol == kind.symbol) else Ground.grass
  })

  Hill { ground }
}

pub fn Hill.at(self, cell: Cell) -> Ground { @ground[cell.index()] }
