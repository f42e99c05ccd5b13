// The ground of a hill, which doesn't change during a gather.
import ./grid { Cell }

// `symbol` is how a map spells it. The dog leaps walls and water, but keeps out of the pen.
pub table Ground | symbol: u8 | holds_sheep: Bool | holds_dog: Bool {
  grass          | '.'        | true              | true
  heather        | ','        | true              | true
  pen            | '_'        | true              | false
  wall           | '#'        | false             | true
  water          | '~'        | false             | true
  crag           | '^'        | false             | false
  fence          | '='        | false             | false
}

// How many steps a sheep needs to get somewhere. No walk visits more cells than there are, so
// `no_way` is longer than any of them.
pub const no_way = grid.columns * grid.rows
pub type Steps = Int where 0 <= it <= no_way

pub type Hill {
  ground: List<Ground>,
  // For each cell, the steps to it from every cell.
  steps_to: List<List<Steps>>,
  // For each cell, the steps to it from outside the pen.
  depths: List<Steps>,
} where ground.size == grid.columns * grid.rows

// Reads a map that has a line for each row. Any cell that isn't spelled as some other ground is
// grass, so a map may mark animals on it, or stop short of the edges.
pub fn Hill.new(map: Str) -> Hill {
  lines = map.lines()
  ground = grid.all_cells().map(cell => {
    symbol = lines.get(cell.y)?.get(cell.x)
    Ground.all.first_where(kind => symbol == kind.symbol) else Ground.grass
  })

  outside = grid.all_cells().filter(cell => ground[cell.index()] != :pen)
  Hill {
    ground,
    steps_to: grid.all_cells().map(cell => steps_from(ground, [cell])),
    depths: steps_from(ground, outside),
  }
}

// Searches breadth first for each cell's shortest walk from any of `starts`.
fn steps_from(ground: [Ground], starts: [Cell]) -> List<Steps> {
  var steps: List<Steps> = List.filled(ground.size, no_way), queue = Deque<Cell>()
  for start in starts.filter(cell => ground[cell.index()].holds_sheep) {
    steps[start.index()] = 0
    queue.push_back(start)
  }

  while queue.pop_front() is some(cell) {
    for next in cell.neighbors() {
      if ground[next.index()].holds_sheep and steps[next.index()] == no_way {
        steps[next.index()] = steps[cell.index()] + 1
        queue.push_back(next)
      }
    }
  }

  steps
}

pub fn Hill.at(self, cell: Cell) -> Ground { @ground[cell.index()] }

// The length of a sheep's shortest walk, which goes around walls but ignores other animals.
pub fn Hill.steps(self, from: Cell, to: Cell) -> Steps { @steps_to[to.index()][from.index()] }

// How far into the pen a cell is. It's 1 just inside the gate, and 0 on open ground.
pub fn Hill.depth(self, cell: Cell) -> Steps { @depths[cell.index()] }
