// The ground of a hill, which doesn't change during a gather.
import ./grid { Cell }

part proofs/hill

// `symbol` is how a map spells it. The dog leaps walls and water, but keeps out of the pen.
pub table Ground | symbol: u8 | holds_sheep: Bool | holds_dog: Bool {
  grass          | '.'        | true              | true
  heather        | ','        | true              | true
  pen            | '_'        | true              | false
  wall           | '#'        | false             | true
  water          | '~'        | false             | true
  crag           | '^'        | false             | false
  fence          | '='        | false             | false
}

const cell_count = grid.columns * grid.rows

// How many steps a sheep needs to get somewhere. No walk visits more cells than there are, so
// `no_way` is longer than any of them.
pub const no_way = cell_count
pub type Steps = Int where 0 <= it <= no_way

// These have an item for each cell.
type Terrain = List<Ground> where it.size == cell_count
type StepCounts = List<Steps> where it.size == cell_count

pub type Hill {
  ground: Terrain,
  // For each cell, the steps to it from every cell.
  steps_to: List<StepCounts>,
  // For each cell, the steps to it from outside the pen.
  depths: StepCounts,
} where steps_to.size == cell_count
  claim has_walks(@steps_to, @ground)
  claim has_depths(@depths, @ground)

// Reads a map that has a line for each row. Any cell that isn't spelled as some other ground is
// grass, so a map may mark animals on it, or stop short of the edges.
pub fn Hill.new(map: Str) -> Hill {
  lines = map.lines()
  ground: Terrain = grid.all_cells().map(cell => {
    symbol = lines.get(cell.y)?.get(cell.x)
    Ground.all.first_where(kind => symbol == kind.symbol) else Ground.grass
  })

  outside = grid.all_cells().filter(cell => ground[cell.index()] != :pen)
  steps_to = grid.all_cells().map(cell => steps_from(ground, [cell]))
  depths = steps_from(ground, outside)
  prove every cell: Cell { grid.all_cells().has(cell) }
  prove every cell: Cell { outside.has(cell) == (ground[cell.index()] != :pen) }
  prove has_depths(depths, ground)
  Hill { ground, steps_to, depths }
}

// Searches breadth first for each cell's shortest walk from any of `starts`.
fn steps_from(ground: Terrain, starts: [Cell]) -> StepCounts {
  claim counts_up(result, ground)
  claim starts_at(result, starts.filter(cell => ground[cell.index()].holds_sheep))

  var steps: StepCounts = List.filled(ground.size, no_way), queue = Deque<Cell>()
  open_starts = starts.filter(cell => ground[cell.index()].holds_sheep)
  for at, start in open_starts {
    invariant queue.items() == open_starts[..at]

    steps[start.index()] = 0
    queue.push_back(start)
  }

  proof search_starts(steps, ground, open_starts)
  while queue.pop_front() is some(cell) {
    invariant is_searching(steps, ground, queue.items()) and starts_at(steps, open_starts)

    neighbors = cell.neighbors()
    for at, next in neighbors {
      invariant is_searching(steps, ground, [cell] + queue.items())
        and starts_at(steps, open_starts)
      invariant every done in neighbors[..at] { is_reached_from(cell, done, steps, ground) }

      if ground[next.index()].holds_sheep and steps[next.index()] == no_way {
        spec before = steps
        spec waiting = [cell] + queue.items()
        steps[next.index()] = steps[cell.index()] + 1
        queue.push_back(next)
        proof search_reaches(before, steps, ground, waiting, next)
      }
    }

    // All of its neighbors are reached, so the cell no longer has to count as waiting.
    proof search_moves_on(steps, ground, cell, queue.items())
  }

  steps
}

pub fn Hill.at(self, cell: Cell) -> Ground { @ground[cell.index()] }

// The length of a sheep's shortest walk, which goes around walls but ignores other animals.
pub fn Hill.steps(self, from: Cell, to: Cell) -> Steps { @steps_to[to.index()][from.index()] }

// How far into the pen a cell is. It's 1 just inside the gate, and 0 on open ground.
pub fn Hill.depth(self, cell: Cell) -> Steps { @depths[cell.index()] }

// Whether a sheep can walk from one cell to the other in this many steps or fewer.
pub spec fn Hill.has_walk(self, from: Cell, to: Cell, length: Int) -> Bool {
  decreases length
  claim if result { @at(to).holds_sheep }

  @at(from).holds_sheep
    and (from == to
      or (length > 0 and any next: Cell { from.touches(next) and @has_walk(next, to, length - 1) }))
}

// `steps` is the length of a real walk, and there's none that's shorter.
pub proof fn steps_are_shortest(hill: Hill, from: Cell, to: Cell, length: Int) {
  require 0 <= length < no_way

  claim (hill.steps(from, to) <= length) == hill.has_walk(from, to, length)

  counts_are_walks(hill, hill.steps_to[to.index()], from, length)
}

// `depth` is the length of the shortest walk out of the pen.
pub proof fn depth_is_shortest(hill: Hill, from: Cell, length: Int) {
  require 0 <= length < no_way

  claim (hill.depth(from) <= length) == any outside: Cell {
    hill.at(outside) != :pen and hill.has_walk(from, outside, length)
  }

  counts_are_walks(hill, hill.depths, from, length)
}
