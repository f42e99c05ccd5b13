// How the dog obeys. He keeps to one command until he hears the next.
import ./grid { Cell }
import ./hill { Hill }

// Left and right are the dog's own as he faces the sheep, so left is clockwise on the screen.
pub table Command | key: Char | title: Str     | doing: Str {
  circle_left     | 'l'       | "circle left"  | "circling left"
  circle_right    | 'r'       | "circle right" | "circling right"
  walk_up         | 'w'       | "walk up"      | "walking up"
  lie_down        | 'd'       | "lie down"     | "lying down"
}

pub data Dog { at: Cell, command: Command = :lie_down }

// He circles wide enough that a close flock isn't disturbed.
const circle_radius = 5

// The squares of the distances within which sheep fear him: about 3.6 cells, or 1.4 if he's down.
const reach_standing = 13
const reach_lying = 2

pub fn Dog.frightens(self, cell: Cell) -> Bool {
  // That's the cells beside him if he's down, and otherwise a square of seven without its corners.
  spec across = (cell.x - @at.x).abs()
  spec down = (cell.y - @at.y).abs()
  claim result
    == if @command is :lie_down {
      across <= 1 and down <= 1
    } else {
      across <= 3 and down <= 3 and across + down < 6
    }

  @at.distance_squared(cell) <= if @command is :lie_down { reach_lying } else { reach_standing }
}

// Whether he can take this step, and it does what he was told.
spec fn Dog.may_step(self, to: Cell, hill: Hill, center: Cell, sheep: [Cell]) -> Bool {
  // South is down the screen, so this is positive for a step that goes clockwise.
  turn = (@at.x - center.x) * (to.y - center.y) - (@at.y - center.y) * (to.x - center.x)
  @at.touches(to) and hill.at(to).holds_dog and not sheep.has(to) and match @command {
    :circle_left => turn > 0 or @at == center
    :circle_right => turn < 0 or @at == center
    :walk_up => to.distance_squared(center) < @at.distance_squared(center)
    :lie_down => false
  }
}

pub spec fn Dog.has_no_step(self, hill: Hill, center: Cell, sheep: [Cell]) -> Bool {
  every cell: Cell { not @may_step(cell, hill, center, sheep) }
}

// He takes a step that obeys his command, and stays where he is only if there's none.
pub spec fn Dog.obeys(self, to: Cell, hill: Hill, center: Cell, sheep: [Cell]) -> Bool {
  if to != @at { @may_step(to, hill, center, sheep) } else { @has_no_step(hill, center, sheep) }
}

// Where he is after one beat of working a flock whose middle is `center`. He waits if he has no
// step that obeys his command.
pub fn Dog.next_cell(self, hill: Hill, center: Cell, sheep: [Cell]) -> Cell {
  claim @obeys(result, hill, center, sheep)

  open = @at.neighbors().filter(cell => hill.at(cell).holds_dog and not sheep.has(cell))
  step = match @command {
    :circle_left => circle(@at, open, center, 1)
    :circle_right => circle(@at, open, center, -1)
    :walk_up => walk_up(@at, open, center)
    :lie_down => none
  }

  step else @at
}

fn walk_up(from: Cell, open: [Cell], center: Cell) -> Cell? {
  nearer = open.filter(cell => cell.distance_squared(center) < from.distance_squared(center))
  nearer.max_by(cell => from.alignment(cell, from.offset_to(center)))
}

// Of the steps that go the right way around, he takes the one that keeps nearest to his circle, and
// then the one that goes farthest around. `sense` is 1 for clockwise, and -1 for the other way.
fn circle(from: Cell, open: [Cell], center: Cell, sense: Int) -> Cell? {
  // From the very center, every step is as good a start as any other.
  around = open.filter(cell => from == center or sense * clockwise_sweep(center, from, cell) > 0)
  around.min_by(
    cell => (cells_off_circle(center, cell), -sense * clockwise_sweep(center, from, cell))
  )
}

// This is positive if the step goes clockwise around `center`, and grows with the area it sweeps.
fn clockwise_sweep(center: Cell, from: Cell, to: Cell) -> Int {
  before = center.offset_to(from)
  after = center.offset_to(to)
  before.x * after.y - before.y * after.x
}

fn cells_off_circle(center: Cell, cell: Cell) -> Int {
  rounded_distance = ((4 * center.distance_squared(cell)).isqrt() + 1) / 2
  (rounded_distance - circle_radius).abs()
}
