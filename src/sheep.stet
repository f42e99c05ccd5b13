// Why and where sheep move. Each one first picks a reason, and the reason then picks the step, so
// the reason that the player is shown is the one that moved it.
import ./dog { Dog }
import ./grid { Cell, Offset }
import ./hill { Hill, Steps, no_way }
import ./rules { is_within_run }

pub type Reason = returning | settling | fleeing | following | resting | grazing

// A ewe is parted from her lamb once it's more than this many steps away.
pub const max_gap = 4

// A sheep after a beat, with what it did in that beat and what it knew when it chose.
pub data Sheep {
  at: Cell,
  came_from: Cell,
  reason: Reason = :grazing,
  // The steps between the ewe and her lamb.
  gap: Steps = 0,
  was_frightened: Bool = false,
}

pub fn Sheep.new(at: Cell) -> Sheep { Sheep { at, came_from: at } }

pub fn Sheep.has_moved(self) -> Bool { @at != @came_from }

// `rest` is the beats that the lamb has to wait before its next step.
pub data Pair { ewe: Sheep, lamb: Sheep, rest: Size = 0 }

pub fn Pair.gap(self, hill: Hill) -> Steps { hill.steps(@ewe.at, @lamb.at) }

// What a sheep sees as it moves. `center` is the middle of the flock.
pub data Surroundings { dog: Dog, center: Cell, sheep: List<Cell> }

fn Surroundings.is_free(self, hill: Hill, cell: Cell) -> Bool {
  hill.at(cell).holds_sheep and cell != @dog.at and not @sheep.has(cell)
}

// A ewe who has turned back doesn't stop until she's beside her lamb.
fn is_parted(ewe: Sheep, gap: Steps) -> Bool {
  gap > if ewe.reason is :returning { 1 } else { max_gap }
}

table ewe_reason(is_parted: Bool, is_penned: Bool, is_frightened: Bool) -> Reason {
  true | _    | _    => :returning
  _    | true | _    => :settling
  _    | _    | true => :fleeing
  _    | _    | _    => :grazing
}

table lamb_reason(is_tired: Bool, is_penned: Bool, is_frightened: Bool, is_behind: Bool) -> Reason {
  true | _    | _    | _    => :resting
  _    | true | _    | _    => :settling
  _    | _    | true | _    => :fleeing
  _    | _    | _    | true => :following
  _    | _    | _    | _    => :grazing
}

pub fn Pair.move_ewe(edit self, hill: Hill, around: Surroundings) {
  claim @lamb == old @lamb and @rest == old @rest
  claim rules.is_ewes_turn(old self, @ewe, hill, around.dog, around.sheep)

  from = @ewe.at
  gap = @gap(hill)
  was_frightened = around.dog.frightens(from)
  reason = ewe_reason(is_parted(@ewe, gap), hill.at(from) is :pen, was_frightened)
  step = match reason {
    :returning => nearest_to(@lamb.at, from, runs(from, hill, around), hill)
      else past_the_crowd(@lamb.at, from, hill, around)
    :settling => deeper_into_pen(from, hill, around)
    :fleeing =>
      escapes(from, hill, around).max_by(cell => from.alignment(cell, flight(from, around)))
    :following | :resting | :grazing => none
  }

  @ewe = Sheep { at: step else from, came_from: from, reason, gap, was_frightened }
}

pub fn Pair.move_lamb(edit self, hill: Hill, around: Surroundings) {
  claim @ewe == old @ewe
  claim rules.is_lambs_turn(old self, self, hill, around.dog, around.sheep)

  from = @lamb.at
  gap = @gap(hill)
  was_frightened = around.dog.frightens(from)
  reason = lamb_reason(@rest > 0, hill.at(from) is :pen, was_frightened, gap > 1)
  step = match reason {
    :settling => deeper_into_pen(from, hill, around)
    :fleeing => escapes(from, hill, around).min_by(cell => { closeness(cell, @ewe.at, hill) })
    :following => nearest_to(@ewe.at, from, free_steps(from, hill, around), hill)
    :returning | :resting | :grazing => none
  }

  @lamb = Sheep { at: step else from, came_from: from, reason, gap, was_frightened }
  if step is some(cell) {
    @rest = if hill.at(cell) is :heather { 2 } else { 1 }
  } else if @rest > 0 {
    @rest -= 1
  }
}

fn free_steps(from: Cell, hill: Hill, around: Surroundings) -> List<Cell> {
  claim every cell: Cell {
    result.has(cell) == (from.touches(cell) and around.is_free(hill, cell))
  }

  from.neighbors().filter(cell => around.is_free(hill, cell))
}

// A running ewe covers up to two cells. She needs only the last to be free, so she can barge past
// the dog even in a gateway.
fn runs(from: Cell, hill: Hill, around: Surroundings) -> List<Cell> {
  claim every cell in result {
    is_within_run(from, cell, hill) and around.is_free(hill, cell)
  }

  claim every cell: Cell {
    if is_within_run(from, cell, hill) and around.is_free(hill, cell) { result.has(cell) }
  }

  strides = from.neighbors().filter(cell => hill.at(cell).holds_sheep)
  landings = strides.flat_map(cell => cell.neighbors())
  prove every cell in landings {
    any stride in strides { stride.touches(cell) }
  }

  prove every stride in strides {
    every cell: Cell {
      if stride.touches(cell) { landings.has(cell) }
    }
  }

  (strides + landings).filter(cell => around.is_free(hill, cell))
}

// Where a ewe comes out, when animals fill every cell of her run that's nearer to her lamb. She
// pushes on to the first free one that is, and a tie goes downhill.
fn past_the_crowd(lamb: Cell, from: Cell, hill: Hill, around: Surroundings) -> Cell? {
  nearer = grid.all_cells().filter(cell => {
    hill.steps(cell, lamb) < hill.steps(from, lamb)
      and hill.steps(from, cell) < no_way
      and around.is_free(hill, cell)
  })

  nearer.min_by(cell => (hill.steps(from, cell), hill.steps(cell, lamb), -cell.y))
}

// The choice that shortens the walk to `goal` most, or none if no choice shortens it.
fn nearest_to(goal: Cell, from: Cell, choices: [Cell], hill: Hill) -> Cell? {
  nearer = choices.filter(cell => hill.steps(cell, goal) < hill.steps(from, goal))
  nearer.min_by(cell => closeness(cell, goal, hill))
}

// Orders cells by their walk to `goal`, and then as the crow flies.
fn closeness(cell: Cell, goal: Cell, hill: Hill) -> (Int, Int) {
  (hill.steps(cell, goal), cell.distance_squared(goal))
}

// Penned sheep move to the back, which keeps the gate clear for the others.
fn deeper_into_pen(from: Cell, hill: Hill, around: Surroundings) -> Cell? {
  free_steps(from, hill, around).first_where(cell => {
    hill.at(cell) is :pen and hill.depth(cell) > hill.depth(from)
  })
}

fn escapes(from: Cell, hill: Hill, around: Surroundings) -> List<Cell> {
  free_steps(from, hill, around).filter(cell => {
    cell.distance_squared(around.dog.at) > from.distance_squared(around.dog.at)
  })
}

// A ewe heads away from the dog, but leans the way that the whole flock is being pushed. Without
// that, ewes who stand side by side would fan out.
fn flight(from: Cell, around: Surroundings) -> Offset {
  own = around.dog.at.offset_to(from)
  flock = around.dog.at.offset_to(around.center)
  Offset { x: own.x + flock.x, y: own.y + flock.y }
}
