// Every animal at one beat of a gather, and how one beat leads to the next.
import ./dog { Command, Dog }
import ./grid { Cell }
import ./hill { Hill, no_way }
import ./rules
import ./sheep { Pair, Sheep, Surroundings }

part proofs/scene

pub data Scene { dog: Dog, pairs: List<Pair> }

// A map marks a ewe with one of these letters, and her lamb with the same letter in lower case.
const ewe_letters = "ABC"

pub data SheepId { pair: Size = 0, is_lamb: Bool = false }

pub fn SheepId.letter(self) -> Text {
  letter = Char(ewe_letters[@pair])
  "{if @is_lamb { letter.lower_ascii() } else { letter }}"
}

pub fn SheepId.title(self) -> Text {
  (if @is_lamb { "Lamb " } else { "Ewe " }) + @letter()
}

// Finds the animals on a map, where @ is the dog. Maps are built in, so a bad one is a bug.
pub fn Scene.new(map: Str) -> Scene {
  pairs = ewe_letters.bytes.filter_map(letter => {
    ewe = try find(map, letter)
    lamb = find(map, letter.lower_ascii()) else panic("a ewe on the map has no lamb")
    Pair { ewe: Sheep.new(ewe), lamb: Sheep.new(lamb) }
  })

  Scene { dog: Dog { at: find(map, '@') else panic("the map has no dog") }, pairs }
}

fn find(map: Str, symbol: u8) -> Cell? {
  for y, line in map.lines() {
    if line.find(symbol) is some(x) { return Cell { x, y } }
  }

  none
}

// Each ewe, followed by her lamb.
pub fn Scene.sheep_ids(self) -> List<SheepId> {
  List.filled_by(@pairs.size * 2, index => SheepId { pair: index / 2, is_lamb: index % 2 == 1 })
}

pub fn Scene.sheep(self, id: SheepId) -> Sheep {
  if id.is_lamb { @pairs[id.pair].lamb } else { @pairs[id.pair].ewe }
}

pub fn Scene.sheep_cells(self) -> List<Cell> {
  @pairs.map(pair => pair.ewe.at) + @pairs.map(pair => pair.lamb.at)
}

// The point that the dog works: the middle of the loose ewes, or of the loose lambs once the ewes
// are all in. It's none if every sheep is in the pen.
pub fn Scene.center(self, hill: Hill) -> Cell? {
  claim (result is none) == @is_won(hill)

  ewes = @pairs.map(pair => pair.ewe.at).filter(cell => hill.at(cell) != :pen)
  lambs = @pairs.map(pair => pair.lamb.at).filter(cell => hill.at(cell) != :pen)
  loose = if ewes.is_empty() { lambs } else { ewes }
  if loose.is_empty() { return none }
  Cell { x: rounded_mean(loose.map(cell => cell.x)), y: rounded_mean(loose.map(cell => cell.y)) }
}

fn rounded_mean(values: [Int]) -> Int { (2 * values.sum() + values.size) / (2 * values.size) }

pub fn Scene.pairs_penned(self, hill: Hill) -> Int {
  // A pair with either sheep still out doesn't count.
  claim result
    == @pairs.size
      - @pairs.count(pair => hill.at(pair.ewe.at) != :pen or hill.at(pair.lamb.at) != :pen)

  @pairs.count(pair => hill.at(pair.ewe.at) is :pen and hill.at(pair.lamb.at) is :pen)
}

pub fn Scene.is_won(self, hill: Hill) -> Bool {
  claim result == every pair in @pairs {
    hill.at(pair.ewe.at) is :pen and hill.at(pair.lamb.at) is :pen
  }

  @pairs_penned(hill) == @pairs.size
}

// Every sheep is on ground that holds it, and has its cell to itself.
pub spec fn Scene.is_orderly(self, hill: Hill) -> Bool {
  every i, pair in @pairs {
    hill.at(pair.ewe.at).holds_sheep
      and hill.at(pair.lamb.at).holds_sheep
      and pair.ewe.at != @dog.at
      and pair.lamb.at != @dog.at
      and every j, other in @pairs {
        pair.ewe.at != other.lamb.at
          and (i == j or (pair.ewe.at != other.ewe.at and pair.lamb.at != other.lamb.at))
      }
  }
}

// Where the sheep stand partway through a beat, once this many ewes and lambs have had their turns.
spec fn flock_between(before: [Pair], after: [Pair], ewes: Int, lambs: Int) -> [Cell] {
  (after[..ewes] + before[ewes..]).map(pair => pair.ewe.at)
    + (after[..lambs] + before[lambs..]).map(pair => pair.lamb.at)
}

// What one beat does to the pair at index `i`, whose turn comes after those of the earlier pairs.
spec fn keeps_rules(before: [Pair], after: [Pair], i: Int, hill: Hill, dog: Dog) -> Bool {
  opaque
  0 <= i < before.size
    and after.size == before.size
    and rules.is_ewes_turn(before[i], after[i].ewe, hill, dog, flock_between(before, after, i, i))
    and rules.is_lambs_turn(before[i], after[i], hill, dog, flock_between(before, after, i + 1, i))
}

// One beat. The dog hears any whistle and moves, and then each ewe moves, followed by her lamb.
// Once every sheep is in, the gate is shut and nothing changes.
pub fn Scene.next(self, hill: Hill, whistle: Command?) -> Scene {
  claim result.pairs.size == @pairs.size
  claim if @is_orderly(hill) { result.is_orderly(hill) }
  claim if @is_won(hill) {
    result == self
  } else {
    every i in 0..@pairs.size { keeps_rules(@pairs, result.pairs, i, hill, result.dog) }
  }

  // The dog hears a whistle at once, and otherwise keeps to his command.
  claim if @center(hill) is some(middle) {
    result.dog.command == (whistle else @dog.command)
      and Dog { ..result.dog, at: @dog.at }.obeys(result.dog.at, hill, middle, @sheep_cells())
  }

  center = @center(hill) else return self
  var scene = self
  if whistle is some(command) { scene.dog.command = command }
  scene.dog.at = scene.dog.next_cell(hill, center, @sheep_cells())
  for index in 0..@pairs.size {
    invariant scene.pairs.size == @pairs.size
    invariant if @is_orderly(hill) { scene.is_orderly(hill) }
    invariant every i in 0..index { keeps_rules(@pairs, scene.pairs, i, hill, scene.dog) }
    invariant every i in index..@pairs.size { scene.pairs[i] == @pairs[i] }

    spec before_turn = scene
    around_ewe = scene.surroundings(center)
    scene.pairs[index].move_ewe(hill, around_ewe)
    around_lamb = scene.surroundings(center)
    scene.pairs[index].move_lamb(hill, around_lamb)
    proof takes_turn(@pairs, before_turn.pairs, scene.pairs, index, hill, around_ewe, around_lamb)
    proof turn_keeps_order(before_turn, scene, index, hill, around_ewe, around_lamb)
  }

  scene
}

// Whether an animal may have stood on this cell while the sheep took their turns.
spec fn is_taken(cell: Cell, now: Scene, next: Scene) -> Bool {
  cell == next.dog.at or now.sheep_cells().has(cell) or next.sheep_cells().has(cell)
}

// Whether the ewe could walk to this cell, and would be nearer to her lamb there.
spec fn is_nearer_lamb(cell: Cell, pair: Pair, hill: Hill) -> Bool {
  hill.at(cell).holds_sheep
    and hill.steps(pair.ewe.at, cell) < no_way
    and hill.steps(cell, pair.lamb.at) < hill.steps(pair.ewe.at, pair.lamb.at)
}

// What no beat may do to the player, whatever the rules for a sheep's turn say.
pub proof fn beat_does_no_harm(now: Scene, next: Scene, hill: Hill, whistle: Command?, i: Int) {
  require not now.is_won(hill) and next == now.next(hill, whistle) and 0 <= i < now.pairs.size

  spec before = now.pairs[i]
  spec after = next.pairs[i]
  spec gap = hill.steps(before.ewe.at, before.lamb.at)

  // No ewe leaps. She goes more than two steps only by a real walk, to get past other animals.
  spec walk = hill.steps(before.ewe.at, after.ewe.at)
  claim if after.ewe.at != before.ewe.at
      and not rules.is_within_run(before.ewe.at, after.ewe.at, hill) {
    is_nearer_lamb(after.ewe.at, before, hill) and every cell: Cell {
      if is_nearer_lamb(cell, before, hill) and hill.steps(before.ewe.at, cell) < walk {
        is_taken(cell, now, next)
      }
    }
  }

  // No lamb leaps, or steps on two beats running.
  claim after.lamb.at == before.lamb.at
    or (before.lamb.at.touches(after.lamb.at) and before.rest == 0 and after.rest > 0)

  // The dog can't drive a parted ewe any farther from her lamb.
  claim if gap > 4 {
    after.ewe.reason is :returning and hill.steps(after.ewe.at, before.lamb.at) <= gap
  }

  // No animal bars her way. She gains on her lamb if there's anywhere nearer for her to stand.
  claim if after.ewe.reason is :returning and hill.steps(after.ewe.at, before.lamb.at) >= gap {
    every cell: Cell {
      if is_nearer_lamb(cell, before, hill) { is_taken(cell, now, next) }
    }
  }

  // A lamb never leaves the pen, and a ewe leaves it only to get nearer to her lamb.
  claim if hill.at(before.lamb.at) is :pen { hill.at(after.lamb.at) is :pen }
  claim if hill.at(before.ewe.at) is :pen and hill.at(after.ewe.at) != :pen {
    hill.steps(after.ewe.at, before.lamb.at) < gap
  }

  prove keeps_rules(now.pairs, next.pairs, i, hill, next.dog)
  flock_is_taken(now, next, i)
}

fn Scene.surroundings(self, center: Cell) -> Surroundings {
  Surroundings { dog: @dog, center, sheep: @sheep_cells() }
}
