// The scenes at beats 0 to `beats`, when the dog is given one command at the start.
fn gather(map: Str, command: Command, beats: Int) -> List<Scene> {
  hill = Hill.new(map)
  var scenes: List<Scene> = [Scene.new(map)]
  for beat in 0..beats {
    scenes.push(scenes[beat].next(hill, if beat == 0 { command } else { none }))
  }

  scenes
}

const open_ground = "\n\n\n\n\n@..aA"

test "sheep graze until the dog is near" {
  pair = gather(open_ground, :lie_down, 5)[5].pairs[0]
  expect pair.ewe.at.x == 4 and pair.lamb.at.x == 3
  expect pair.ewe.reason == :grazing and pair.lamb.reason == :grazing
}

test "sheep move away from the dog, and a lamb goes at half the pace" {
  scenes = gather(open_ground, :walk_up, 4)
  expect scenes.map(scene => scene.pairs[0].ewe.at.x) == [4, 5, 6, 7, 8]
  expect scenes.map(scene => scene.pairs[0].lamb.at.x) == [3, 4, 4, 5, 5]
}

test "heather slows a lamb to a third of the pace" {
  scenes = gather("@......................\n...a,,,A\n########", :lie_down, 4)
  expect scenes.map(scene => scene.pairs[0].lamb.at.x) == [3, 4, 4, 4, 5]
}

test "a ewe who's driven too hard runs back past the dog to her lamb" {
  scenes = gather(open_ground, :walk_up, 20)
  turn = scenes.find_where(scene => scene.pairs[0].ewe.reason is :returning)
    else panic("she never turned back")
  before = scenes[turn - 1]
  expect before.pairs[0].lamb.at.x < before.dog.at.x < before.pairs[0].ewe.at.x
  expect scenes[turn].pairs[0].ewe.was_frightened
  expect scenes[turn + 1].pairs[0].ewe.at.x < scenes[turn + 1].dog.at.x
}

test "a ewe stays put at four steps from her lamb, and turns back at five" {
  expect gather("a...A.....@", :lie_down, 1)[1].pairs[0].ewe.reason == :grazing
  expect gather("a....A....@", :lie_down, 1)[1].pairs[0].ewe.at.x == 3
}

test "a wall between them parts a ewe from her lamb" {
  expect gather("a#A....@\n.#\n.#", :lie_down, 1)[1].pairs[0].ewe.reason == :returning
}

test "a returning ewe barges past a dog who blocks a lane" {
  expect gather("a....@A\n#######", :lie_down, 1)[1].pairs[0].ewe.at == Cell { x: 4, y: 0 }
}

// The far side is two cells from her, and much nearer to her lamb than any cell on her own side.
test "a returning ewe goes around what stops sheep, and doesn't leap it" {
  barrier = each("#", "~", "^", "=")
  map = "a.{barrier}A.....@" + "\n..{barrier}".repeat(4)
  expect gather(map, :lie_down, 1)[1].pairs[0].ewe.at == Cell { x: 3, y: 2 }
}

test "a cornered ewe stands still" {
  ewe = gather("A@\n#a", :lie_down, 1)[1].pairs[0].ewe
  expect ewe.reason == :fleeing and not ewe.has_moved()
}

test "a ewe who has turned back keeps going until she's beside her lamb" {
  // The lamb comes a step to meet her on the first beat.
  ewes = gather("a.......A....@\n##############", :lie_down, 4).map(scene => scene.pairs[0].ewe)
  expect ewes.map(ewe => ewe.at.x) == [8, 6, 4, 2, 2]
  expect ewes[1..].map(ewe => (ewe.gap, ewe.reason))
    == [(8, :returning), (5, :returning), (3, :returning), (1, :grazing)]
}

test "a returning ewe pushes past a whole line of animals, and stops just beyond it" {
  expect gather("a..Bb@A\n#######", :lie_down, 1)[1].pairs[0].ewe.at == Cell { x: 2, y: 0 }
  expect gather("a..CcBb@A\n#########", :lie_down, 1)[1].pairs[0].ewe.at == Cell { x: 2, y: 0 }
}

test "a ewe comes out of a crowd on her lamb's side, or else downhill" {
  (map, y) = each(("..a.#####\n....Bb@A#\n....#####", 1), ("....#####\na...Bb@A#\n....#####", 2))
  expect gather(map, :lie_down, 1)[1].pairs[0].ewe.at == Cell { x: 3, y }
}

test "a returning ewe goes to the far side of her lamb, if the dog has the near side" {
  map = ".a@A\n####"
  var start = Scene.new(map)
  start.pairs[0].ewe.reason = :returning
  expect start.next(Hill.new(map), none).pairs[0].ewe.at == Cell { x: 0, y: 0 }
}

test "a ewe is cut off only when there's nowhere nearer to her lamb that she could stand" {
  ewe = gather(each("aBbCc@A\n#######", "a.#A....@\n###"), :lie_down, 1)[1].pairs[0].ewe
  expect ewe.reason == :returning and not ewe.has_moved()
}

test "a lamb is blocked when another pair fills the lane" {
  lamb = gather("aBbA....@\n#########", :lie_down, 1)[1].pairs[0].lamb
  expect lamb.reason == :following and not lamb.has_moved()
}

test "a sheep can take the cell that an earlier pair has just left" {
  lambs = gather("ba.AB...@\n#########", :lie_down, 1)[1].pairs.map(pair => pair.lamb.at.x)
  expect lambs == [2, 1]
}

test "a ewe leaves the pen again for a lamb that's far behind" {
  hill_map = "a......@A___=\n########====="
  var start = Scene.new(hill_map)
  start.pairs[0].ewe = Sheep.new(Cell { x: 10, y: 0 })
  expect start.next(Hill.new(hill_map), none).pairs[0].ewe.at == Cell { x: 8, y: 0 }
}

test "a ewe in the pen isn't a win until her lamb is in too" {
  map = "@aA___=\n======="
  scenes = gather(map, :walk_up, 4)
  expect scenes.map(scene => scene.pairs[0].ewe.at.x) == [2, 3, 4, 5, 5]
  expect scenes.map(scene => scene.is_won(Hill.new(map))) == [false, false, false, true, true]
  expect scenes[4] == scenes[3]
}

test "a driven lamb keeps to its mother's track" {
  expect gather(open_ground, :walk_up, 6).all(scene => scene.pairs[0].lamb.at.y == 5)
  expect gather("\n\n\n\n\n@...aA", :walk_up, 3)[3].pairs[0].lamb.at == Cell { x: 6, y: 5 }
}

test "the dog works the loose ewes, and then any loose lambs" {
  map = "@a..A.b.B"
  scene = Scene.new(map)
  expect scene.center(Hill.new(map)) == Cell { x: 6, y: 0 }
  expect scene.center(Hill.new("...._")) == Cell { x: 8, y: 0 }
  expect scene.center(Hill.new("...._..._")) == Cell { x: 4, y: 0 }
}
