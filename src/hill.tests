test "a map spells each kind of ground" {
  hill = Hill.new(".,_\n#~^=")
  expect hill.at(Cell { x: 1, y: 0 }) == :heather and hill.at(Cell { x: 2, y: 0 }) == :pen
  expect hill.at(Cell { x: 0, y: 1 }) == :wall and hill.at(Cell { x: 1, y: 1 }) == :water
  expect hill.at(Cell { x: 2, y: 1 }) == :crag and hill.at(Cell { x: 3, y: 1 }) == :fence
}

test "there's grass under an animal, and where the map stops short" {
  hill = Hill.new("A#")
  expect hill.at(Cell { x: 0, y: 0 }) == :grass and hill.at(Cell { x: 23, y: 13 }) == :grass
}
