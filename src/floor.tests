test "a plan is read square by square, and all around it is wall" {
  floor = Floor.parse("\u{feff}####\r\n#.-\r\n #D#\r\n\r\n")
  expect floor.width == 4 and floor.height() == 3
  expect floor.squares(:storage) == [Square { x: 1, y: 1 }]
  expect floor.squares(:aisle) == [Square { x: 2, y: 1 }]
  expect floor.dock_poses() == [Pose { forks: Square { x: 2, y: 2 }, facing: :south }]

  (x, y) = each((3, 1), (0, 2), (-1, 1), (1, -1), (1, 3))
  expect floor.tile(Square { x, y }) == :wall
}

test "a mark that means nothing is refused with its line" {
  expect Floor.parse("###\n#x#\n#D#") fails :unknown_mark(2, 'x')
}

test "a plan needs a dock that a worker can stand at" {
  expect Floor.parse(each("", "...", ".#D", "DD")) fails :no_dock
}
