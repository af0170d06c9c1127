expect turned(5, 1) == 0 and turned(0, -1) == 5

test "a step and then the opposite step lead back" (q: i8, r: i8, direction: Direction) {
  cell = Cell { q, r }
  expect cell.step(direction).step(turned(direction, 3)) == cell
}

test "a cell isn't beside itself, or one that only lines up with its corner" {
  expect not Cell {}.is_beside(Cell {})
  expect not Cell {}.is_beside(Cell { q: 1, r: 1 })
  expect Cell {}.is_beside(Cell { q: 1, r: -1 })
}

test "a border leaves out the edges inside the group" {
  expect border([]).is_empty()
  expect border([Cell {}]).size == 6
  expect border([Cell {}, Cell { q: 1 }, Cell { r: 1 }]).size == 12
}
