import ./samples { eastward, empty_pen }

fn trail_through(cells: [(i32, i32)]) -> List<Cell> {
  var trail = List<Cell>()
  for (q, r) in cells { extend_trail(edit trail, Cell { q, r }) }
  trail
}

test "a dropped piglet slides to a nearby cell where it fits, and otherwise stays put" {
  (edge, inner, beyond) = (Cell { q: 2 }, Cell { q: 1 }, Cell { q: 3 })
  expect landing(empty_pen(), :pip, Pose {}, [edge, inner]) == eastward(1, 0)
  expect landing(empty_pen(), :pip, Pose {}, [beyond, edge]) == eastward(2, 0)
  expect landing(empty_pen(), :pip, Pose {}, [beyond]) is none
}

test "a piglet that's sent to any free cell finds a way to lie on it" {
  var heap = empty_pen()
  heap.put(:clover, eastward(0, 0))
  for cell in heap.pen.filter(cell => not heap.is_covered(cell)) {
    pose = nestled(heap, :pip, cell)
    expect pose.covers(cell) and heap.has_room(:pip, pose)
  }

  expect nestled(heap, :pip, Cell { r: 1 }) == eastward(0, 1)
  expect anywhere(heap, :pip) is some(pose) and heap.has_room(:pip, pose)
}

test "tracing a pose from tail to snout gives that pose" {
  for pose in poses_at(Cell {}) { expect along(pose.cells().reversed(), pose) == pose }
}

test "a trail slithers on, backs up and cuts sharp corners" {
  expect along(trail_through([(-2, 0), (-1, 0), (0, 0), (1, 0)]), Pose {}) == eastward(0, 0)
  expect trail_through([(0, 0), (1, 0), (2, 0), (1, 0)]) == [Cell {}, Cell { q: 1 }]
  expect trail_through([(0, 0), (1, 0), (0, 1)]) == [Cell {}, Cell { r: 1 }]
  expect along(trail_through([(0, 0), (1, 0)]), Pose {}) is none
}

test "up undoes down, and two steps down go straight down" (q: i8, r: i8) {
  cell = Cell { q, r }
  expect cell_toward(cell_toward(cell, :down), :up) == cell
  expect cell_toward(cell_toward(cell, :down), :down) == Cell { q: cell.q - 1, r: cell.r + 2 }
}
