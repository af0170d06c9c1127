import ./hex { border }

fn cells_beyond(pose: Pose, part: Part) -> List<(Int, Int)> {
  pose.edges(part).map(edge => (edge.beyond().q, edge.beyond().r))
}

test "each of a piglet's 14 outer edges belongs to exactly one part" {
  for pose in poses_at(Cell { q: 2, r: -3 }) {
    named = Part.all.flat_map(part => pose.edges(part))
    expect named.size == 14
    expect Set.of(named) == Set.of(border(pose.cells()))
  }
}

test "a piglet that faces east has its back to the north, until it rolls over" {
  expect cells_beyond(Pose {}, :snout) == [(2, -1), (2, 0), (1, 1)]
  expect cells_beyond(Pose {}, :back) == [(1, -1), (1, -1), (0, -1), (0, -1)]
  expect cells_beyond(Pose {}, :belly) == [(0, 1), (0, 1), (-1, 1), (-1, 1)]
  expect Pose {}.roll().edges(:back) == Pose {}.edges(:belly)
}

test "a curled piglet wraps its whole belly round one cell" {
  curled = Pose {}.curl()
  expect curled.rump() == Cell { q: -1, r: 1 }
  expect cells_beyond(curled, :belly) == [(0, 1), (0, 1), (0, 1)]
  expect cells_beyond(curled, :back) == [(1, -1), (1, -1), (0, -1), (-1, 0), (-1, 0)]
}

test "a row of three cells holds a straight piglet in four ways" {
  expect poses_within([Cell { q: -1 }, Cell {}, Cell { q: 1 }]).size == 4
  expect Set.of(poses_at(Cell {})).size == 24
}
