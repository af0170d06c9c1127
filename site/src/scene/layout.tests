import ./geometry { cell_at, unit_at }

test "a point just inside any corner of a cell belongs to that cell" (q: i8, r: i8) {
  cell = Cell { q, r }
  for corner in 0..6 {
    expect cell_at(center(cell) + unit_at(30.0 + 60.0 * F64(corner)) * 56.0) == cell
  }
}

test "a pixel is found in the scene, whether the element is too wide or too tall" {
  layout = Layout { corner: Point { x: -50.0 }, size: Point { x: 200.0, y: 100.0 }, stalls: [] }
  expect layout.point_at(Point { x: 300.0 }, Point { x: 1000.0, y: 200.0 }) == layout.corner
  expect layout.point_at(Point { y: 225.0 }, Point { x: 100.0, y: 500.0 }) == layout.corner
}

test "seven piglets wait in a row of four and a row of three" {
  expect Layout([Cell {}], 7).stalls.map(stall => stall.x)
    == [-247.5, -82.5, 82.5, 247.5, -165.0, 0.0, 165.0]
}

test "beside the pen, five piglets wait in two columns, clear of the fence" {
  layout = Layout.with_yard_beside([Cell {}], 5)
  expect layout.stalls.map(stall => stall.x) == [172.5, 337.5, 172.5, 337.5, 255.0]
  expect layout.view_box() == "-90.0 -142.0 510.0 284.0"
}
