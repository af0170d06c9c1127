// Where the grid's cells and edges are in the drawing.
import ../rules/hex { Cell, Direction, Edge }
import ../rules/wish { Want }

// Neighboring cells' centers are this far apart.
pub const cell_width = 100.0
pub const row_height = 86.6025
const corner_distance = 57.735

pub data Point { x: F64 = 0.0, y: F64 = 0.0 }
pub Point is vector

pub fn Point.distance_to(self, other: Point) -> F64 { (@x - other.x).hypot(@y - other.y) }

// The point as it's written in a path or a transform.
pub fn Point.svg(self) -> Text { "{@x.to_fixed(1)} {@y.to_fixed(1)}" }

// The point that's one unit from the origin, at this angle clockwise from east.
pub fn unit_at(degrees: F64) -> Point {
  Point { x: degrees.to_radians().cos(), y: degrees.to_radians().sin() }
}

pub fn angle(direction: Direction) -> F64 { 60.0 * F64(direction) }

pub fn center(cell: Cell) -> Point {
  Point { x: cell_width * (F64(cell.q) + F64(cell.r) / 2.0), y: row_height * F64(cell.r) }
}

pub fn cell_at(point: Point) -> Cell {
  r = point.y / row_height
  guess = Cell { q: nearest_whole(point.x / cell_width - r / 2.0), r: nearest_whole(r) }

  // Rounding each coordinate by itself can be one cell off, near a corner.
  (guess.neighbors() + [guess]).min_by(cell => center(cell).distance_to(point)) else guess
}

// The cells under a straight line, at short steps along it, so each may come several times.
pub fn cells_along(from: Point, to: Point) -> List<Cell> {
  steps = (5.0 * from.distance_to(to) / cell_width).ceil().to_int_clamped(1, 1000)
  List.filled_by(steps, step => cell_at(from + (to - from) * (F64(step + 1) / F64(steps))))
}

fn nearest_whole(number: F64) -> i32 { i32.wrap(number.round().to_int_clamped()) }

pub fn midpoint(edge: Edge) -> Point { (center(edge.cell) + center(edge.beyond())) / 2.0 }

// Warmth is marked just inside its edge, which shows whose back it's on.
pub fn mark_place(want: Want, edge: Edge) -> Point {
  inset = if want is :warmth(_) { 0.2 } else { 0.0 }
  midpoint(edge) * (1.0 - inset) + center(edge.cell) * inset
}

// An edge's two ends, in clockwise order.
pub fn ends(edge: Edge) -> (Point, Point) {
  (middle, degrees) = (center(edge.cell), angle(edge.direction))
  (
    middle + unit_at(degrees - 30.0) * corner_distance,
    middle + unit_at(degrees + 30.0) * corner_distance,
  )
}

pub fn edges_path(edges: [Edge]) -> Text {
  edges.map(edge => "M{ends(edge).0.svg()} L{ends(edge).1.svg()}").join(" ")
}

// The edges as they run just inside their own cells, which shows whose they are.
pub fn inner_edges_path(edges: [Edge]) -> Text {
  pieces = edges.map(edge => {
    ((from, to), pull) = (ends(edge), center(edge.cell) * 0.1)
    "M{(from * 0.9 + pull).svg()} L{(to * 0.9 + pull).svg()}"
  })

  pieces.join(" ")
}

pub fn cells_path(cells: [Cell]) -> Text {
  var path = ""
  for cell in cells {
    corners = hex.directions.map(direction => ends(Edge { cell, direction }).0.svg())
    path.add("M{corners.join(" L")}Z")
  }

  path
}
