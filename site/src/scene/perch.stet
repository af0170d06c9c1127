// Where piglets are drawn in the pen. One that clambers is moved up or down a little, if its name
// would be on another's name, face or pin.
import ../rules/heap { Heap }
import ../rules/hex { Cell }
import ../rules/piglet { Piglet }
import ./geometry { Point, center, row_height }

// Names are set on lines, of which a row of cells has three. None is wider than a cell.
pub const line_height = row_height / 3.0

// The middle of each piglet that's in the pen.
pub fn perches(heap: Heap) -> Map<Piglet, Point> {
  var places = Map<Piglet, Point>(), taken = List<Point>()
  for piglet in heap.litter() {
    pose = heap.lying(piglet) else continue
    places[piglet] = center(pose.waist)
    taken.extend([center(pose.waist), center(pose.head())])
    if heap.pins.has(piglet) { taken.push(center(pose.rump())) }
  }

  for piglet, spot in heap.spots {
    :clambering(pose) = spot else continue
    free = lines_near(pose.waist).first_where(line => not taken.any(other => collide(line, other)))
    place = free else panic("seven piglets have taken fifteen lines")
    places[piglet] = place
    taken.push(place)
  }

  places
}

fn collide(one: Point, other: Point) -> Bool {
  (one.x - other.x).abs() < 0.75 * geometry.cell_width
    and (one.y - other.y).abs() < line_height / 2.0
}

// The nearest come first, and the rest lead toward the middle of the pen.
fn lines_near(cell: Cell) -> List<Point> {
  inward = if cell.r > 0 { -1 } else { 1 }
  nearest: List<Int> = [0, -1, 1, -2, 2]
  (nearest + List.filled_by(10, i => inward * (i + 3))).map(
    lines => center(cell) + Point { y: line_height * F64(lines) }
  )
}

// A piglet is drawn smaller while it's on top of another, so that both can be seen.
pub fn scale_of(heap: Heap, piglet: Piglet) -> F64 {
  :clambering(pose) = heap.spot(piglet) else return 1.0
  is_on_another = heap.spots.any(
    (other, spot) => other != piglet and spot.pose() is some(it) and it.overlaps(pose)
  )
  if is_on_another { 0.62 } else { 1.0 }
}
