// Finds room for each daydream, as near to its piglet's head as the marks, badges, names and
// faces allow.
import ../rules/feeling { Feeling, feelings }
import ../rules/heap { Heap }
import ../rules/hex { Cell }
import ../rules/piglet { Piglet }
import ../rules/puzzle { Puzzle }
import ../rules/wish { Wish }
import ./badge
import ./geometry { Point, center, mark_place, unit_at }
import ./layout
import ./perch

// The wisps are a trail of small bubbles, which leads back to the dreamer.
pub data Daydream { wish: Wish, place: Point, wisps: List<Point> }

// An upright box, which reaches this far to each side of its middle.
data Patch { middle: Point, reach: Point }

fn square(middle: Point, reach: F64) -> Patch {
  Patch { middle, reach: Point { x: reach, y: reach } }
}

fn Patch.is_clear_of(self, others: [Patch]) -> Bool {
  others.all(other => {
    (@middle.x - other.middle.x).abs() >= @reach.x + other.reach.x
      or (@middle.y - other.middle.y).abs() >= @reach.y + other.reach.y
  })
}

const dream_reach = 25.0
const face_reach = 25.0

// The `starred` and the pinned wear badges.
pub fn daydreams(puzzle: Puzzle, heap: Heap, starred: [Piglet] = []) -> List<Daydream> {
  marks = puzzle.wishes.flat_map(wish => feelings(wish, heap).map(it => patch_of(wish, it)))
    + badges(heap, starred)
  var taken = marks + names_and_faces(heap), dreams = List<Daydream>()
  for wish in puzzle.broken_wishes(heap) {
    if not (wish.want is :about(bond, _) and bond.is_fond) { continue }
    head = center(heap.lying(wish.owner)?.head() else panic("a dreamer isn't lying down"))
    place = room_near(head, heap.pen, taken)
    wisps = trail(head, place).filter(wisp => square(wisp, 4.0).is_clear_of(marks))
    dreams.push(Daydream { wish, place, wisps })
    taken.push(square(place, dream_reach))
  }

  dreams
}

// Looks in ever wider rings, from the top right of each, and stays in the pen's part of the scene.
fn room_near(head: Point, pen: [Cell], taken: [Patch]) -> Point {
  (low, high) = layout.corners_round(pen)
  for distance in 60..=400 by 10 {
    for degrees in -60..300 by 5 {
      it = head + unit_at(F64(degrees)) * F64(distance)
      to_the_side = min(min(it.x - low.x, high.x - it.x), min(it.y - low.y, high.y - it.y))
      if to_the_side >= dream_reach and square(it, dream_reach).is_clear_of(taken) { return it }
    }
  }

  // This hides the face, but it's still off every edge.
  head
}

fn patch_of(wish: Wish, feeling: Feeling) -> Patch {
  middle = mark_place(wish.want, feeling.edge)
  if feeling.sensation != :chafed {
    return square(middle, if feeling.sensation == :snug { 11.0 } else { 16.0 })
  }

  is_upright = feeling.edge.direction % 3 == 0
  Patch {
    middle,
    reach: if is_upright { Point { x: 11.0, y: 29.0 } } else { Point { x: 27.0, y: 20.0 } },
  }
}

fn badges(heap: Heap, starred: [Piglet]) -> List<Patch> {
  wearers = heap.litter().filter(piglet => heap.pins.has(piglet) or starred.has(piglet))
  wearers.filter_map(piglet => square(center(try heap.lying(piglet)?.rump()), badge.reach + 2.0))
}

fn names_and_faces(heap: Heap) -> List<Patch> {
  var patches = List<Patch>()
  for piglet, middle in perch.perches(heap) {
    pose = heap.spot(piglet).pose() else panic("a piglet in the yard has a perch")
    half_width = min(4.0 + 8.0 * F64(piglet.label.size), geometry.cell_width / 2.0)
    patches.push(Patch { middle, reach: Point { x: half_width, y: perch.line_height / 2.0 } })
    neck = (center(pose.head()) - center(pose.waist)) * perch.scale_of(heap, piglet)
    patches.push(square(middle + neck, face_reach))
  }

  patches
}

// Points from the rim of a daydream toward the head.
fn trail(head: Point, place: Point) -> List<Point> {
  length = place.distance_to(head)
  var points = List<Point>(), gone = 29.0
  while gone < length - 20.0 {
    points.push(place + (head - place) * (gone / length))
    gone += 13.0
  }

  points
}
