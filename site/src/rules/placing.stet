// Works out which pose someone means, from a rough gesture.
import ./heap { Heap }
import ./hex { Cell }
import ./piglet { Piglet }
import ./pose { Pose, poses_at, poses_within }

// Where a piglet lands when it's let go over these cells, which are listed nearest first. It slides
// to one where it fits if it can, and none means that it's outside the pen.
pub fn landing(heap: Heap, piglet: Piglet, held: Pose, nearby: [Cell]) -> Pose? {
  choices = nearby.filter(cell => heap.pen.has(cell)).map(cell => held.at(cell))
  choices.min_by(pose => not heap.has_room(piglet, pose))
}

// A way to lie on this cell that changes the piglet's pose as little as it can. If there's no room,
// the piglet will clamber there.
pub fn nestled(heap: Heap, piglet: Piglet, cell: Cell) -> Pose {
  // A cell that a piglet lies on is never straw, so no tap sends another there.
  proved require not heap.is_covered(cell)

  wanted = (heap.spot(piglet).pose() else Pose {}).at(cell)
  choices = poses_within(heap.pen).filter(pose => pose.covers(cell) and heap.has_room(piglet, pose))
  choices.min_by(pose => differences(pose, wanted)) else wanted
}

// Somewhere for a piglet that's sent in without being told where.
pub fn anywhere(heap: Heap, piglet: Piglet) -> Pose? {
  poses_within(heap.pen).min_by(pose => not heap.has_room(piglet, pose))
}

fn differences(one: Pose, other: Pose) -> Int {
  Int(one.waist != other.waist)
    + Int(one.is_curled != other.is_curled)
    + 2 * Int(one.facing != other.facing)
    + Int(one.is_rolled != other.is_rolled)
}

// Adds the cell that a finger has reached to its trail, which keeps the last three.
pub fn extend_trail(edit trail: List<Cell>, cell: Cell) {
  if trail.find(cell) is some(revisited) {
    trail.truncate(revisited + 1)
    return
  }

  // No piglet bends sharply enough to touch itself, so such a corner is cut.
  trail.truncate(
    if trail.find_where(earlier => earlier.is_beside(cell)) is some(at) { at + 1 } else { 0 }
  )
  trail.push(cell)
  if trail.size > 3 { _ = trail.remove(0) }
}

// The pose that follows a trail from tail to snout. A straight one keeps the side that it lay on.
pub fn along(trail: [Cell], before: Pose) -> Pose? {
  [rump, waist, head] = trail else return none
  choices = poses_at(waist).filter(pose => pose.head() == head and pose.rump() == rump)
  choices.min_by(pose => pose.is_rolled != before.is_rolled)
}

pub type Arrow = left | right | up | down

// No cell is straight above another, so up and down zigzag.
pub fn cell_toward(cell: Cell, arrow: Arrow) -> Cell {
  leans_east = cell.r % 2 == 0
  cell.step(match arrow {
    :right => 0
    :left => 3
    :down => if leans_east { 1 } else { 2 }
    :up => if leans_east { 5 } else { 4 }
  })
}
