// Looks for a way to finish a heap, without moving anyone who's already lying down.
import ./heap { Heap }
import ./piglet { Piglet }
import ./pose { Pose, poses_within }
import ./puzzle { Puzzle }
import ./wish { Wish }

// The poses that are still open to a piglet.
data Options { piglet: Piglet, poses: List<Pose> }

// Gives none if there's no way, or if it hasn't found one after trying `max_tries` poses.
pub fn finish(puzzle: Puzzle, heap: Heap, max_tries: Int) -> Heap? {
  var start = heap, options = List<Options>(), tries_left = max_tries
  poses = poses_within(heap.pen)
  for piglet in heap.litter().filter(piglet => heap.lying(piglet) is none) {
    start.put(piglet, none)
    options.push(Options { piglet, poses })
  }

  for piglet, spot in heap.spots {
    if spot is :lying(pose) { options = narrow(options, puzzle.wishes, piglet, pose) }
  }

  search(puzzle, start, options, edit tries_left)
}

fn search(puzzle: Puzzle, heap: Heap, options: [Options], edit tries_left: Int) -> Heap? {
  // No latecomer mends a broken wish, so there's nothing to find past one.
  if puzzle.wishes.any(wish => wish.verdict(heap) == :broken) { return none }
  if puzzle.is_solved_by(heap) { return heap }

  fussiest = try options.min_by(option => option.poses.size)
  var next = copy heap
  for pose in fussiest.poses {
    if tries_left <= 0 { return none }
    tries_left -= 1
    next.put(fussiest.piglet, pose)
    rest = narrow(options, puzzle.wishes, fussiest.piglet, pose)
    if search(puzzle, next, rest, edit tries_left) is some(found) { return found }
  }

  none
}

// What's left for the others, once `placed` lies in `pose`.
fn narrow(options: [Options], wishes: [Wish], placed: Piglet, pose: Pose) -> List<Options> {
  var rest = List<Options>()
  for option in options {
    piglet = option.piglet
    if piglet == placed { continue }
    var poses = option.poses.filter(other => not other.overlaps(pose))
    for wish in wishes {
      :about(bond, whom) = wish.want else continue
      if wish.owner == piglet and whom == placed { poses.retain(mine => bond.holds(mine, pose)) }
      if wish.owner == placed and whom == piglet { poses.retain(other => bond.holds(pose, other)) }
    }

    rest.push(Options { piglet, poses })
  }

  rest
}
