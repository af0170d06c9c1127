// The plain model that the solver and Mum's answers are compared with.
import ./heap { Heap }
import ./pose { Pose }
import ./puzzle { Puzzle }

// This tries every pose. It's proved that no latecomer mends a broken wish.
pub fn can_be_finished(puzzle: Puzzle, heap: Heap, poses: [Pose]) -> Bool {
  if not puzzle.broken_wishes(heap).is_empty() { return false }
  piglet = heap.litter().first_where(it => heap.lying(it) is none) else return true
  var next = copy heap
  for pose in poses.filter(pose => heap.has_room(piglet, pose)) {
    next.put(piglet, pose)
    if can_be_finished(puzzle, next, poses) { return true }
  }

  false
}
