// Mum's help. She moves one piglet at a time toward a correct heap that she has in mind, and looks
// for one that keeps what the player has already done.
import ./heap { Heap }
import ./piglet { Piglet }
import ./puzzle { Puzzle }
import ./solve

// `heap` is how things lie after the move, and `plan` is the correct heap that it leads toward.
pub data Hint { moved: Piglet, heap: Heap, plan: Heap }

// Pass the last hint's plan, or at first the puzzle's answer, so that hints don't go in circles.
pub fn hint(puzzle: Puzzle, heap: Heap, last_plan: Heap) -> Hint? {
  claim if result is some(given) {
    given.heap.has_pen_and_litter_of(heap) and heap.spots.has(given.moved)
  }

  if puzzle.is_solved_by(heap) { return none }
  plan = choose_plan(puzzle, heap, last_plan)
  latecomers = heap.litter().filter(piglet => heap.lying(piglet) is none)
  moved = try (misplaced(heap, plan) + latecomers).first()
  target = try plan.lying(moved)

  var after = heap
  for piglet, spot in heap.spots {
    if spot.pose() is some(pose) and pose.overlaps(target) { after.put(piglet, none) }
  }

  after.put(moved, target)
  Hint { moved, heap: after, plan }
}

fn choose_plan(puzzle: Puzzle, heap: Heap, last_plan: Heap) -> Heap {
  if misplaced(heap, last_plan).is_empty() { return last_plan }
  if solve.finish(puzzle, heap) is some(plan) { return plan }
  for piglet in heap.litter().filter(piglet => heap.lying(piglet) is not none) {
    if solve.finish(puzzle, without(heap, piglet)) is some(plan) { return plan }
  }

  last_plan
}

// Just the piglets that are lying down, apart from one.
fn without(heap: Heap, absent: Piglet) -> Heap {
  var rest = heap.emptied()
  for piglet in heap.litter() {
    if piglet != absent { rest.put(piglet, heap.lying(piglet)) }
  }

  rest
}

fn misplaced(heap: Heap, plan: Heap) -> List<Piglet> {
  heap.litter().filter(piglet => heap.lying(piglet) is some(pose) and plan.lying(piglet) != pose)
}
