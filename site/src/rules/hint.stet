// Mum's hints. She moves one piglet at a time toward her plan.
import ./heap { Heap, Spot }
import ./piglet { Piglet }
import ./planning { choose_plan, keeps_the_most, kept, one_more_is_kept }
import ./pose { Pose }
import ./puzzle { Puzzle }
import ./solve
import ./wish { no_latecomer_mends_a_broken_wish }

// `heap` is how things lie after the move, and `plan` is the correct heap that it leads toward.
pub data Hint { moved: Piglet, heap: Heap, plan: Heap }

// Pass the last hint's plan, or at first the puzzle's answer, so that hints don't go in circles.
// If that doesn't keep the pinned piglets, `check_pins` looks for one that does.
pub fn hint(puzzle: Puzzle, heap: Heap, last_plan: Heap) -> Hint? {
  proved require heap.has_pen_and_litter_of(puzzle.answer) and puzzle.is_solved_by(last_plan)
  proved require last_plan.keeps_pinned(heap)
  claim (result is none) == puzzle.is_solved_by(heap)
  claim if result is some(given) {
    given.heap.has_pen_and_litter_of(heap) and heap.spots.has(given.moved)
  }

  // Whoever is pinned stays where they are, both now and in her plan, and no pin is touched.
  claim if result is some(given) {
    given.heap.keeps_pinned(heap)
      and given.plan.keeps_pinned(heap)
      and identical(given.heap.pins, heap.pins)
  }

  // The piglet lies down somewhere new, which is its place in a correct heap.
  claim if result is some(given) {
    puzzle.is_solved_by(given.plan)
      and given.plan.lying(given.moved) is some(pose)
      and given.heap.lying(given.moved) == pose
      and heap.lying(given.moved) != pose
  }

  // Mum gives away no more than that. Anyone else stays put, or is sent out for being in its way.
  claim if result is some(given) and given.heap.lying(given.moved) is some(target) {
    every other: Piglet {
      other == given.moved or given.heap.spot(other).pose() == clear_of(target, heap.spot(other))
    }
  }

  // If the solver can finish the player's start, nobody who's lying down is disturbed.
  claim if result is some(given) and solve.finish(puzzle, heap) is not none {
    given.heap.keeps(heap)
  }

  claim if result is some(given) { keeps_the_most(given.plan, puzzle, heap) }

  // Each hint leaves more piglets in place than the last, so hints alone reach a correct heap.
  claim if result is some(given) { kept(given.plan, given.heap) > kept(last_plan, heap) }

  if puzzle.is_solved_by(heap) { return none }
  plan = choose_plan(puzzle, heap, last_plan)
  latecomers = heap.litter().filter(piglet => heap.lying(piglet) is none)
  prove if heap.is_full() and plan.keeps(heap) { puzzle.is_solved_by(heap) } by {
    a_full_heap_is_its_own_plan(puzzle, heap, plan)
  }

  moved = try (misplaced(heap, plan) + latecomers).first()
  prove heap.spots.has(moved)
  target = try plan.lying(moved)
  after = tuck_in(heap, moved, target)
  proof one_more_is_kept(moved, plan, heap, after, Piglet.all)
  Hint { moved, heap: after, plan }
}

spec fn clear_of(target: Pose, spot: Spot) -> Pose? {
  if spot.pose() is some(pose) and not pose.overlaps(target) { pose } else { none }
}

// Whoever is in the way is sent out of the pen.
fn tuck_in(heap: Heap, moved: Piglet, target: Pose) -> Heap {
  proved require target.is_within(heap.pen)
  claim result.has_pen_and_litter_of(heap) and result.lying(moved) == target
  claim identical(result.pins, heap.pins)
  claim every piglet: Piglet {
    if piglet != moved and heap.lying(piglet) is some(pose) and not pose.overlaps(target) {
      result.lying(piglet) == pose
    }
  }

  claim every other: Piglet {
    other == moved or result.spot(other).pose() == clear_of(target, heap.spot(other))
  }

  var after = heap
  for piglet, spot in heap.spots {
    invariant after.has_pen_and_litter_of(heap) and identical(after.pins, heap.pins)
    invariant every other: Piglet {
      if _rest.has(other) {
        after.spot(other).pose() == heap.spot(other).pose()
      } else {
        after.spot(other).pose() == clear_of(target, heap.spot(other))
      }
    }

    invariant every other: Piglet {
      if heap.lying(other) is some(pose) and not pose.overlaps(target) {
        after.lying(other) == pose
      }
    }

    if spot.pose() is some(pose) and pose.overlaps(target) { after.put(piglet, none) }
  }

  prove after.has_room(moved, target)
  after.put(moved, target)
  after
}

fn misplaced(heap: Heap, plan: Heap) -> List<Piglet> {
  claim every piglet: Piglet {
    result.has(piglet) == (heap.lying(piglet) is some(pose) and plan.lying(piglet) != pose)
  }

  claim result.is_empty() == plan.keeps(heap)

  heap.litter().filter(piglet => heap.lying(piglet) is some(pose) and plan.lying(piglet) != pose)
}

// So a heap that isn't solved always has someone who's misplaced, or has yet to lie down.
proof fn a_full_heap_is_its_own_plan(puzzle: Puzzle, heap: Heap, plan: Heap) {
  require heap.has_pen_and_litter_of(puzzle.answer) and heap.is_full()
  require puzzle.is_solved_by(plan) and plan.keeps(heap)
  claim puzzle.is_solved_by(heap)

  prove every wish in puzzle.wishes { wish.verdict(heap) == :granted } by {
    if wish.verdict(heap) == :broken { no_latecomer_mends_a_broken_wish(wish, heap, plan) }
  }
}
