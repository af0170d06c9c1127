// How Mum chooses her plan, which is the correct heap that both Check and Hint go by. It keeps
// whoever is pinned, and as much as any can of what else the player has done.
import ./heap { Heap }
import ./piglet { Piglet }
import ./puzzle { Puzzle }
import ./solve

// How many of the heap's lying piglets lie just the same in the plan, apart from the pinned.
pub fn kept(plan: Heap, heap: Heap, among: [Piglet] = Piglet.all) -> Int {
  among.count(piglet => is_kept(piglet, plan, heap))
}

fn is_kept(piglet: Piglet, plan: Heap, heap: Heap) -> Bool {
  not heap.pins.has(piglet) and heap.lying(piglet) is some(pose) and plan.lying(piglet) == pose
}

// No correct heap that keeps the pinned piglets leaves more of the rest as they lie than this plan
// does, unless the solver misses it.
pub spec fn keeps_the_most(plan: Heap, puzzle: Puzzle, heap: Heap) -> Bool {
  every other: Heap {
    if other.keeps_pinned(heap) {
      kept(other, heap) <= kept(plan, heap) or is_ruled_out(puzzle, other)
    }
  }
}

// The solver says that some part of this heap can't be finished.
pub spec fn is_ruled_out(puzzle: Puzzle, heap: Heap) -> Bool {
  any part: Heap {
    heap.keeps(part)
      and part.has_pen_and_litter_of(puzzle.answer)
      and solve.finish(puzzle, part) is none
  }
}

// She tries for the most piglets first, since the more of them stay, the shorter the search is.
// The last plan wins a tie.
pub fn choose_plan(puzzle: Puzzle, heap: Heap, last_plan: Heap) -> Heap {
  proved require heap.has_pen_and_litter_of(puzzle.answer) and puzzle.is_solved_by(last_plan)
  proved require last_plan.keeps_pinned(heap)
  claim puzzle.is_solved_by(result) and kept(result, heap) >= kept(last_plan, heap)
  claim if solve.finish(puzzle, heap) is not none { result.keeps(heap) }
  claim result.keeps_pinned(heap) and keeps_the_most(result, puzzle, heap)
  claim if last_plan.keeps(heap) { identical(result, last_plan) }

  prove every other: Heap {
    kept(other, heap) <= kept(heap, heap)
      and (kept(other, heap) == kept(heap, heap) and other.keeps_pinned(heap)) == other.keeps(heap)
  } by {
    all_are_kept(other, heap, Piglet.all)
  }

  if last_plan.keeps(heap) { return last_plan }
  if solve.finish(puzzle, heap) is some(plan) { return plan }
  pinned = heap.only_pinned()
  prove every other: Heap { other.keeps(pinned) == other.keeps_pinned(heap) }
  var wanted = kept(heap, heap) - 1
  while wanted > kept(last_plan, heap) {
    invariant every other: Heap {
      if other.keeps(pinned) { kept(other, heap) <= wanted or is_ruled_out(puzzle, other) }
    }

    if keep_some(puzzle, heap, pinned, wanted, Piglet.all) is some(plan) { return plan }
    wanted -= 1
  }

  last_plan
}

// Looks for a correct heap that keeps `part` of this one, and `wanted` of the `candidates` as well.
fn keep_some(puzzle: Puzzle, heap: Heap, part: Heap, wanted: Int, candidates: [Piglet]) -> Heap? {
  proved require heap.has_pen_and_litter_of(puzzle.answer)
  proved require part.has_pen_and_litter_of(puzzle.answer) and is_part_of(part, heap)
  claim if result is some(plan) {
    puzzle.is_solved_by(plan) and plan.keeps(part) and kept(plan, heap, among: candidates) >= wanted
  }

  claim if result is none {
    every other: Heap {
      if other.keeps(part) and kept(other, heap, among: candidates) >= wanted {
        is_ruled_out(puzzle, other)
      }
    }
  }

  if wanted <= 0 { return solve.finish(puzzle, part) }
  piglet = try candidates.first()
  if heap.lying(piglet) is not none and not heap.pins.has(piglet) {
    larger = with_piglet(part, heap, piglet)
    if keep_some(puzzle, heap, larger, wanted - 1, candidates[1..]) is some(plan) { return plan }
  }

  keep_some(puzzle, heap, part, wanted, candidates[1..])
}

// Each piglet either lies as it does in the heap, or is outside.
spec fn is_part_of(part: Heap, heap: Heap) -> Bool {
  every piglet: Piglet {
    part.spot(piglet) == :outside
      or (part.lying(piglet) is some(pose) and heap.lying(piglet) == pose)
  }
}

fn with_piglet(part: Heap, heap: Heap, added: Piglet) -> Heap {
  proved require part.has_pen_and_litter_of(heap) and is_part_of(part, heap)
  proved require heap.lying(added) is not none
  claim result.has_pen_and_litter_of(heap) and is_part_of(result, heap)
  claim every piglet: Piglet {
    result.lying(piglet) == (if piglet == added { heap.lying(piglet) } else { part.lying(piglet) })
  }

  var larger = part
  larger.put(added, heap.lying(added))
  larger
}

pub proof fn one_more_is_kept(
  moved: Piglet,
  plan: Heap,
  before: Heap,
  after: Heap,
  among: [Piglet],
) {
  require every piglet: Piglet {
    if is_kept(piglet, plan, before) { is_kept(piglet, plan, after) }
  }

  require is_kept(moved, plan, after) and not is_kept(moved, plan, before)
  claim kept(plan, after, among) >= kept(plan, before, among) + Int(among.has(moved))

  if not among.is_empty() { one_more_is_kept(moved, plan, before, after, among[1..]) }
}

proof fn all_are_kept(plan: Heap, heap: Heap, among: [Piglet]) {
  claim kept(plan, heap, among) <= kept(heap, heap, among)
  claim (kept(plan, heap, among) == kept(heap, heap, among))
    == every piglet in among { is_kept(piglet, plan, heap) == is_kept(piglet, heap, heap) }

  if not among.is_empty() { all_are_kept(plan, heap, among[1..]) }
}
