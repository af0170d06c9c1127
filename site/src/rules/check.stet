// Mum's opinion of the piglets that are lying down. It comes from the plan that a hint would
// follow.
import ./heap { Heap }
import ./hint { choose_plan, is_ruled_out }
import ./piglet { Piglet }
import ./puzzle { Puzzle }

pub type Remedy = carry_on | move | unpin

// `plan` is a correct heap that bears her out.
pub data Advice { remedy: Remedy, named: List<Piglet>, plan: Heap }

// What her answers mean. That no heap does better holds unless the solver misses it.
pub spec fn is_true_of(advice: Advice, puzzle: Puzzle, heap: Heap) -> Bool {
  puzzle.is_solved_by(advice.plan) and match advice.remedy {
    :carry_on => advice.plan.keeps(heap) and advice.named.is_empty()
    :move => advice.plan.keeps_pinned(heap) and names_the_fewest(advice, puzzle, heap)
    :unpin => names_the_fewest(advice, puzzle, heap.only_pinned().without_pins())
  }
}

// She names someone, and just those of `start` that her plan moves. No heap that keeps its pinned
// piglets moves fewer.
spec fn names_the_fewest(advice: Advice, puzzle: Puzzle, start: Heap) -> Bool {
  not advice.named.is_empty()
    and every piglet: Piglet {
      advice.named.has(piglet) == is_moved(piglet, start, advice.plan)
    }
    and every other: Heap {
      if other.keeps_pinned(start)
          and Piglet.all.count(it => is_moved(it, start, other)) < advice.named.size {
        is_ruled_out(puzzle, other)
      }
    }
}

spec fn is_moved(piglet: Piglet, start: Heap, later: Heap) -> Bool {
  start.lying(piglet) is not none and later.lying(piglet) != start.lying(piglet)
}

// Finds a correct heap that keeps as many of the pinned piglets as any can, and names the rest.
pub fn check_pins(puzzle: Puzzle, heap: Heap, last_plan: Heap) -> Advice {
  proved require heap.has_pen_and_litter_of(puzzle.answer) and puzzle.is_solved_by(last_plan)

  pinned = heap.only_pinned().without_pins()
  advise(:unpin, pinned, choose_plan(puzzle, pinned, last_plan))
}

pub fn check(puzzle: Puzzle, heap: Heap, last_plan: Heap) -> Advice {
  proved require heap.has_pen_and_litter_of(puzzle.answer) and puzzle.is_solved_by(last_plan)
  claim is_true_of(result, puzzle, heap)

  about_pins = check_pins(puzzle, heap, last_plan)
  if about_pins.remedy == :unpin { return about_pins }
  advise(:move, heap, choose_plan(puzzle, heap, about_pins.plan))
}

fn advise(remedy: Remedy, start: Heap, plan: Heap) -> Advice {
  named = Piglet.all.filter(it => start.lying(it) is some(pose) and plan.lying(it) != pose)
  Advice { remedy: if named.is_empty() { :carry_on } else { remedy }, named, plan }
}
