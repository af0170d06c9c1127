// Mum's opinion of the piglets that are lying down. It comes from the plan that a hint would
// follow.
import ./heap { Heap }
import ./piglet { Piglet }
import ./planning { choose_plan, is_ruled_out, keeps_the_most, kept }
import ./puzzle { Puzzle }

pub type Remedy = carry_on | move | unpin

// `plan` is a correct heap that bears her out.
pub data Advice { remedy: Remedy, starred: List<Piglet>, plan: Heap }

// What her answers mean. That no heap does better holds unless the solver misses it.
pub spec fn is_true_of(advice: Advice, puzzle: Puzzle, heap: Heap) -> Bool {
  puzzle.is_solved_by(advice.plan) and match advice.remedy {
    :carry_on => advice.plan.keeps(heap) and advice.starred.is_empty()
    :move => advice.plan.keeps_pinned(heap) and stars_the_fewest(advice, puzzle, heap)
    :unpin => stars_the_fewest(advice, puzzle, heap.only_pinned().without_pins())
  }
}

// She stars someone, and just those of `start` that her plan moves. No heap that keeps its pinned
// piglets moves fewer.
spec fn stars_the_fewest(advice: Advice, puzzle: Puzzle, start: Heap) -> Bool {
  opaque

  not advice.starred.is_empty()
    and every piglet: Piglet {
      advice.starred.has(piglet) == is_moved(piglet, start, advice.plan)
    }
    and every other: Heap {
      if other.keeps_pinned(start)
          and Piglet.all.count(it => is_moved(it, start, other)) < advice.starred.size {
        is_ruled_out(puzzle, other)
      }
    }
}

spec fn is_moved(piglet: Piglet, start: Heap, later: Heap) -> Bool {
  start.lying(piglet) is not none and later.lying(piglet) != start.lying(piglet)
}

// If the pins can stay, `plan` is a correct heap that keeps them.
pub type PinCheck = can_stay(plan: Heap) | must_come_out(Advice)

// This comes before a check or a hint, since each needs a plan that keeps the pinned piglets.
pub fn check_pins(puzzle: Puzzle, heap: Heap, last_plan: Heap) -> PinCheck {
  proved require heap.has_pen_and_litter_of(puzzle.answer) and puzzle.is_solved_by(last_plan)
  claim match result {
    :can_stay(plan) => puzzle.is_solved_by(plan) and plan.keeps_pinned(heap)
    :must_come_out(advice) => advice.remedy == :unpin and is_true_of(advice, puzzle, heap)
  }

  claim if last_plan.keeps_pinned(heap) { result is :can_stay(plan) and identical(plan, last_plan) }

  pinned = heap.only_pinned().without_pins()
  prove every other: Heap { other.keeps(pinned) == other.keeps_pinned(heap) }
  best = choose_plan(puzzle, pinned, last_plan)
  if best.keeps(pinned) {
    :can_stay(best)
  } else {
    :must_come_out(advise(:unpin, puzzle, pinned, best))
  }
}

pub fn check(puzzle: Puzzle, heap: Heap, last_plan: Heap) -> Advice {
  proved require heap.has_pen_and_litter_of(puzzle.answer) and puzzle.is_solved_by(last_plan)
  proved require last_plan.keeps_pinned(heap)
  claim is_true_of(result, puzzle, heap)

  advise(:move, puzzle, heap, choose_plan(puzzle, heap, last_plan))
}

fn advise(remedy: Remedy, puzzle: Puzzle, start: Heap, plan: Heap) -> Advice {
  proved require plan.keeps_pinned(start) and keeps_the_most(plan, puzzle, start)
  claim identical(result.plan, plan)
  claim if plan.keeps(start) {
    result.remedy == :carry_on and result.starred.is_empty()
  } else {
    result.remedy == remedy and stars_the_fewest(result, puzzle, start)
  }

  starred = Piglet.all.filter(it => start.lying(it) is some(pose) and plan.lying(it) != pose)
  prove starred.size == Piglet.all.count(it => is_moved(it, start, plan))
  prove every other: Heap {
    if other.keeps_pinned(start) {
      kept(other, start) + Piglet.all.count(it => is_moved(it, start, other)) == kept(start, start)
    }
  } by {
    each_is_kept_or_moved(start, other, Piglet.all)
  }

  Advice { remedy: if starred.is_empty() { :carry_on } else { remedy }, starred, plan }
}

proof fn each_is_kept_or_moved(start: Heap, later: Heap, among: [Piglet]) {
  require later.keeps_pinned(start)
  claim kept(later, start, among) + among.count(it => is_moved(it, start, later))
    == kept(start, start, among)

  if not among.is_empty() { each_is_kept_or_moved(start, later, among[1..]) }
}
