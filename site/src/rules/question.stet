// A request for a hint or a check, which can be answered somewhere else and at leisure. An answer
// names its question, so it can't be taken for the answer to another.
import ./check { Advice, check, check_pins, is_true_of }
import ./heap { Heap }
import ./hint { Hint, hint }
import ./puzzle { Puzzle }

pub type Request = hint | check

pub type Question {
  pub readonly request: Request,
  pub readonly puzzle: Puzzle,
  pub readonly heap: Heap,
  pub readonly plan: Heap,
}
  claim @heap.has_pen_and_litter_of(@puzzle.answer) and @puzzle.is_solved_by(@plan)

pub type Answer {
  pub readonly question: Question,
  pub readonly given: Hint? = none,
  pub readonly advice: Advice? = none,
  start: Heap,
}
  claim if @advice is some(advice) { is_true_of(advice, @question.puzzle, @question.heap) }
  // A check gets advice, and moves nobody.
  claim if @question.request == :check { @advice is not none and @given is none }
  // A hint gets advice only if it's to unpin someone, and then it moves nobody either.
  claim if @question.request == :hint and @advice is some(advice) {
    advice.remedy == :unpin and @given is none
  }
  // Otherwise it starts from the last plan, or if that moves a pinned piglet, from one that
  // doesn't.
  claim if @question.plan.keeps_pinned(@question.heap) { identical(@start, @question.plan) }
  claim if @advice is none {
    @question.puzzle.is_solved_by(@start) and @start.keeps_pinned(@question.heap)
  }
  claim if @advice is none {
    identical(@given, hint(@question.puzzle, @question.heap, @start))
  }
  claim if @advice is none {
    (@given is none) == @question.puzzle.is_solved_by(@question.heap)
  }

pub fn Question.new(request: Request, puzzle: Puzzle, heap: Heap, plan: Heap) -> Question {
  proved require heap.has_pen_and_litter_of(puzzle.answer) and puzzle.is_solved_by(plan)

  Question { request, puzzle, heap, plan }
}

// There's nothing to look for while the heap follows Mum's plan.
pub fn Question.needs_search(self) -> Bool { not @plan.keeps(@heap) }

pub fn Question.answer(self) -> Answer {
  // So once a hint has come, the next ones do too.
  claim if @request == :hint and @plan.keeps_pinned(@heap) { result.advice is none }

  if @request == :check {
    return Answer { question: self, start: @plan, advice: check(@puzzle, @heap, @plan) }
  }

  about_pins = check_pins(@puzzle, @heap, @plan)
  start = about_pins.plan
  if about_pins.remedy == :unpin { return Answer { question: self, start, advice: about_pins } }
  Answer { question: self, start, given: hint(@puzzle, @heap, start) }
}
