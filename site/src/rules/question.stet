// A request for a hint or a check, which can be answered somewhere else and at leisure. An answer
// names its question, so it can't be taken for the answer to another.
import ./check { Advice, check, check_pins, is_true_of }
import ./heap { Heap }
import ./hint { Hint, hint }
import ./puzzle { Puzzle }

pub type Request = hint | check

pub type Question {
  pub readonly request: Request,
  pub readonly puzzle: Puzzle,
  pub readonly heap: Heap,
  pub readonly plan: Heap,
}
  claim @heap.has_pen_and_litter_of(@puzzle.answer) and @puzzle.is_solved_by(@plan)

pub type Answer {
  pub readonly question: Question,
  pub readonly given: Hint? = none,
  pub readonly advice: Advice? = none,
}
  claim if @advice is some(advice) { is_true_of(advice, @question.puzzle, @question.heap) }
  // A check gets advice, and moves nobody.
  claim if @question.request == :check { @advice is not none and @given is none }
  // So does a hint that the pins rule out.
  claim if @question.request == :hint {
    about_pins = check_pins(@question.puzzle, @question.heap, @question.plan)
    if about_pins.remedy == :unpin {
      identical(@advice, about_pins) and @given is none
    } else {
      @advice is none
        and identical(@given, hint(@question.puzzle, @question.heap, about_pins.plan))
        and (@given is none) == @question.puzzle.is_solved_by(@question.heap)
    }
  }

pub fn Question.new(request: Request, puzzle: Puzzle, heap: Heap, plan: Heap) -> Question {
  proved require heap.has_pen_and_litter_of(puzzle.answer) and puzzle.is_solved_by(plan)

  Question { request, puzzle, heap, plan }
}

// There's nothing to look for while the heap follows Mum's plan.
pub fn Question.needs_search(self) -> Bool { not @plan.keeps(@heap) }

pub fn Question.answer(self) -> Answer {
  if @request == :check {
    return Answer { question: self, advice: check(@puzzle, @heap, @plan) }
  }

  about_pins = check_pins(@puzzle, @heap, @plan)
  if about_pins.remedy == :unpin { return Answer { question: self, advice: about_pins } }
  Answer { question: self, given: hint(@puzzle, @heap, about_pins.plan) }
}
