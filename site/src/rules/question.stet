// A request for a hint, which can be answered somewhere else and at leisure. An answer names its
// question, so it can't be taken for the answer to another.
import ./heap { Heap }
import ./hint { Hint, hint }
import ./puzzle { Puzzle }

pub type Question { pub readonly puzzle: Puzzle, pub readonly heap: Heap, pub readonly plan: Heap }
  claim @heap.has_pen_and_litter_of(@puzzle.answer) and @puzzle.is_solved_by(@plan)

pub type Answer { pub readonly question: Question, pub readonly given: Hint? }
  claim identical(@given, hint(@question.puzzle, @question.heap, @question.plan))
  claim (@given is none) == @question.puzzle.is_solved_by(@question.heap)

pub fn Question.new(puzzle: Puzzle, heap: Heap, plan: Heap) -> Question {
  proved require heap.has_pen_and_litter_of(puzzle.answer) and puzzle.is_solved_by(plan)

  Question { puzzle, heap, plan }
}

// There's nothing to look for while the heap follows Mum's plan.
pub fn Question.needs_search(self) -> Bool { not @plan.keeps(@heap) }

pub fn Question.answer(self) -> Answer {
  Answer { question: self, given: hint(@puzzle, @heap, @plan) }
}
