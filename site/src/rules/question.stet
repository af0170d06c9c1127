// A request for a hint or a check, which can be answered somewhere else and at leisure. An answer
// names its question, so it can't be taken for the answer to another.
import ./check { Advice, check, check_pins, is_true_of }
import ./heap { Heap }
import ./hint { Hint, hint }
import ./puzzle { Puzzle }

pub type Request = hint | check

pub type Question {
  pub readonly request: Request,
  pub readonly puzzle: Puzzle,
  pub readonly heap: Heap,
  pub readonly plan: Heap,
}
  claim @heap.has_pen_and_litter_of(@puzzle.answer) and @puzzle.is_solved_by(@plan)

pub type Outcome =
  // A check always gets this, and a hint gets it if a pin has to come out. It moves nobody.
  | advice(Advice)
  // `last_plan` is the question's plan, or if that moves a pinned piglet, one that doesn't.
  | hint(given: Hint, last_plan: Heap)
  // There's no hint left to give.
  | already_solved

pub type Answer { pub readonly question: Question, pub readonly outcome: Outcome }
  claim is_right_for(@outcome, @question)

spec fn is_right_for(outcome: Outcome, asked: Question) -> Bool {
  match outcome {
    :advice(advice) => is_true_of(advice, asked.puzzle, asked.heap)
      and (asked.request == :check or advice.remedy == :unpin)
    :hint(given, last_plan) => asked.request == :hint
      and (not asked.plan.keeps_pinned(asked.heap) or identical(last_plan, asked.plan))
      and asked.puzzle.is_solved_by(last_plan)
      and last_plan.keeps_pinned(asked.heap)
      and identical(some(given), hint(asked.puzzle, asked.heap, last_plan))
    :already_solved => asked.request == :hint and asked.puzzle.is_solved_by(asked.heap)
  }
}

pub fn Answer.advice(self) -> Advice? {
  if @outcome is :advice(advice) { advice } else { none }
}

pub fn Question.new(request: Request, puzzle: Puzzle, heap: Heap, plan: Heap) -> Question {
  proved require heap.has_pen_and_litter_of(puzzle.answer) and puzzle.is_solved_by(plan)

  Question { request, puzzle, heap, plan }
}

// There's nothing to look for while the heap follows Mum's plan.
pub fn Question.needs_search(self) -> Bool { not @plan.keeps(@heap) }

pub fn Question.answer(self) -> Answer {
  // So once a hint has come, the next ones do too.
  claim if @request == :hint and @plan.keeps_pinned(@heap) { result.outcome is not :advice(_) }

  outcome: Outcome = match (check_pins(@puzzle, @heap, @plan), @request) {
    (:must_come_out(advice), _) => :advice(advice)
    (:can_stay(plan), :check) => :advice(check(@puzzle, @heap, plan))
    (:can_stay(plan), :hint) => if hint(@puzzle, @heap, plan) is some(given) {
      :hint(given, plan)
    } else {
      :already_solved
    }
  }

  Answer { question: self, outcome }
}
