// One level as it's being played. Nothing else can change these fields, so its claims hold after
// every move, hint, undo, reload and change of level.
import extra/undo
import ./check { Advice }
import ./generate { generate }
import ./heap { Heap }
import ./level { Level }
import ./piglet { Piglet }
import ./pose { Pose }
import ./progress { Progress }
import ./puzzle { Puzzle }
import ./question { Answer, Question, Request }
import ./solve

// All but the last are about the selected piglet. One that's carried leaves the heap on its way, so
// a clambering piglet may take its place meanwhile.
pub type Move = put(Pose?) | carry(Pose?) | swap(Piglet) | toggle_pin | all_out

// The player's input, as far as it matters before any move comes of it. With `Play.interrupt`, this
// is the whole rule for Swap's prompt and for "Dot is pinned.":
//
// - The prompt ends at any of these, and at any choice, move or change of the heap.
// - "Dot is pinned." comes when an input or a move would shift Dot. It lasts until the next choice,
//   prompt, question, answer or change of the heap.
//
// A trace counts as a `drag`. A command is one of the game's keys or a button under the pen, and a
// `moving_command` would move the selected piglet. During the prompt, a tap on the straw is
// `pick_nobody`.
pub table Input  | would_move: Bool | drops_question: Bool {
  drag           | true             | true
  moving_command | true             | false
  other_command  | false            | false
  pick_nobody    | false            | false
}

pub type Play {
  pub readonly level: Level,
  pub readonly puzzle: Puzzle,
  pub readonly heap: Heap,
  pub readonly selected: Piglet,
  pub readonly history: undo.History<Heap> = undo.History<Heap>.new(),
  // The piglet that Mum moved, if hers was the latest change to the heap.
  pub readonly tucked_in: Piglet? = none,
  // The piglet that the player tried to move, and is being told is pinned.
  pub readonly refused: Piglet? = none,
  // Whether Swap's prompt, "Swap Dot with whom?", is showing for the selected piglet.
  pub readonly is_swapping: Bool = false,
  // What the player is waiting to hear, and whether they've chosen a piglet since they asked.
  pub readonly question: Question? = none,
  has_chosen: Bool = false,
  // Her latest answer, if it was advice and the heap hasn't changed since.
  last_answer: Answer? = none,
  plan: Heap,
}
  // The puzzle is the level's, the heap is the puzzle's, and the selected piglet is in the litter.
  claim identical(@puzzle, generate(@level.recipe()))
  claim @heap.has_pen_and_litter_of(@puzzle.answer)
  claim @heap.spots.has(@selected)
  claim if @refused is some(piglet) { @heap.pins.has(piglet) }
  claim if @is_swapping { not @heap.pins.has(@selected) and @refused is none }
  // Mum never has another puzzle's plan in mind.
  claim @puzzle.is_solved_by(@plan)
  // She only ever thinks about the heap in play, so whatever changes it has to drop the question.
  claim if @question is some(asked) {
    identical(asked.puzzle, @puzzle) and asked.heap == @heap and identical(asked.plan, @plan)
  }
  // The same goes for her advice, which is true of the heap that its question holds.
  claim if @last_answer is some(answer) {
    answer.question.puzzle == @puzzle and answer.question.heap == @heap
  }

// Takes a level up where it was left.
pub fn Play.new(level: Level, progress: Progress) -> Play {
  claim result.level == level

  puzzle = generate(level.recipe())
  var heap = puzzle.answer.emptied()
  progress.restore(level, edit heap)
  Play { level, plan: puzzle.answer, puzzle, selected: heap.litter()[0], heap }
}

pub fn Play.advice(self) -> Advice? { @last_answer?.advice() }

// Whatever was said or asked about the old heap goes with it.
fn Play.change_heap(edit self, take heap: Heap) {
  proved require heap.has_pen_and_litter_of(@puzzle.answer)

  @heap = heap
  @tucked_in = none
  @is_swapping = false
  @refused = none
  @question = none
  @last_answer = none
}

// Takes on the heap that another tab has saved, so that no move or Undo here can wipe it out.
pub fn Play.catch_up(edit self, progress: Progress) {
  if not progress.has_heap(@level) { return }
  var saved = @heap.emptied()
  progress.restore(@level, edit saved)
  if saved != @heap {
    @history.clear()
    @change_heap(saved)
  }
}

pub fn Play.select(edit self, piglet: Piglet) {
  require @heap.spots.has(piglet)

  @selected = piglet
  @has_chosen = true
  @refused = none
  @is_swapping = false
}

// The prompt changes nothing but the message.
pub fn Play.begin_swap(edit self) {
  require not @heap.pins.has(@selected)
  claim identical(self, Play { ..old self, is_swapping: true, refused: none })

  @is_swapping = true
  @refused = none
}

// Calls Swap off, and changes nothing else but the message and Mum's question.
pub fn Play.interrupt(edit self, input: Input) {
  spec is_stopped_by_pin = input is :drag | :moving_command and old @heap.pins.has(old @selected)
  claim identical(self, Play {
    ..old self,
    is_swapping: false,
    refused: if is_stopped_by_pin { some(old @selected) } else { old @refused },
    question: if input is :drag { none } else { old @question },
  })

  @is_swapping = false
  if input.drops_question { @question = none }
  if input.would_move and @heap.pins.has(@selected) { @refuse_move(@selected) }
}

// Answers an attempt to move a pinned piglet.
fn Play.refuse_move(edit self, piglet: Piglet) {
  require @heap.pins.has(piglet)

  @refused = piglet
  @is_swapping = false
}

// Each of the player's moves comes through here, as one step that can be undone.
pub fn Play.make(edit self, move: Move) {
  require if move is :swap(other) { @heap.spots.has(other) }
  spec is_pinned = old @heap.pins.has(old @selected)

  // No move shifts a pinned piglet, and one that tries to changes nothing but the message.
  claim @heap.keeps_pinned(old @heap)
  claim if is_pinned and move is :put(_) | :carry(_) | :swap(_) {
    identical(self, Play { ..old self, refused: old @selected })
  }

  claim if not is_pinned and move is :swap(other) and old @heap.pins.has(other) {
    identical(self, Play { ..old self, refused: other, is_swapping: false })
  }

  // Any other piglet ends up where the player put it, and nobody else is moved or made to get up.
  claim if not is_pinned and move is :put(target) | :carry(target) {
    @heap.spot(old @selected).pose() == target and every other: Piglet {
      if other != old @selected {
        @heap.spot(other).pose() == old @heap.spot(other).pose()
          and (old @heap.lying(other) is none or @heap.lying(other) is not none)
      }
    }
  }

  // In a swap each takes the other's spot, and nobody else changes. The first stays chosen.
  claim @selected == old @selected and not @is_swapping
  claim if not is_pinned and move is :swap(other) and not old @heap.pins.has(other) {
    @heap.spot(@selected) == old @heap.spot(other)
      and @heap.spot(other) == old @heap.spot(@selected)
  }

  claim every piglet: Piglet {
    if move is :swap(other) and piglet != @selected and piglet != other {
      @heap.spot(piglet) == old @heap.spot(piglet)
    }
  }

  // Only Pin changes a pin, and that moves nobody. All out leaves just the pinned.
  claim every piglet: Piglet {
    (@heap.pins.has(piglet) != old @heap.pins.has(piglet))
      == (move is :toggle_pin and piglet == old @selected and old @heap.lying(piglet) is not none)
  }

  claim every piglet: Piglet {
    if move is :toggle_pin { @heap.spot(piglet) == old @heap.spot(piglet) }
  }

  claim every piglet: Piglet {
    if move is :all_out and not @heap.pins.has(piglet) { @heap.spot(piglet) == :outside }
  }

  if move is :put(_) | :carry(_) | :swap(_) and @heap.pins.has(@selected) {
    return @refuse_move(@selected)
  }

  if move is :swap(other) and @heap.pins.has(other) { return @refuse_move(other) }
  @is_swapping = false
  var after = @heap
  match move {
    :put(target) => after.put(@selected, target)
    :carry(target) => {
      after.put(@selected, none)
      after.put(@selected, target)
    }
    :swap(other) => after = @heap.swapped(@selected, other)
    :toggle_pin => if after.lying(@selected) is not none { after.toggle_pin(@selected) }
    :all_out => after = @heap.only_pinned()
  }

  prove every piglet: Piglet {
    if @heap.pins.has(piglet) { after.lying(piglet) == @heap.lying(piglet) }
  }

  if after != @heap {
    @history.record(@heap)
    @change_heap(after)
  }
}

pub fn Play.ask(edit self, request: Request) {
  claim @question is not none and identical(@heap, old @heap)
  claim if old @question is not none { identical(self, old self) }

  if @question is not none { return }
  @question = Question(request, @puzzle, @heap, @plan)
  @has_chosen = false
  @refused = none
}

// A hint is one step that can be undone, and advice is none.
pub fn Play.take_answer(edit self, answer: Answer) {
  spec asked = answer.question
  spec is_awaited = old @question == asked

  // An answer lands only while it's awaited, and only on the heap that it was worked out for.
  claim if not is_awaited { identical(self, old self) }
  claim @heap == old @heap or old @heap == asked.heap

  // Mum never moves a pinned piglet.
  claim @heap.keeps_pinned(old @heap)

  // What's claimed of hints is what the player gets.
  claim if is_awaited and answer.outcome is :hint(given, _) {
    identical(@heap, given.heap) and identical(@plan, given.plan)
  }

  claim if is_awaited and answer.outcome is not :advice(_) {
    (@heap == old @heap) == asked.puzzle.is_solved_by(asked.heap)
  }

  // Advice moves nobody, chooses nobody and leaves Undo alone. The next hint starts from its plan.
  claim if is_awaited and answer.outcome is :advice(advice) {
    identical(@heap, old @heap)
      and @selected == old @selected
      and identical(@history, old @history)
      and identical(@advice(), some(advice))
      and identical(@plan, advice.plan)
  }

  claim if is_awaited and solve.finish(asked.puzzle, asked.heap) is not none {
    @heap.keeps(old @heap)
  }

  if @question != answer.question { return }
  prove every piglet: Piglet { asked.heap.spots.get(piglet) == @heap.spots.get(piglet) }
  prove every piglet: Piglet { asked.heap.pins.has(piglet) == @heap.pins.has(piglet) }
  prove @heap == asked.heap
  prove asked.heap.has_pen_and_litter_of(@heap)
  prove asked.puzzle.answer.has_pen_and_litter_of(@puzzle.answer)
  @question = none
  match answer.outcome {
    :advice(advice) => {
      prove asked.puzzle.answer == @puzzle.answer and asked.puzzle.wishes == @puzzle.wishes
      @plan = advice.plan
      @last_answer = answer
      @refused = none
    }
    :hint(given, _) => {
      prove given.heap.spots.get(given.moved) != @heap.spots.get(given.moved)
      prove given.heap.keeps_pinned(asked.heap)
      prove if given.heap.keeps(asked.heap) { given.heap.keeps(@heap) }
      @history.record(@heap)
      @change_heap(given.heap)
      @plan = given.plan
      @tucked_in = given.moved
      if not @has_chosen { @selected = given.moved }
    }
    :already_solved => {}
  }
}

// No claim can see the heaps inside a History, so these two check the one that comes out. Each
// returns false if there's no step to take.
pub fn Play.undo(edit self) -> Bool {
  var heap = @heap
  if not @history.undo(edit heap) { return false }
  if not heap.has_pen_and_litter_of(@puzzle.answer) { panic("Undo found another puzzle's heap") }
  @change_heap(heap)
  true
}

pub fn Play.redo(edit self) -> Bool {
  var heap = @heap
  if not @history.redo(edit heap) { return false }
  if not heap.has_pen_and_litter_of(@puzzle.answer) { panic("Redo found another puzzle's heap") }
  @change_heap(heap)
  true
}

pub fn Play.save_in(self, edit progress: Progress) {
  // It takes a correct heap of the level's own puzzle to finish it.
  claim progress.has_finished(@level)
    == (@puzzle.is_solved_by(@heap) or old progress.has_finished(@level))
  claim every other: Level {
    other.id() == @level.id() or progress.has_finished(other) == old progress.has_finished(other)
  }

  progress.record(@level, @heap, @puzzle.is_solved_by(@heap))
}
