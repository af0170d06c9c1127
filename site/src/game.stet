// The game that's being played, and the saves and noises that go with each move.
import storage
import ./rules/heap { Heap }
import ./rules/level { Level }
import ./rules/piglet { Piglet }
import ./rules/play { Input, Move, Play }
import ./rules/progress { Progress }
import ./rules/question { Answer, Request }
import ./sound

var play = Play(:night(1), Progress())

pub live level = @play.level
pub live puzzle = @play.puzzle
pub live litter = @puzzle.answer.litter()
pub live heap = @play.heap
pub live selected = @play.selected
pub live is_selected_pinned = @heap.pins.has(@selected)
pub live refused = @play.refused
pub live is_swapping = @play.is_swapping
pub live tucked_in = @play.tucked_in
pub live question = @play.question
pub live advice = @play.advice()
pub live can_undo = @play.history.can_undo()
pub live can_redo = @play.history.can_redo()

live saved = storage.slot("piglets", Progress(), on.outside_change: catch_up())
pub live progress = @saved.value

fn catch_up() { @play.catch_up(@progress) }

pub fn open(next: Level) { @play = Play(next, @progress) }

pub fn select(piglet: Piglet) { @play.select(piglet) }

pub fn make(move: Move) {
  before = copy @heap
  @play.make(move)
  respond_to_change(before)
}

pub fn interrupt(input: Input) { @play.interrupt(input) }

pub fn begin_swap() { @play.begin_swap() }

pub fn ask(request: Request) {
  if request == :hint { sound.get_ready() }
  @play.ask(request)
}

pub fn take_answer(answer: Answer) {
  // News of another tab's move may still be on its way.
  @saved.read_again()
  before = copy @heap
  @play.take_answer(answer)
  respond_to_change(before)
}

fn respond_to_change(before: Heap) {
  if @heap == before { return }

  // Pinning stirs nobody, so it's silent.
  if @heap.spots != before.spots {
    sound.respond(if has_new_complaint(before) { :squeal } else { :grunt })
  }

  save()
}

fn has_new_complaint(before: Heap) -> Bool {
  @puzzle.broken_wishes(@heap).any(wish => wish.verdict(before) != :broken)
}

pub fn undo_move() {
  if @play.undo() { save() }
}

pub fn redo_move() {
  if @play.redo() { save() }
}

fn save() {
  reached = @play
  @saved.change(it => reached.save_in(edit it))
}
