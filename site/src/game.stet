// The game that's being played.
import storage
import extra/undo
import ./rules/generate { generate }
import ./rules/heap { Heap }
import ./rules/hint { Hint }
import ./rules/level { Level }
import ./rules/piglet { Piglet }
import ./rules/pose { Pose }
import ./rules/progress { Progress }
import ./sound

pub var level = Level.night(1)
pub var puzzle = generate(@level.recipe())
pub var heap = @puzzle.answer.emptied()
pub var selected = @heap.litter()[0]
pub var history = undo.History<Heap>.new()
var last_hint: Hint? = none

pub live litter = @puzzle.answer.litter()

// The piglet that a hint moved, until the heap changes again.
pub live tucked_in: Piglet? = if @last_hint is some(given) and given.heap == @heap {
  given.moved
} else {
  none
}

live saved = storage.slot("piglets", Progress())
pub live progress = @saved.value

pub fn open(next: Level) {
  @level = next
  @puzzle = generate(next.recipe())
  @heap = @puzzle.answer.emptied()
  @progress.restore(next, edit @heap)
  @selected = @litter[0]
  @last_hint = none
  @history.clear()
}

pub fn select(piglet: Piglet) { @selected = piglet }

// Every move comes through here, as one step that can be undone.
pub fn commit(take next: Heap) {
  if next == @heap { return }
  sound.respond(if breaks_another_wish(next) { :squeal } else { :grunt })
  @history.record(@heap)
  @heap = next
  save()
}

fn breaks_another_wish(next: Heap) -> Bool {
  @puzzle.broken_wishes(next).any(wish => wish.verdict(@heap) != :broken)
}

pub fn put_selected(target: Pose?) {
  var next = @heap
  next.put(@selected, target)
  commit(next)
}

pub fn take_hint() {
  given = hint.hint(@puzzle, @heap, @last_hint?.plan else @puzzle.answer) else return
  @selected = given.moved
  commit(given.heap)
  @last_hint = given
}

pub fn undo_move() {
  if @history.undo(edit @heap) { save() }
}

pub fn redo_move() {
  if @history.redo(edit @heap) { save() }
}

fn save() {
  (played, reached, is_solved) = (@level, @heap, @puzzle.is_solved_by(@heap))
  @saved.change(it => it.record(played, reached, is_solved))
}
