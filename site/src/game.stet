// The game that's being played.
import extra/undo
import ./rules/generate { generate }
import ./rules/heap { Heap }
import ./rules/level { Level }
import ./rules/piglet { Piglet }
import ./rules/pose { Pose }

pub var level = Level.night(1)
pub var puzzle = generate(@level.recipe())
pub var heap = @puzzle.answer.emptied()
pub var selected = @heap.litter()[0]
pub var history = undo.History<Heap>.new()

pub live litter = @puzzle.answer.litter()

pub fn open(next: Level) {
  @level = next
  @puzzle = generate(next.recipe())
  @heap = @puzzle.answer.emptied()
  @selected = @litter[0]
  @history.clear()
}

pub fn select(piglet: Piglet) { @selected = piglet }

// Every move comes through here, as one step that can be undone.
pub fn commit(take next: Heap) {
  if next == @heap { return }
  @history.record(@heap)
  @heap = next
}

pub fn put_selected(target: Pose?) {
  var next = @heap
  next.put(@selected, target)
  commit(next)
}

pub fn undo_move() { @history.undo(edit @heap) }
pub fn redo_move() { @history.redo(edit @heap) }
