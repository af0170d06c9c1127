// The game that's being played.
import ./rules/generate { generate }
import ./rules/level { Level }

pub var puzzle = generate(Level.night(1).recipe())
pub live heap = @puzzle.answer.emptied()
pub live litter = @puzzle.answer.litter()
