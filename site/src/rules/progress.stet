// What's remembered between visits.
import json { Json }
import ./heap { Heap }
import ./hex { Cell, Direction }
import ./level { Level, Night, last_night }
import ./piglet { Piglet }
import ./pose { Pose }

// Strays are endless, so of the heaps that are older than this many, only the half-done are kept.
const recent_heaps = 50

data SavedPiglet {
  name: Text,
  q: i32,
  r: i32,
  facing: Direction,
  is_curled: Bool,
  is_rolled: Bool,
  is_pinned: Bool = false,
}

SavedPiglet is Json

data SavedHeap { level: Text, piglets: List<SavedPiglet> }
SavedHeap is Json

// The latest heap is last.
pub type Progress { finished: List<Text> = [], heaps: List<SavedHeap> = [] }
pub Progress is Json

pub fn Progress.new() -> Progress { Progress {} }

pub fn Progress.has_finished(self, level: Level) -> Bool { @finished.has(level.id()) }

pub fn Progress.has_heap(self, level: Level) -> Bool {
  id = level.id()
  @heaps.any(saved => saved.level == id)
}

pub fn Progress.record(edit self, level: Level, heap: Heap, is_solved: Bool) {
  // A level that has been finished stays finished, even if its heap is woken again.
  claim every id in old @finished { @finished.has(id) }

  // Solving a level finishes it, and nothing else finishes any level.
  claim @has_finished(level) == (is_solved or old @has_finished(level))
  claim every id in @finished { id == level.id() or old @finished.has(id) }

  // A start on another level is never lost while that level is unfinished.
  claim every saved in old @heaps {
    if saved.level != level.id() and saved.piglets.size > 0 and not old @finished.has(saved.level) {
      @heaps.has(saved)
    }
  }

  // This heap replaces the level's last one, no other is changed, and the recent ones all stay.
  spec others = old @heaps.filter(saved => saved.level != level.id())
  claim @heaps.last() == SavedHeap { level: level.id(), piglets: saved_piglets(heap) }
  claim every saved in @heaps[..@heaps.size - 1] { others.has(saved) }
  claim every at, saved in others {
    if others.size - at < recent_heaps { @heaps.has(saved) }
  }

  id = level.id()
  if is_solved and not @finished.has(id) { @finished.push(id) }
  @heaps.retain(saved => saved.level != id)
  older = max(@heaps.size + 1 - recent_heaps, 0)
  @heaps = @heaps[..older].filter(saved => @is_half_done(saved)) + @heaps[older..]
  @heaps.push(SavedHeap { level: id, piglets: saved_piglets(heap) })
}

fn Progress.is_half_done(self, saved: SavedHeap) -> Bool {
  not saved.piglets.is_empty() and not @finished.has(saved.level)
}

// Those that are lying come first, so that they get their cells back ahead of any clamberers.
fn saved_piglets(heap: Heap) -> List<SavedPiglet> {
  heap.litter().sorted_by(piglet => heap.lying(piglet) is none).filter_map(piglet => {
    Pose { waist, facing, is_curled, is_rolled } = try heap.spot(piglet).pose()
    (q, r, is_pinned) = (waist.q, waist.r, heap.pins.has(piglet))
    SavedPiglet { name: piglet.name, q, r, facing, is_curled, is_rolled, is_pinned }
  })
}

// The piglets are put back by ordinary moves, so nothing that was saved can break a heap's rules.
pub fn Progress.restore(self, level: Level, edit heap: Heap) {
  claim heap.has_pen_and_litter_of(old heap)

  saved = @heaps.first_where(saved => saved.level == level.id()) else return
  for SavedPiglet { name, q, r, facing, is_curled, is_rolled, is_pinned } in saved.piglets {
    piglet = Piglet.from_name(name) else continue
    waist = Cell { q, r }
    if heap.spots.has(piglet) and heap.pen.has(waist) and not heap.pins.has(piglet) {
      heap.put(piglet, Pose { waist, facing, is_curled, is_rolled })
      if is_pinned and heap.lying(piglet) is not none { heap.toggle_pin(piglet) }
    }
  }
}

// Where someone who comes back begins: where they broke off, or at the first unfinished night.
pub fn Progress.level_to_resume(self) -> Level {
  // Nobody is sent back to a finished level while there's a night left to play.
  claim if @has_finished(result) {
    every night: Night { @has_finished(:night(night)) }
  }

  if Level.from_id(@heaps.last()?.level else "") is some(latest) and not @has_finished(latest) {
    return latest
  }

  for night in 1..last_night {
    if not @has_finished(:night(night)) { return :night(night) }
  }

  :night(last_night)
}
