import random
import ./generate { LitterSize, Recipe }
import ./slow_solver { can_be_finished }

type SmallLitter = Int where 2 <= it <= 4
type SpareCells = Int where 0 <= it <= 4
type WishesEach = Int where 0 <= it <= 4

test "a small heap is finished just when trying every pose would finish it" (
  seed: Int,
  piglets: SmallLitter,
  spare_cells: SpareCells,
  wishes_each: WishesEach,
) {
  set_time_limit(120s)
  puzzle = generate.generate(Recipe { seed, piglets, spare_cells, wishes_each })
  poses = poses_within(puzzle.answer.pen)
  var rng = random.new(seed), heap = puzzle.answer.emptied()
  for _ in 0..4 {
    for piglet in rng.sample(heap.litter(), piglets) {
      heap.put(piglet, rng.choice(poses.filter(pose => heap.has_room(piglet, pose))))
      expect (finish(puzzle, heap) is not none) == can_be_finished(puzzle, heap, poses)
    }

    heap = puzzle.answer.emptied()
  }
}

// With many wishes there are few correct heaps, so one that's wrongly ruled out is missed.
test "any part of a correct heap can be finished, however large or fussy the litter" (
  seed: Int,
  piglets: LitterSize,
  spare_cells: SpareCells,
  wishes_each: WishesEach,
) {
  set_time_limit(120s)
  puzzle = generate.generate(Recipe { seed, piglets, spare_cells, wishes_each: 2 * wishes_each })
  var rng = random.new(seed), heap = puzzle.answer.emptied()
  for piglet in rng.sample(heap.litter(), piglets) {
    heap.put(piglet, puzzle.answer.lying(piglet))
    expect finish(puzzle, heap) is not none
  }
}
