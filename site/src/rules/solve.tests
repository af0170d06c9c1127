import random
import ./generate { LitterSize, Recipe }

type SmallLitter = Int where 2 <= it <= 4
type SpareCells = Int where 0 <= it <= 4
type WishesEach = Int where 0 <= it <= 4

// A plain version, which tries every pose. It's proved that no latecomer mends a broken wish.
fn can_be_finished(puzzle: Puzzle, heap: Heap, poses: [Pose]) -> Bool {
  if not puzzle.broken_wishes(heap).is_empty() { return false }
  piglet = heap.litter().first_where(it => heap.lying(it) is none) else return true
  var next = copy heap
  for pose in poses.filter(pose => heap.has_room(piglet, pose)) {
    next.put(piglet, pose)
    if can_be_finished(puzzle, next, poses) { return true }
  }

  false
}

test "a small heap is finished just when trying every pose would finish it" (
  seed: Int,
  piglets: SmallLitter,
  spare_cells: SpareCells,
  wishes_each: WishesEach,
) {
  set_time_limit(120s)
  puzzle = generate.generate(Recipe { seed, piglets, spare_cells, wishes_each })
  poses = poses_within(puzzle.answer.pen)
  var rng = random.new(seed), heap = puzzle.answer.emptied()
  for _ in 0..4 {
    for piglet in rng.sample(heap.litter(), piglets) {
      heap.put(piglet, rng.choice(poses.filter(pose => heap.has_room(piglet, pose))))
      expect (finish(puzzle, heap) is not none) == can_be_finished(puzzle, heap, poses)
    }

    heap = puzzle.answer.emptied()
  }
}

// With many wishes there are few correct heaps, so one that's wrongly ruled out is missed.
test "any part of a correct heap can be finished, however large or fussy the litter" (
  seed: Int,
  piglets: LitterSize,
  spare_cells: SpareCells,
  wishes_each: WishesEach,
) {
  set_time_limit(120s)
  puzzle = generate.generate(Recipe { seed, piglets, spare_cells, wishes_each: 2 * wishes_each })
  var rng = random.new(seed), heap = puzzle.answer.emptied()
  for piglet in rng.sample(heap.litter(), piglets) {
    heap.put(piglet, puzzle.answer.lying(piglet))
    expect finish(puzzle, heap) is not none
  }
}
