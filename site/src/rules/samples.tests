// Pens, poses and heaps that the tests share.
import random
import ./heap { Heap }
import ./hex { Cell }
import ./pose { Pose, poses_within }
import ./puzzle { Puzzle }

// Three rows of five cells, round the origin, for Clover, Pip and Dot.
pub fn empty_pen() -> Heap {
  var pen = List<Cell>()
  for r in -1..=1 {
    for q in -2..=2 { pen.push(Cell { q: i32(q), r: i32(r) }) }
  }

  Heap(pen, [:clover, :pip, :dot])
}

// Straight, with the snout to the east and the belly to the south.
pub fn eastward(q: i32, r: i32) -> Pose { Pose { waist: Cell { q, r } } }

// Most piglets lie down, but some clamber, and some stay in the yard.
pub fn muddle(puzzle: Puzzle, seed: Int) -> Heap {
  var rng = random.new(seed), heap = puzzle.answer.emptied()
  for piglet in heap.litter() {
    is_careless = rng.below(6) == 0
    poses = poses_within(heap.pen).filter(pose => is_careless or heap.has_room(piglet, pose))
    heap.put(piglet, rng.choice(poses))
  }

  heap
}

// Pins about half of those that are lying down.
pub fn pin_some(take heap: Heap, seed: Int) -> Heap {
  var rng = random.new(seed)
  for piglet in heap.litter() {
    if rng.below(2) == 0 and heap.lying(piglet) is not none { heap.toggle_pin(piglet) }
  }

  heap
}
