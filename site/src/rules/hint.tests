import random
import ./generate { LitterSize, Recipe }
import ./hex { Cell, Direction }
import ./level { Level }
import ./pose { poses_within }
import ./samples { eastward, empty_pen, muddle }
import ./wish { Wish }

// In the answer, Clover lies along the top, Pip in the middle and Dot along the bottom.
fn three_rows() -> Puzzle {
  var answer = empty_pen()
  for i, piglet in answer.litter() { answer.put(piglet, eastward(0, i32(i) - 1)) }
  Puzzle.of(answer, [Wish { owner: :clover, want: :about(:rival, :dot) }]) else panic("no puzzle")
}

test "a hint builds on a good start that isn't the puzzle's own answer" {
  puzzle = three_rows()
  var heap = empty_pen()
  heap.put(:clover, eastward(1, 1))
  heap.put(:dot, eastward(-1, -1))
  given = hint(puzzle, heap, puzzle.answer) else panic("no hint")
  expect given.moved == :pip and puzzle.is_solved_by(given.heap)
  expect given.heap.lying(:clover) == eastward(1, 1) and given.heap.lying(:dot) == eastward(-1, -1)
  expect hint(puzzle, given.heap, given.plan) is none
}

test "a hint mends a mistake before it adds a piglet" {
  puzzle = three_rows()
  var heap = empty_pen()
  heap.put(:clover, eastward(0, 0))
  heap.put(:dot, eastward(-1, -1))
  given = hint(puzzle, heap, puzzle.answer) else panic("no hint")
  expect given.moved == :clover and puzzle.broken_wishes(given.heap).is_empty()
  expect given.heap.lying(:dot) == eastward(-1, -1)
}

test "from any muddle, hints alone reach a correct heap" (seed: Int, piglets: LitterSize) {
  set_time_limit(120s)
  puzzle = generate.generate(Recipe { seed, piglets, spare_cells: 2, wishes_each: 3 })
  var rng = random.new(seed), heap = puzzle.answer.emptied(), plan = puzzle.answer
  for piglet in heap.litter() { heap.put(piglet, rng.choice(poses_within(heap.pen))) }
  for _ in 0..piglets {
    given = hint(puzzle, heap, plan) else break
    expect puzzle.is_solved_by(given.plan)
    expect given.heap.lying(given.moved) == given.plan.lying(given.moved)
    heap = given.heap
    plan = given.plan
  }

  expect puzzle.is_solved_by(heap)
}

test "a start on the tenth night that takes a long search is kept" {
  puzzle = generate.generate(Level.night(10).recipe())
  otis = eastward(-1, -1).turn(2).curl().roll()
  var heap = puzzle.answer.emptied()
  heap.put(:otis, otis)
  given = hint(puzzle, heap, puzzle.answer) else panic("no hint")
  expect given.heap.lying(:otis) == otis and given.plan.lying(:otis) == otis
  expect puzzle.is_solved_by(given.plan)
}

fn straight(q: i32, r: i32, facing: Direction) -> Pose { Pose { waist: Cell { q, r }, facing } }

// Takes hints until the heap is solved. Gives their number, and everyone who stirred on the way.
fn mend(level: Level, start: [(Piglet, Pose)]) -> (Int, List<Piglet>) {
  puzzle = generate.generate(level.recipe())
  var heap = puzzle.answer.emptied(), plan = puzzle.answer, steps = List<Heap>()
  for (piglet, pose) in start { heap.put(piglet, pose) }
  while hint(puzzle, steps.last() else heap, plan) is some(given) {
    steps.push(given.heap)
    plan = given.plan
  }

  (steps.size, Piglet.all.filter(it => steps.any(step => step.spot(it) != heap.spot(it))))
}

test "two mistakes on the twelfth night take two hints, and nobody else stirs" {
  start: List<(Piglet, Pose)> = [
    (:biscuit, straight(0, 1, 4).roll()),
    (:mabel, straight(3, -1, 1).curl()),
    (:pip, straight(-1, 1, 1).curl()),
    (:otis, straight(1, 1, 1)),
    (:clover, straight(2, -2, 3)),
    (:dot, straight(-2, 0, 5)),
    (:fig, straight(0, -1, 0).curl()),
    (:truffle, straight(-1, -2, 0).curl()),
  ]
  expect mend(:night(12), start) == (2, [:clover, :dot])
}

test "four mistakes on the eighth night take four hints, and Truffle never stirs" {
  start: List<(Piglet, Pose)> = [
    (:dot, straight(0, -1, 1).roll()),
    (:pip, straight(2, -1, 1).curl()),
    (:truffle, straight(1, 1, 4).curl().roll()),
    (:biscuit, straight(-2, 1, 4).roll()),
    (:mabel, straight(-1, 1, 4).curl()),
  ]
  expect mend(:night(8), start) == (4, [:biscuit, :dot, :pip, :mabel])
}

type SmallLitter = Int where 3 <= it <= 4

fn is_moved(piglet: Piglet, start: Heap, later: Heap) -> Bool {
  start.lying(piglet) is some(was) and later.lying(piglet) is some(now) and was != now
}

// Tries every pose, for a correct heap that builds on `built` and moves under `limit` of `start`.
fn can_move_fewer(puzzle: Puzzle, start: Heap, limit: Int, built: Heap, poses: [Pose]) -> Bool {
  moves = Piglet.all.count(piglet => is_moved(piglet, start, built))
  if moves >= limit or not puzzle.broken_wishes(built).is_empty() { return false }
  piglet = built.litter().first_where(it => built.lying(it) is none) else return true
  var next = copy built
  for pose in poses {
    if moves + 1 == limit and start.lying(piglet) is some(was) and pose != was { continue }
    if not built.has_room(piglet, pose) { continue }
    next.put(piglet, pose)
    if can_move_fewer(puzzle, start, limit, next, poses) { return true }
  }

  false
}

test "at each hint, no correct heap moves fewer than Mum's" (seed: Int, piglets: SmallLitter) {
  set_time_limit(120s)
  puzzle = generate.generate(Recipe { seed, piglets, spare_cells: 2, wishes_each: 2 })
  var heap = muddle(puzzle, seed), plan = puzzle.answer
  while hint(puzzle, heap, plan) is some(given) {
    moves = Piglet.all.count(piglet => is_moved(piglet, heap, given.plan))
    expect not can_move_fewer(puzzle, heap, moves, heap.emptied(), poses_within(heap.pen))
    heap = given.heap
    plan = given.plan
  }
}
