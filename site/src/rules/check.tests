import ./generate { LitterSize, Recipe, generate }
import ./pose { poses_within }
import ./question { Question }
import ./samples { muddle, pin_some }
import ./slow_solver { can_be_finished }

type SmallLitter = Int where 3 <= it <= 4

// A plain version, which tries every pose for a correct heap that has `staying` as they lie.
fn can_stay(staying: [Piglet], puzzle: Puzzle, heap: Heap) -> Bool {
  var start = heap.emptied()
  for piglet in staying { start.put(piglet, heap.lying(piglet)) }
  can_be_finished(puzzle, start, poses_within(heap.pen))
}

fn advice_on(puzzle: Puzzle, heap: Heap, last_plan: Heap) -> Advice {
  Question(:check, puzzle, heap, last_plan).answer().advice() else panic("a check got no advice")
}

fn groups_of(piglets: [Piglet]) -> List<List<Piglet>> {
  first = piglets.first() else return [[]]
  rest = groups_of(piglets[1..])
  rest + rest.map(group => group + [first])
}

test "Mum gives the first answer that applies, and stars the fewest" (
  seed: Int,
  piglets: SmallLitter,
) {
  set_time_limit(120s)
  puzzle = generate(Recipe { seed, piglets, spare_cells: 2, wishes_each: 2 })
  var heap = muddle(puzzle, seed)

  // With fewer in the pen, some starts are good.
  for piglet in heap.litter()[..seed.floor_mod(3)] { heap.put(piglet, none) }
  heap = pin_some(heap, seed)
  lying = heap.litter().filter(it => heap.lying(it) is not none)
  pinned = lying.filter(it => heap.pins.has(it))
  advice = advice_on(puzzle, heap, puzzle.answer)
  if can_stay(lying, puzzle, heap) {
    expect advice.remedy == :carry_on and advice.starred.is_empty()
    return
  }

  are_pins_good = can_stay(pinned, puzzle, heap)
  expect advice.remedy == (if are_pins_good { :move } else { :unpin })
  counted = if are_pins_good { lying } else { pinned }
  suspects = counted.filter(it => not are_pins_good or not pinned.has(it))
  expect advice.starred.all(it => suspects.has(it))
  expect can_stay(counted.filter(it => not advice.starred.has(it)), puzzle, heap)
  for fewer in groups_of(suspects).filter(group => group.size == advice.starred.size - 1) {
    expect not can_stay(counted.filter(it => not fewer.has(it)), puzzle, heap)
  }
}

test "she says the same again, and hints finish the heap unless she says to unpin" (
  seed: Int,
  piglets: LitterSize,
) {
  set_time_limit(120s)
  puzzle = generate(Recipe { seed, piglets, spare_cells: 2, wishes_each: 3 })
  var heap = pin_some(muddle(puzzle, seed), seed)
  var advice = advice_on(puzzle, heap, puzzle.answer)
  expect advice_on(puzzle, heap, advice.plan) == advice
  if advice.remedy == :unpin {
    expect Question(:hint, puzzle, heap, advice.plan).answer().outcome == :advice(advice)
    for piglet in advice.starred { heap.toggle_pin(piglet) }
    advice = advice_on(puzzle, heap, puzzle.answer)
    expect advice.remedy == :move
  }

  start = copy heap
  var plan = advice.plan
  for step in 0..piglets {
    :hint(given, _) = Question(:hint, puzzle, heap, plan).answer().outcome else break
    if step == 0 { expect given.plan == advice.plan }
    (heap, plan) = (given.heap, given.plan)
    expect heap.pins == start.pins and start.pins.all(it => heap.lying(it) == start.lying(it))
  }

  expect puzzle.is_solved_by(heap)
}
