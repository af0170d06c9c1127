type SpareCells = Int where 0 <= it <= 5

fn is_one_piece(pen: [Cell]) -> Bool {
  var reached: List<Cell> = [pen[0]]
  for _ in pen { reached += ring_round(reached).filter(cell => pen.has(cell)) }
  reached.size == pen.size
}

test "every seed makes a puzzle that its own heap solves" (
  seed: Int,
  piglets: LitterSize,
  spare_cells: SpareCells,
) {
  set_time_limit(120s)
  puzzle = generate(Recipe { seed, piglets, spare_cells, wishes_each: 3 })
  expect puzzle.answer.litter().size == piglets
  expect Set.of(puzzle.answer.pen).size == 3 * piglets + spare_cells
  expect is_one_piece(puzzle.answer.pen)
  expect puzzle.is_solved_by(puzzle.answer) and not puzzle.is_solved_by(puzzle.answer.emptied())
  expect Set.of(puzzle.wishes).size == puzzle.wishes.size
  expect puzzle.wishes.count(wants_a_bare_back) <= 1
  for piglet in puzzle.answer.litter() {
    expect 1 <= puzzle.wishes.count(wish => wish.owner == piglet) <= 3
  }
}

test "a recipe gets only the kinds of wish that it lists" {
  recipe = Recipe { seed: 1, piglets: 6, spare_cells: 1, wishes_each: 2 }
  expect Set.of(generate(recipe).wishes.map(bond_of)).size == 5
  simple = generate(Recipe { ..recipe, bonds: [:friend], has_warmth: false })
  expect simple.wishes.size >= 5 and simple.wishes.all(wish => bond_of(wish) == :friend)
}

test "a wish that the heap doesn't grant makes no puzzle" {
  answer = generate(Recipe { seed: 1, piglets: 2, spare_cells: 0, wishes_each: 1 }).answer
  (owner, other) = (answer.litter()[0], answer.litter()[1])
  expect Puzzle.of(answer, [Wish { owner, want: :about(:friend, other) }]) is not none
  expect Puzzle.of(answer, [Wish { owner, want: :about(:rival, other) }]) is none
  expect Puzzle.of(answer.emptied(), []) is none
}

test "a friendship is told once, but two piglets can be each other's pillow" {
  pillow = Wish { owner: :pip, want: :about(:pillow, :dot) }
  expect repeats(pillow, Wish { owner: :dot, want: :about(:friend, :pip) })
  expect not repeats(pillow, Wish { owner: :dot, want: :about(:pillow, :pip) })
  expect not repeats(pillow, Wish { owner: :dot, want: :about(:friend, :fig) })
}
