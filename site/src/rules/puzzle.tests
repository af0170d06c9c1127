import ./hex { Cell }
import ./samples { eastward, empty_pen }

fn in_rows(heap: Heap) -> Heap {
  var rows = heap
  for i, piglet in rows.litter() { rows.put(piglet, eastward(0, i32(i) - 1)) }
  rows
}

test "a heap that's a piglet short, or in a larger pen, solves nothing" {
  (pen, litter) = (empty_pen().pen, empty_pen().litter())
  puzzle = Puzzle.of(in_rows(empty_pen()), []) else panic("no puzzle")
  expect puzzle.is_solved_by(in_rows(Heap(pen, litter.reversed())))
  expect not puzzle.is_solved_by(in_rows(Heap(pen, litter[..2])))
  expect not puzzle.is_solved_by(in_rows(Heap(pen + [Cell { q: 3 }], litter)))
}
