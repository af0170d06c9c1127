// Small pens and poses that the tests of the rules share.
import ./heap { Heap }
import ./hex { Cell }
import ./pose { Pose }

// Three rows of five cells, round the origin, for Clover, Pip and Dot.
pub fn empty_pen() -> Heap {
  var pen = List<Cell>()
  for r in -1..=1 {
    for q in -2..=2 { pen.push(Cell { q: i32(q), r: i32(r) }) }
  }

  Heap(pen, [:clover, :pip, :dot])
}

// Straight, with the snout to the east and the belly to the south.
pub fn eastward(q: i32, r: i32) -> Pose { Pose { waist: Cell { q, r } } }
