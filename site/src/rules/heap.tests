import ./samples { eastward, empty_pen }

test "a piglet clambers over the fence until it's turned to fit" {
  var heap = empty_pen()
  heap.put(:pip, eastward(2, 0))
  expect heap.spot(:pip) == :clambering(eastward(2, 0))
  expect not heap.is_covered(Cell { q: 2 })
  heap.put(:pip, eastward(2, 0).turn(1))
  expect heap.is_covered(Cell { q: 2 })
}

test "when room is made, just one of two clambering piglets gets it" {
  var heap = empty_pen()
  for piglet in heap.litter() { heap.put(piglet, eastward(0, 0)) }
  expect heap.litter().filter(piglet => heap.lying(piglet) is not none) == [:clover]
  heap.put(:clover, none)
  expect heap.litter().filter(piglet => heap.lying(piglet) is not none) == [:dot]
}

test "a piglet is never in its own way" {
  var heap = empty_pen()
  heap.put(:pip, eastward(0, 0))
  heap.put(:pip, eastward(1, 0))
  expect heap.lying(:pip) == eastward(1, 0)
}

test "the heap is full only when everyone is lying down" {
  var heap = empty_pen()
  heap.put(:clover, eastward(0, -1))
  heap.put(:pip, eastward(0, 0))
  expect not heap.is_full()
  heap.put(:dot, eastward(0, 0))
  expect not heap.is_full()
  heap.put(:dot, eastward(0, 1))
  expect heap.is_full()
}

test "warmth counts edges, and not cells or piglets" {
  var heap = empty_pen()
  heap.put(:clover, eastward(-1, 0))
  for (q, warmth) in [(-1, 4), (0, 4), (1, 2)] {
    heap.put(:pip, eastward(i32(q), -1))
    expect heap.warm_edges(eastward(-1, 0)).size == warmth
  }

  // Pip's own back is against the fence.
  expect heap.warm_edges(eastward(1, -1)).is_empty()
}

test "only the pinned stay when the rest are sent out, though a clamberer could lie down" {
  var heap = empty_pen(), wanted = empty_pen()
  heap.put(:clover, eastward(0, 0))
  heap.put(:dot, eastward(0, 0))
  heap.put(:pip, eastward(0, 1))
  heap.toggle_pin(:pip)
  wanted.put(:pip, eastward(0, 1))
  expect heap.only_pinned() != wanted and heap.only_pinned().without_pins() == wanted
  wanted.toggle_pin(:pip)
  expect heap.only_pinned() == wanted
}

test "the order in which piglets were pinned makes no difference" {
  var one = empty_pen()
  one.put(:dot, eastward(0, 0))
  one.put(:pip, eastward(0, 1))
  var other = copy one
  for piglet in [Piglet.dot, Piglet.pip] { one.toggle_pin(piglet) }
  for piglet in [Piglet.pip, Piglet.dot] { other.toggle_pin(piglet) }
  expect one == other
}

test "a swap trades spots, and a clamberer doesn't slip into either meanwhile" {
  var heap = empty_pen()
  heap.put(:clover, eastward(0, 0))
  heap.put(:dot, eastward(0, 0).curl())
  heap = heap.swapped(:clover, :pip)
  expect heap.litter().map(piglet => heap.spot(piglet))
    == [:outside, :lying(eastward(0, 0)), :clambering(eastward(0, 0).curl())]
  heap = heap.swapped(:pip, :dot)
  expect heap.litter().map(piglet => heap.spot(piglet))
    == [:outside, :clambering(eastward(0, 0).curl()), :lying(eastward(0, 0))]
}
