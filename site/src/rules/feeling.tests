import ./samples { eastward, empty_pen }

test "a straight back that wants five warm edges is cold all over, even with all four covered" {
  var heap = empty_pen()
  heap.put(:clover, eastward(-1, 0))
  heap.put(:pip, eastward(0, -1))
  wish = Wish { owner: :clover, want: :warmth(5) }
  expect heap.warmth(eastward(-1, 0)) == 4 and wish.verdict(heap) == :broken
  expect feelings(wish, heap)
    == eastward(-1, 0).edges(:back).map(edge => Feeling { sensation: :cold, edge })
}
