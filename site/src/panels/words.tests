import ../rules/samples { eastward, empty_pen }

test request {
  :about(:friend, :pip)    => "Touch Pip"
  :about(:pillow, :dot)    => "Head on Dot’s belly"
  :about(:rival, :fig)     => "Don’t touch Fig"
  :about(:no_snout, :otis) => "Avoid Otis’s snout"
  :warmth(0)               => "Nobody on my back"
  :warmth(1)               => "Exactly 1 back edge warm"
  :warmth(5)               => "Exactly 5 back edges warm"
}

// Clover lies along the bottom row. Pip covers two edges of her back and pokes her with his
// snout, and Dot is out of reach along the top.
fn clover_says(want: Want) -> Text {
  var heap = empty_pen()
  heap.put(:clover, eastward(0, 1))
  heap.put(:pip, eastward(-1, 0))
  heap.put(:dot, eastward(0, -1))
  wish = Wish { owner: :clover, want }
  expect wish.verdict(heap) == :broken
  complaint(wish, heap)
}

test clover_says {
  :about(:friend, :dot)   => "I can’t reach Dot from here!"
  :about(:pillow, :pip)   => "I want Pip’s belly for my pillow!"
  :about(:rival, :pip)    => "Pip is touching me!"
  :about(:no_snout, :pip) => "Get your wet snout off me, Pip!"
  :warmth(1)              => "My back is too hot!"
  :warmth(3)              => "My back is cold!"
}

test "Mum names piglets in the order of their cards" {
  litter: List<Piglet> = [:dot, :pip, :truffle, :mabel]
  one = Advice { remedy: :move, starred: [:dot], plan: empty_pen() }
  expect advice(one, litter) == "Try moving Dot."
  expect advice(Advice { ..one, starred: [:truffle, :pip] }, litter)
    == "Try moving Pip and Truffle."
  three = Advice { ..one, remedy: :unpin, starred: [:mabel, :dot, :pip] }
  expect advice(three, litter) == "Try unpinning Dot, Pip and Mabel."
}
