// Where each piglet of a litter is, which are pinned there, and how the rest are moved.
import ./hex { Cell, Edge }
import ./piglet { Piglet }
import ./pose { Pose }

// A piglet that's put where there's no room stays there, clambering over the others or the fence,
// so that it can be turned until it fits. Only one that's lying covers cells or touches anyone.
pub type Spot = outside | clambering(Pose) | lying(Pose)

pub fn Spot.pose(self) -> Pose? {
  match self {
    :outside => none
    :clambering(pose) | :lying(pose) => pose
  }
}

fn Spot.blocks(self, pose: Pose) -> Bool { self is :lying(own) and own.overlaps(pose) }

// This and `settle` take a heap's parts, since they're used while a move is only half made.
fn fits(pen: [Cell], spots: Map<Piglet, Spot>, piglet: Piglet, pose: Pose) -> Bool {
  pose.is_within(pen) and spots.all((other, spot) => other == piglet or not spot.blocks(pose))
}

pub type Heap {
  pub readonly pen: List<Cell>,
  pub readonly spots: Map<Piglet, Spot>,
  pub readonly pins: Set<Piglet> = Set(),
}
  // Whoever is lying down is wholly in the pen, and shares no cell with another who is.
  claim are_within(@pen, @spots) and are_apart(@spots)
  // Nobody is left clambering where there's room to lie down, whoever's move made that room.
  claim every piglet: Piglet { is_settled(@pen, @spots, piglet) }
  // Whoever is pinned is lying down.
  claim every piglet: Piglet {
    not @pins.has(piglet) or @spots.get(piglet) is some(:lying(_))
  }

spec fn are_within(pen: [Cell], spots: Map<Piglet, Spot>) -> Bool {
  every _, spot in spots {
    if spot is :lying(pose) { pose.is_within(pen) }
  }
}

spec fn are_apart(spots: Map<Piglet, Spot>) -> Bool {
  every piglet, spot in spots {
    every other, theirs in spots {
      if piglet != other and spot is :lying(pose) and theirs is :lying(next) {
        not next.overlaps(pose)
      }
    }
  }
}

spec fn is_settled(pen: [Cell], spots: Map<Piglet, Spot>, piglet: Piglet) -> Bool {
  not (spots.get(piglet) is some(:clambering(pose)) and fits(pen, spots, piglet, pose))
}

// An empty pen, with the litter waiting outside.
pub fn Heap.new(take pen: List<Cell>, litter: [Piglet]) -> Heap {
  claim result.pen == old pen
  claim every piglet: Piglet {
    result.spots.has(piglet) == litter.has(piglet) and result.spot(piglet) == :outside
  }

  Heap { pen, spots: Map.of(litter, piglet => (piglet, Spot.outside)) }
}

pub fn Heap.litter(self) -> List<Piglet> { @spots.keys() }

pub fn Heap.has_pen_and_litter_of(self, other: Heap) -> Bool {
  spec is_same_litter = every piglet: Piglet { @spots.has(piglet) == other.spots.has(piglet) }
  claim result == (@pen == other.pen and is_same_litter)

  @pen == other.pen and Piglet.all.all(piglet => @spots.has(piglet) == other.spots.has(piglet))
}

pub fn Heap.emptied(self) -> Heap {
  claim result.has_pen_and_litter_of(self)
  claim every piglet: Piglet { result.spot(piglet) == :outside }

  Heap(copy @pen, @litter())
}

// What's left when everyone who isn't pinned has been sent out.
pub fn Heap.only_pinned(self) -> Heap {
  claim result.has_pen_and_litter_of(self) and identical(result.pins, @pins)
  claim every piglet: Piglet {
    result.spot(piglet) == (if @pins.has(piglet) { @spot(piglet) } else { :outside })
  }

  spots = Map.of(@litter(), it => (it, if @pins.has(it) { @spot(it) } else { Spot.outside }))
  Heap { ..self, spots }
}

pub fn Heap.without_pins(self) -> Heap { Heap { ..self, pins: Set() } }

pub fn Heap.toggle_pin(edit self, piglet: Piglet) {
  require @lying(piglet) is not none
  claim identical(@pen, old @pen) and identical(@spots, old @spots)
  claim every other: Piglet {
    (@pins.has(other) != old @pins.has(other)) == (other == piglet)
  }

  if @pins.has(piglet) { @pins.swap_remove(piglet) } else { @pins.add(piglet) }
}

pub fn Heap.spot(self, piglet: Piglet) -> Spot { @spots.get(piglet) else :outside }

pub fn Heap.lying(self, piglet: Piglet) -> Pose? {
  if @spot(piglet) is :lying(pose) { pose } else { none }
}

// Whether everyone who was lying down in `earlier` lies in just the same way here.
pub fn Heap.keeps(self, earlier: Heap) -> Bool {
  claim result == every piglet: Piglet {
    if earlier.lying(piglet) is some(pose) { @lying(piglet) == pose }
  }

  Piglet.all.all(piglet => earlier.lying(piglet) is none or @lying(piglet) == earlier.lying(piglet))
}

// Whether everyone who was pinned in `earlier` lies in just the same way here.
pub fn Heap.keeps_pinned(self, earlier: Heap) -> Bool {
  claim result == every piglet: Piglet {
    if earlier.pins.has(piglet) { @lying(piglet) == earlier.lying(piglet) }
  }

  Piglet.all.all(piglet => not earlier.pins.has(piglet) or @lying(piglet) == earlier.lying(piglet))
}

pub fn Heap.is_full(self) -> Bool {
  claim result == every piglet, _ in @spots { @lying(piglet) is not none }

  @spots.all((_, spot) => spot is :lying(_))
}

pub fn Heap.is_covered(self, cell: Cell) -> Bool {
  claim result == any piglet: Piglet { @lying(piglet) is some(pose) and pose.covers(cell) }

  @spots.any((_, spot) => spot is :lying(pose) and pose.covers(cell))
}

pub fn Heap.lying_on(self, cell: Cell) -> Piglet? {
  claim (result is not none) == @is_covered(cell)
  claim if result is some(piglet) { @lying(piglet) is some(pose) and pose.covers(cell) }

  Piglet.all.first_where(piglet => @lying(piglet) is some(pose) and pose.covers(cell))
}

// The edges of this back that have a piglet against them. The fence warms nobody.
pub fn Heap.warm_edges(self, pose: Pose) -> List<Edge> {
  pose.edges(:back).filter(edge => @is_covered(edge.beyond()))
}

pub fn Heap.warmth(self, pose: Pose) -> Int {
  claim result == pose.edges(:back).count(edge => @is_covered(edge.beyond()))

  @warm_edges(pose).size
}

pub fn Heap.has_room(self, piglet: Piglet, pose: Pose) -> Bool {
  spec is_clear = every other: Piglet {
    if other != piglet and @lying(other) is some(theirs) { not theirs.overlaps(pose) }
  }

  claim result == (pose.is_within(@pen) and is_clear)

  fits(@pen, @spots, piglet, pose)
}

// Moves a piglet to `target`, or out of the pen if that's none. If that makes room for one that
// was clambering, it lies down.
pub fn Heap.put(edit self, piglet: Piglet, target: Pose?) {
  require @spots.has(piglet) and not @pins.has(piglet)
  claim identical(@pins, old @pins)
  claim @has_pen_and_litter_of(old self) and @spot(piglet).pose() == target
  claim if target is some(pose) and old @has_room(piglet, pose) { @lying(piglet) == pose }

  // Nobody else is moved, and nobody who was lying down is made to get up.
  claim every other: Piglet {
    if other != piglet {
      @spot(other).pose() == old @spot(other).pose()
        and (old @lying(other) is none or @lying(other) == old @lying(other))
    }
  }

  @spots[piglet] = if target is some(pose) { :clambering(pose) } else { :outside }
  spec moved = @spots
  settle(@pen, edit @spots, piglet)
  for at, other in Piglet.all {
    invariant are_within(@pen, @spots) and are_apart(@spots) and only_lie_down(moved, @spots)
    invariant if target is some(pose) and old @has_room(piglet, pose) {
      @spots.get(piglet) == :lying(pose)
    }

    invariant every earlier in Piglet.all[..at] { is_settled(@pen, @spots, earlier) }

    settle(@pen, edit @spots, other)
  }
}

spec fn only_lie_down(before: Map<Piglet, Spot>, after: Map<Piglet, Spot>) -> Bool {
  every piglet: Piglet {
    after.get(piglet) == before.get(piglet)
      or (before.get(piglet) is some(:clambering(pose)) and after.get(piglet) == :lying(pose))
  }
}

fn settle(pen: [Cell], edit spots: Map<Piglet, Spot>, piglet: Piglet) {
  proved require are_within(pen, spots) and are_apart(spots)
  claim are_within(pen, spots) and are_apart(spots) and only_lie_down(old spots, spots)
  claim every other: Piglet {
    if other == piglet or is_settled(pen, old spots, other) { is_settled(pen, spots, other) }
  }

  if spots.get(piglet) is some(:clambering(pose)) and fits(pen, spots, piglet, pose) {
    spots[piglet] = :lying(pose)
  }
}

// Each takes the other's spot just as it is. All piglets have the same shape, so that makes no room
// and takes none.
pub fn Heap.swapped(self, one: Piglet, other: Piglet) -> Heap {
  require @spots.has(one) and not @pins.has(one)
  require @spots.has(other) and not @pins.has(other)
  claim result.has_pen_and_litter_of(self) and identical(result.pins, @pins)
  claim result.spot(one) == @spot(other) and result.spot(other) == @spot(one)

  // Nobody else changes, and the same cells are covered.
  claim every piglet: Piglet {
    piglet == one or piglet == other or result.spot(piglet) == @spot(piglet)
  }

  claim every cell: Cell { result.is_covered(cell) == @is_covered(cell) }

  var spots = @spots
  spots[one] = @spot(other)
  spots[other] = @spot(one)
  Heap { ..self, spots }
}

pub proof fn swapping_again_gives_the_heap_back(heap: Heap, one: Piglet, other: Piglet) {
  require heap.spots.has(one) and not heap.pins.has(one)
  require heap.spots.has(other) and not heap.pins.has(other)
  claim heap.swapped(one, other).swapped(one, other) == heap
  claim heap.swapped(one, other).swapped(other, one) == heap
}
