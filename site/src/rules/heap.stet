// Where each piglet of a litter is, and how they're moved.
import ./hex { Cell, Edge }
import ./piglet { Piglet }
import ./pose { Pose }

// A piglet that's put where there's no room stays there, clambering over the others or the fence,
// so that it can be turned until it fits. Only one that's lying covers cells or touches anyone.
pub type Spot = outside | clambering(Pose) | lying(Pose)

pub fn Spot.pose(self) -> Pose? {
  match self {
    :outside => none
    :clambering(pose) | :lying(pose) => pose
  }
}

fn Spot.blocks(self, pose: Pose) -> Bool { self is :lying(own) and own.overlaps(pose) }

pub type Heap { pub readonly pen: List<Cell>, pub readonly spots: Map<Piglet, Spot> }
  // Whoever is lying down is wholly in the pen, and shares no cell with another who is.
  claim every _, spot in @spots {
    if spot is :lying(pose) { pose.is_within(@pen) }
  }
  claim every piglet, spot in @spots {
    every other, theirs in @spots {
      if piglet != other and spot is :lying(pose) and theirs is :lying(next) {
        not next.overlaps(pose)
      }
    }
  }

// An empty pen, with the litter waiting outside.
pub fn Heap.new(take pen: List<Cell>, litter: [Piglet]) -> Heap {
  Heap { pen, spots: Map.of(litter, piglet => (piglet, Spot.outside)) }
}

pub fn Heap.litter(self) -> List<Piglet> { @spots.keys() }

pub fn Heap.emptied(self) -> Heap { Heap(@pen, @litter()) }

pub fn Heap.spot(self, piglet: Piglet) -> Spot { @spots.get(piglet) else :outside }

pub fn Heap.lying(self, piglet: Piglet) -> Pose? {
  if @spot(piglet) is :lying(pose) { pose } else { none }
}

pub fn Heap.is_full(self) -> Bool {
  claim result == every piglet, _ in @spots { @lying(piglet) is not none }

  @spots.all((_, spot) => spot is :lying(_))
}

pub fn Heap.is_covered(self, cell: Cell) -> Bool {
  claim result == any piglet: Piglet { @lying(piglet) is some(pose) and pose.covers(cell) }

  @spots.any((_, spot) => spot is :lying(pose) and pose.covers(cell))
}

// The edges of this back that have a piglet against them. The fence warms nobody.
pub fn Heap.warm_edges(self, pose: Pose) -> List<Edge> {
  pose.edges(:back).filter(edge => @is_covered(edge.beyond()))
}

pub fn Heap.warmth(self, pose: Pose) -> Int {
  claim result == pose.edges(:back).count(edge => @is_covered(edge.beyond()))

  @warm_edges(pose).size
}

pub fn Heap.has_room(self, piglet: Piglet, pose: Pose) -> Bool {
  spec is_clear = every other: Piglet {
    if other != piglet and @lying(other) is some(theirs) { not theirs.overlaps(pose) }
  }

  claim result == (pose.is_within(@pen) and is_clear)

  pose.is_within(@pen) and @spots.all((other, spot) => other == piglet or not spot.blocks(pose))
}

// Moves a piglet to `target`, or out of the pen if that's none. If that makes room for one that
// was clambering, it lies down.
pub fn Heap.put(edit self, piglet: Piglet, target: Pose?) {
  require @spots.has(piglet)
  claim @pen == old @pen and @spot(piglet).pose() == target
  claim if target is some(pose) and old @has_room(piglet, pose) { @lying(piglet) == pose }

  // Nobody else is moved, and nobody who was lying down is made to get up.
  claim every other: Piglet {
    if other != piglet {
      @spot(other).pose() == old @spot(other).pose()
        and (old @lying(other) is none or @lying(other) == old @lying(other))
    }
  }

  @spots[piglet] = if target is some(pose) { :clambering(pose) } else { :outside }
  prove if target is some(pose) and old @has_room(piglet, pose) { @has_room(piglet, pose) }
  @settle(piglet)
  for other in Piglet.all {
    invariant if target is some(pose) and old @has_room(piglet, pose) { @lying(piglet) == pose }

    @settle(other)
  }
}

fn Heap.settle(edit self, piglet: Piglet) {
  if @spot(piglet) is :clambering(pose) and @has_room(piglet, pose) {
    @spots[piglet] = :lying(pose)
  }
}
