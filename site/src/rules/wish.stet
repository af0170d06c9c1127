// What piglets wish for, and when a wish is granted or broken.
import ./heap { Heap }
import ./hex { Cell, Edge, border, directions }
import ./piglet { Piglet }
import ./pose { Pose, edges_lead_outward }

// How one piglet feels about another. Each is about a kind of contact, wanted or not.
pub table Bond | is_fond: Bool {
  friend       | true
  pillow       | true
  rival        | false
  no_snout     | false
}

pub type Want = about(Bond, Piglet) | warmth(Int)
pub data Wish { owner: Piglet, want: Want }

// A wish is waiting if it isn't true yet, but may depend on a piglet that has yet to lie down.
pub type Verdict = waiting | granted | broken

pub fn Bond.holds(self, mine: Pose, theirs: Pose) -> Bool {
  claim result == is_honored(self, mine, theirs)

  match self {
    :friend => mine.touches(theirs)
    :pillow => theirs.edges(:belly).any(edge => edge.beyond() == mine.head())
    :rival => not mine.touches(theirs)
    :no_snout => not theirs.edges(:snout).any(edge => mine.covers(edge.beyond()))
  }
}

// The edges of `mine` that have the contact which this bond is about.
pub fn Bond.contacts(self, mine: Pose, theirs: Pose) -> List<Edge> {
  claim every edge: Edge { result.has(edge) == is_contact(self, mine, theirs, edge) }

  border(mine.cells()).filter(edge => match self {
    :friend | :rival => theirs.covers(edge.beyond())
    :pillow => edge.cell == mine.head() and theirs.edges(:belly).has(edge.reversed())
    :no_snout => theirs.edges(:snout).has(edge.reversed())
  })
}

pub fn Wish.verdict(self, heap: Heap) -> Verdict {
  claim (result == :granted) == is_true(self, heap)
  claim if heap.lying(@owner) is none { result == :waiting }

  // Once everyone that it could depend on is lying down, a wish is decided one way or the other.
  claim if heap.lying(@owner) is not none {
    match @want {
      :about(_, other) => (result == :waiting) == (heap.lying(other) is none)
      :warmth(wanted) => (result == :waiting) == may_yet_warm_up(heap, @owner, wanted)
    }
  }

  mine = heap.lying(@owner) else return :waiting
  match @want {
    :about(bond, other) => {
      theirs = heap.lying(other) else return :waiting
      if bond.holds(mine, theirs) { :granted } else { :broken }
    }
    :warmth(wanted) => judge_warmth(heap, mine, wanted)
  }
}

fn judge_warmth(heap: Heap, pose: Pose, wanted: Int) -> Verdict {
  warmth = heap.warmth(pose)
  if warmth == wanted { return :granted }

  // A latecomer could cover more of a cold back, but never the part that's against the fence.
  coverable = pose.edges(:back).count(edge => heap.pen.has(edge.beyond()))
  if warmth < wanted <= coverable and not heap.is_full() { :waiting } else { :broken }
}

// What it means for each kind of wish to be true.
spec fn is_true(wish: Wish, heap: Heap) -> Bool {
  mine = heap.lying(wish.owner) else return false
  match wish.want {
    :warmth(wanted) => heap.warmth(mine) == wanted
    :about(bond, other) => heap.lying(other) is some(theirs) and is_honored(bond, mine, theirs)
  }
}

spec fn is_honored(bond: Bond, mine: Pose, theirs: Pose) -> Bool {
  opaque

  match bond {
    :friend => mine.touches(theirs)
    :rival => not mine.touches(theirs)
    :pillow => any edge in theirs.edges(:belly) { edge.beyond() == mine.head() }
    :no_snout => every edge in theirs.edges(:snout) { not mine.covers(edge.beyond()) }
  }
}

// Whether this edge of `mine` is where it has the contact that the bond is about.
pub spec fn is_contact(bond: Bond, mine: Pose, theirs: Pose, edge: Edge) -> Bool {
  mine.covers(edge.cell) and not mine.covers(edge.beyond()) and match bond {
    :friend | :rival => theirs.covers(edge.beyond())
    :pillow => edge.cell == mine.head() and theirs.edges(:belly).has(edge.reversed())
    :no_snout => theirs.edges(:snout).has(edge.reversed())
  }
}

// The back is too cold, someone has yet to lie down, and the fence leaves it enough edges.
spec fn may_yet_warm_up(heap: Heap, piglet: Piglet, wanted: Int) -> Bool {
  mine = heap.lying(piglet) else return false
  not heap.is_full()
    and heap.warmth(mine) < wanted <= mine.edges(:back).count(edge => heap.pen.has(edge.beyond()))
}

// Whether `later` is what `now` becomes if more piglets lie down, and nobody else stirs.
spec fn grows_into(now: Heap, later: Heap) -> Bool {
  later.pen == now.pen and every piglet: Piglet {
    later.spots.has(piglet) == now.spots.has(piglet)
      and (now.lying(piglet) is none or later.lying(piglet) == now.lying(piglet))
  }
}

// No piglet complains too soon: a broken wish can't come true, wherever the others lie down.
pub proof fn no_latecomer_mends_a_broken_wish(wish: Wish, now: Heap, later: Heap) {
  require grows_into(now, later) and wish.verdict(now) == :broken
  claim wish.verdict(later) != :granted

  if wish.want is :warmth(wanted) and now.lying(wish.owner) is some(pose) {
    latecomers_only_add_warmth(pose, now, later)
  }
}

proof fn latecomers_only_add_warmth(pose: Pose, now: Heap, later: Heap) {
  require grows_into(now, later)
  claim now.warmth(pose) <= later.warmth(pose)
  claim later.warmth(pose) <= pose.edges(:back).count(edge => now.pen.has(edge.beyond()))
  claim if now.is_full() { later.warmth(pose) == now.warmth(pose) }

  prove every cell: Cell {
    if now.is_covered(cell) { later.is_covered(cell) }
  }

  prove every cell: Cell {
    if later.is_covered(cell) { now.pen.has(cell) }
  }

  if now.is_full() {
    prove every piglet: Piglet { now.lying(piglet) == later.lying(piglet) }
    prove every cell: Cell { now.is_covered(cell) == later.is_covered(cell) }
  }
}

// A contact honors a fond bond, and breaks any other.
pub proof fn a_contact_decides_its_bond(bond: Bond, mine: Pose, theirs: Pose, edge: Edge) {
  require is_contact(bond, mine, theirs, edge)
  claim bond.holds(mine, theirs) == bond.is_fond

  prove directions.has(edge.direction) and mine.cells().has(edge.cell)
  prove if theirs.covers(edge.beyond()) { mine.touches(theirs) }
}

// Nothing but a contact does.
pub proof fn some_contact_decides_a_bond(bond: Bond, mine: Pose, theirs: Pose) {
  require not mine.overlaps(theirs) and bond.holds(mine, theirs) == bond.is_fond
  claim any edge: Edge { is_contact(bond, mine, theirs, edge) }

  match bond {
    :friend | :rival => prove every cell in mine.cells() {
      every direction in directions {
        if theirs.covers(cell.step(direction)) {
          is_contact(bond, mine, theirs, Edge { cell, direction })
        }
      }
    }
    :pillow => {
      edges_lead_outward(theirs, :belly)
      prove every edge in theirs.edges(:belly) {
        if edge.beyond() == mine.head() { is_contact(bond, mine, theirs, edge.reversed()) }
      }
    }
    :no_snout => {
      edges_lead_outward(theirs, :snout)
      prove every edge in theirs.edges(:snout) {
        if mine.covers(edge.beyond()) { is_contact(bond, mine, theirs, edge.reversed()) }
      }
    }
  }
}
