// Where on its body a piglet feels each wish.
import ./heap { Heap }
import ./hex { Edge }
import ./puzzle { Puzzle }
import ./wish { Wish, a_contact_decides_its_bond, is_contact, some_contact_decides_a_bond }
import ./pose { Pose }

pub type Sensation = snug | chafed | hot | cold
pub data Feeling { sensation: Sensation, edge: Edge }

// A wish for a contact that's missing isn't felt at any edge.
pub fn feelings(wish: Wish, heap: Heap) -> List<Feeling> {
  // Nothing hurts unless the wish is broken, and nothing feels snug unless it's granted.
  claim every feeling in result {
    wish.verdict(heap) == (if feeling.sensation == :snug { :granted } else { :broken })
  }

  // Each edge that a wish is about is marked, in the right way, and no other edge is.
  claim every feeling: Feeling { result.has(feeling) == is_felt(feeling, wish, heap) }

  proof contact_gives_the_verdict(wish, heap)
  match wish.verdict(heap) {
    :waiting => []
    :granted => felt(:snug, touched_edges(wish, heap))
    :broken => hurts(wish, heap)
  }
}

fn hurts(wish: Wish, heap: Heap) -> List<Feeling> {
  proved require wish.verdict(heap) == :broken
  claim every feeling in result { feeling.sensation != :snug }
  claim every feeling: Feeling { result.has(feeling) == is_felt(feeling, wish, heap) }

  proof contact_gives_the_verdict(wish, heap)
  mine = heap.lying(wish.owner) else return []
  touched = touched_edges(wish, heap)
  match wish.want {
    :about(_, _) => felt(:chafed, touched)
    :warmth(wanted) if heap.warmth(mine) > wanted => felt(:hot, touched)
    :warmth(_) => felt(:cold, cold_edges(mine, heap))
  }
}

// With no bare edge, the whole back is too short: the piglet has to curl to get any warmer.
fn cold_edges(pose: Pose, heap: Heap) -> List<Edge> {
  claim every edge: Edge { result.has(edge) == feels_the_cold(edge, pose, heap) }
  claim not result.is_empty()

  back = pose.edges(:back)
  bare = back.filter(edge => not heap.is_covered(edge.beyond()))
  if bare.is_empty() { back } else { bare }
}

fn touched_edges(wish: Wish, heap: Heap) -> List<Edge> {
  claim every edge: Edge {
    result.has(edge)
      == (heap.lying(wish.owner) is some(mine) and match wish.want {
        :about(bond, other) =>
          heap.lying(other) is some(theirs) and is_contact(bond, mine, theirs, edge)
        :warmth(_) => mine.edges(:back).has(edge) and heap.is_covered(edge.beyond())
      })
  }

  mine = heap.lying(wish.owner) else return []
  match wish.want {
    :about(bond, other) => if heap.lying(other) is some(theirs) {
      bond.contacts(mine, theirs)
    } else {
      []
    }
    :warmth(_) => heap.warm_edges(mine)
  }
}

fn felt(sensation: Sensation, edges: [Edge]) -> List<Feeling> {
  claim every feeling: Feeling {
    result.has(feeling) == (feeling.sensation == sensation and edges.has(feeling.edge))
  }

  edges.map(edge => Feeling { sensation, edge })
}

spec fn is_felt(feeling: Feeling, wish: Wish, heap: Heap) -> Bool {
  mine = heap.lying(wish.owner) else return false
  match wish.want {
    :about(bond, other) => heap.lying(other) is some(theirs)
      and is_contact(bond, mine, theirs, feeling.edge)
      and feeling.sensation == (if bond.is_fond { :snug } else { :chafed })
    :warmth(wanted) => {
      is_warm = mine.edges(:back).has(feeling.edge) and heap.is_covered(feeling.edge.beyond())
      match feeling.sensation {
        :snug => is_warm and heap.warmth(mine) == wanted
        :hot => is_warm and heap.warmth(mine) > wanted
        :cold => feels_the_cold(feeling.edge, mine, heap)
          and heap.warmth(mine) < wanted
          and wish.verdict(heap) == :broken
        :chafed => false
      }
    }
  }
}

spec fn feels_the_cold(edge: Edge, pose: Pose, heap: Heap) -> Bool {
  opaque

  is_all_warm = every other in pose.edges(:back) { heap.is_covered(other.beyond()) }
  pose.edges(:back).has(edge) and (is_all_warm or not heap.is_covered(edge.beyond()))
}

// A player is never left guessing where it hurts. Only a missed friend or pillow has no edge to
// mark, and the page draws a daydream for those.
pub proof fn a_complaint_shows_somewhere(puzzle: Puzzle, wish: Wish, heap: Heap) {
  require puzzle.wishes.has(wish) and wish.verdict(heap) == :broken
  require not (wish.want is :about(bond, _) and bond.is_fond)
  claim not feelings(wish, heap).is_empty()

  mine = heap.lying(wish.owner) else return
  prove wish.verdict(puzzle.answer) == :granted
  match wish.want {
    :about(bond, other) => if heap.lying(other) is some(theirs) {
      prove if other == wish.owner { bond == :no_snout }
      prove other != wish.owner
      some_contact_decides_a_bond(bond, mine, theirs)
      prove every edge: Edge {
        if is_contact(bond, mine, theirs, edge) {
          feelings(wish, heap).has(Feeling { sensation: :chafed, edge })
        }
      }
    }
    :warmth(wanted) => {
      prove wanted >= 0
      prove not hurts(wish, heap).is_empty()
    }
  }
}

proof fn contact_gives_the_verdict(wish: Wish, heap: Heap) {
  claim every edge: Edge {
    if wish.want is :about(bond, other)
        and heap.lying(wish.owner) is some(mine)
        and heap.lying(other) is some(theirs)
        and is_contact(bond, mine, theirs, edge) {
      wish.verdict(heap) == (if bond.is_fond { :granted } else { :broken })
    }
  }

  if wish.want is :about(bond, other)
      and heap.lying(wish.owner) is some(mine)
      and heap.lying(other) is some(theirs) {
    prove every edge: Edge {
      if is_contact(bond, mine, theirs, edge) { bond.holds(mine, theirs) == bond.is_fond }
    } by {
      a_contact_decides_its_bond(bond, mine, theirs, edge)
    }
  }
}
