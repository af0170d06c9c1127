// Where on its body a piglet feels each wish.
import ./heap { Heap }
import ./hex { Edge }
import ./wish { Wish }

pub type Sensation = snug | chafed | hot | cold
pub data Feeling { sensation: Sensation, edge: Edge }

// A wish for a contact that's missing isn't felt at any edge.
pub fn feelings(wish: Wish, heap: Heap) -> List<Feeling> {
  // Nothing hurts unless the wish is broken, and nothing feels snug unless it's granted.
  claim every feeling in result {
    wish.verdict(heap) == (if feeling.sensation == :snug { :granted } else { :broken })
  }

  match wish.verdict(heap) {
    :waiting => []
    :granted => felt(:snug, touched_edges(wish, heap))
    :broken => hurts(wish, heap)
  }
}

fn hurts(wish: Wish, heap: Heap) -> List<Feeling> {
  claim every feeling in result { feeling.sensation != :snug }

  mine = heap.lying(wish.owner) else return []
  touched = touched_edges(wish, heap)
  match wish.want {
    :about(_, _) => felt(:chafed, touched)
    :warmth(wanted) if touched.size > wanted => felt(:hot, touched)
    :warmth(_) => {
      // With no bare edge, the back is too short: the piglet has to curl to get any warmer.
      bare = mine.edges(:back).filter(edge => not touched.has(edge))
      felt(:cold, if bare.is_empty() { touched } else { bare })
    }
  }
}

fn touched_edges(wish: Wish, heap: Heap) -> List<Edge> {
  mine = heap.lying(wish.owner) else return []
  match wish.want {
    :about(bond, other) => if heap.lying(other) is some(theirs) {
      bond.contacts(mine, theirs)
    } else {
      []
    }
    :warmth(_) => heap.warm_edges(mine)
  }
}

fn felt(sensation: Sensation, edges: [Edge]) -> List<Feeling> {
  edges.map(edge => Feeling { sensation, edge })
}
