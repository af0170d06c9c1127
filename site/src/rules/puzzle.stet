// A puzzle is a pen, a litter and its wishes, along with a heap that shows that it can be solved.
import ./heap { Heap }
import ./hex { Edge }
import ./piglet { Piglet }
import ./pose { Part }
import ./wish { Wish }

pub type Puzzle { pub readonly answer: Heap, pub readonly wishes: List<Wish> }
  // All wishes are drawn from one heap that really fits.
  claim @answer.is_full()
  claim every wish in @wishes { wish.verdict(@answer) == :granted }

// Gives none unless the answer grants every wish, so whatever proposes them needs no proof.
pub fn Puzzle.of(take answer: Heap, take wishes: List<Wish>) -> Puzzle? {
  spec are_granted = every wish in old wishes { wish.verdict(old answer) == :granted }
  claim (result is not none) == (old answer.is_full() and are_granted)
  claim if result is some(puzzle) {
    identical(puzzle.answer, old answer) and puzzle.wishes == old wishes
  }

  if not answer.is_full() or wishes.any(wish => wish.verdict(answer) != :granted) { return none }
  Puzzle { answer, wishes }
}

pub fn Puzzle.is_solved_by(self, heap: Heap) -> Bool {
  spec are_granted = every wish in @wishes { wish.verdict(heap) == :granted }
  claim result == (heap.has_pen_and_litter_of(@answer) and heap.is_full() and are_granted)

  heap.is_full()
    and heap.has_pen_and_litter_of(@answer)
    and @wishes.all(wish => wish.verdict(heap) == :granted)
}

pub fn Puzzle.broken_wishes(self, heap: Heap) -> List<Wish> {
  // A piglet complains only about a wish that is currently broken, and about each of those.
  claim every wish in result { @wishes.has(wish) and wish.verdict(heap) == :broken }
  claim every wish in @wishes {
    if wish.verdict(heap) == :broken { result.has(wish) }
  }

  claim if @is_solved_by(heap) { result.is_empty() }

  @wishes.filter(wish => wish.verdict(heap) == :broken)
}

// The edges of each belly, or each snout, that this piglet's wishes name.
pub fn Puzzle.named_edges(self, owner: Piglet, part: Part, heap: Heap) -> List<Edge> {
  claim every edge: Edge {
    result.has(edge) == any other: Piglet {
      heap.lying(other) is some(pose) and pose.edges(part).has(edge) and match part {
        :belly => @wishes.has(Wish { owner, want: :about(:pillow, other) })
        :snout => @wishes.has(Wish { owner, want: :about(:no_snout, other) })
        :back | :tail => false
      }
    }
  }

  @wishes
    .filter_map(wish => match (wish.want, part) {
      (:about(:pillow, other), :belly) | (:about(:no_snout, other), :snout)
        if wish.owner == owner => heap.lying(other)
      else => none
    })
    .flat_map(pose => pose.edges(part))
}
