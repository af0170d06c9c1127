// How the piglets feel about the heap that's on show.
import ./game
import ./hand
import ./rules/feeling { feelings }
import ./rules/hex { Edge }
import ./rules/piglet { Piglet }
import ./scene/figure { Mood }

pub live complaints = game.puzzle.broken_wishes(hand.heap)
pub live is_asleep = game.puzzle.is_solved_by(hand.heap)

// A sleeping heap is out of reach, and shows snores in place of names, except during Swap's prompt,
// and until a press that began then has ended.
pub live is_hushed = @is_asleep and not game.is_swapping and not hand.is_pressing

pub fn sore_edges(piglet: Piglet) -> List<Edge> {
  @complaints
    .filter(wish => wish.owner == piglet)
    .flat_map(wish => feelings(wish, hand.heap))
    .map(feeling => feeling.edge)
}

pub fn mood_of(piglet: Piglet) -> Mood {
  if @is_asleep { return :asleep }
  if hand.heap.lying(piglet) is none { return :awake }
  if @complaints.any(wish => wish.owner == piglet) { :cross } else { :content }
}
