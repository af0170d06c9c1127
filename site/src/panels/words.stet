// What the piglets' cards say, and what they say themselves.
import ../rules/heap { Heap }
import ../rules/wish { Want, Wish }

pub fn request(want: Want) -> Text {
  match want {
    :about(:friend, other) => "Touch {other.label}"
    :about(:pillow, other) => "Head on {other.label}’s belly"
    :about(:rival, other) => "Don’t touch {other.label}"
    :about(:no_snout, other) => "Avoid {other.label}’s snout"
    :warmth(0) => "Nobody on my back"
    :warmth(edges) => "Exactly {edges.with_noun("back edge", "back edges")} warm"
  }
}

// The wish has to be one that this heap breaks.
pub fn complaint(wish: Wish, heap: Heap) -> Text {
  match wish.want {
    :about(:friend, other) => "I can’t reach {other.label} from here!"
    :about(:pillow, other) => "I want {other.label}’s belly for my pillow!"
    :about(:rival, other) => "{other.label} is touching me!"
    :about(:no_snout, other) => "Get your wet snout off me, {other.label}!"
    :warmth(wanted) => {
      is_hot = heap.lying(wish.owner) is some(pose) and heap.warmth(pose) > wanted
      if is_hot { "My back is too hot!" } else { "My back is cold!" }
    }
  }
}
