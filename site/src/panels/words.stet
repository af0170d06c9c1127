// What the piglets' cards say, what they say themselves, and what Mum says.
import ../rules/check { Advice }
import ../rules/heap { Heap }
import ../rules/piglet { Piglet }
import ../rules/wish { Want, Wish }

pub fn request(want: Want) -> Text {
  match want {
    :about(:friend, other) => "Touch {other.label}"
    :about(:pillow, other) => "Head on {other.label}’s belly"
    :about(:rival, other) => "Don’t touch {other.label}"
    :about(:no_snout, other) => "Avoid {other.label}’s snout"
    :warmth(0) => "Nobody on my back"
    :warmth(edges) => "Exactly {edges.with_noun("back edge", "back edges")} warm"
  }
}

// The wish has to be one that this heap breaks.
pub fn complaint(wish: Wish, heap: Heap) -> Text {
  match wish.want {
    :about(:friend, other) => "I can’t reach {other.label} from here!"
    :about(:pillow, other) => "I want {other.label}’s belly for my pillow!"
    :about(:rival, other) => "{other.label} is touching me!"
    :about(:no_snout, other) => "Get your wet snout off me, {other.label}!"
    :warmth(wanted) => {
      is_hot = heap.lying(wish.owner) is some(pose) and heap.warmth(pose) > wanted
      if is_hot { "My back is too hot!" } else { "My back is cold!" }
    }
  }
}

// The names go in the order of the litter's cards.
pub fn advice(given: Advice, litter: [Piglet]) -> Text {
  names = listed(litter.filter(piglet => given.starred.has(piglet)))
  match given.remedy {
    :carry_on => "So far, so good."
    :move => "Try moving {names}."
    :unpin => "Try unpinning {names}."
  }
}

fn listed(piglets: [Piglet]) -> Text {
  var text = ""
  for i, piglet in piglets {
    if i > 0 {
      text.add(if i == piglets.size - 1 { " and " } else { ", " })
    }

    text.add(piglet.label)
  }

  text
}
