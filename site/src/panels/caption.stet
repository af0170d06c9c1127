// The words above the pen: which night it is, and whatever most needs saying.
import ../game
import ../hand
import ../journey
import ../moods
import ../mum
import ../rules/level
import ./words

// In each of these, the selected piglet comes first.
live loudest = moods.complaints.min_by(wish => wish.owner != game.selected)

live clamberer = game.litter
  .filter(piglet => hand.heap.spot(piglet) is :clambering(_))
  .min_by(piglet => piglet != game.selected)

live granted = game.puzzle.wishes.count(wish => wish.verdict(hand.heap) == :granted)

pub view Caption() {
  live wishes = game.puzzle.wishes.size.with_noun("wish", "wishes")

  <div class="caption">
    <p class="tally">"{game.level.heading()} · {@granted} of {@wishes} granted"</p>
    <h2>{game.level.title()}</h2>
    <p class="message" role="status">
      if game.is_swapping {
        <strong class="prompt">"Swap {game.selected.label} with whom?"</strong>
      } else if game.refused is some(piglet) {
        <span>"{piglet.label} is pinned."</span>
      } else if moods.is_asleep {
        <span class="goodnight">"Shh… the whole heap is snoring."</span>
      } else if mum.is_taking_a_while {
        "Mum is thinking…"
      } else if mum.advice is some(advice) {
        <strong class="advice">{words.advice(advice, game.litter)}</strong>
      } else if game.tucked_in is some(piglet) {
        "Mum nudges {piglet.label} into a good spot."
      } else if @clamberer is some(piglet) {
        "{piglet.label} can’t lie down there. Turn, curl or move until there’s room."
      } else if @loudest is some(wish) {
        <span class="complaint coat-{wish.owner.name}">
          <b>"{wish.owner.label}: "</b>
          "“{words.complaint(wish, hand.heap)}”"
        </span>
      } else {
        {level.tip(game.level)}
      }
      if moods.is_asleep {
        <button class="primary" on.click={journey.go_on()}>
          if journey.next_night is none { "Another litter" } else { "Next night" }
        </button>
      }
    </p>
  </div>
}
