// A card for each piglet, which lists its wishes and how each one stands.
import icons { Icon }
import ../game
import ../hand
import ../moods
import ../mum
import ../rules/piglet { Piglet }
import ../rules/wish { Wish }
import ../scene/badge { BadgeIcon }
import ../scene/figure { Portrait }
import ../second_click
import ../viewport
import ./words

pub view Cards() {
  task show_selected {
    restart on game.selected, viewport.size

    // Scrolling the page would take the pen out from under the pointer.
    if viewport.is_scrolling() { return }
    Window.scroll_into_view("card-{game.selected.name}")
  }

  <ul class="cards" aria-label="Wishes">
    for piglet in game.litter { <Card piglet={piglet}/> }
  </ul>
}

view Card(piglet: Piglet) {
  live wishes = game.puzzle.wishes.filter(wish => wish.owner == piglet)
  live is_pinned = game.heap.pins.has(piglet)
  live is_starred = mum.starred.has(piglet)

  <li id="card-{piglet.name}" class="wish-card coat-{piglet.name}">
    <Portrait piglet={piglet} mood={moods.mood_of(piglet)}/>
    <button
      class="plain"
      aria-pressed={piglet == game.selected}
      data-allow-double-press={second_click.allowance}
      on.click={hand.choose(piglet)}
    >
      {piglet.label}
    </button>
    if @is_pinned or @is_starred {
      <BadgeIcon piglet={piglet} is_pinned={@is_pinned} is_starred={@is_starred}/>
    }
    <ul>
      for i, wish in @wishes key i { <WishLine wish={wish}/> }
      if @wishes.is_empty() { <li class="easygoing">"Happy anywhere"</li> }
    </ul>
  </li>
}

view WishLine(wish: Wish) {
  live verdict = wish.verdict(hand.heap)
  live names_selected = wish.want is :about(_, other) and other == game.selected

  <li class="wish {@verdict.name}" class.names-selected={@names_selected}>
    <span class="verdict" role="img" aria-label={@verdict.name}>
      if @verdict != :waiting {
        <Icon name={if @verdict == :granted { icons.check } else { icons.x }}/>
      }
    </span>
    <span>
      {words.request(wish.want)}
      if wish.want is :warmth(_)
          and @verdict != :granted
          and hand.heap.lying(wish.owner) is some(pose) {
        " "
        <small>"(now {hand.heap.warmth(pose)})"</small>
      }
    </span>
  </li>
}
