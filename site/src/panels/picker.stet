// The dialog for choosing what to play.
import widgets/dialog
import ../game
import ../journey
import ../rules/level { Level, last_night }

pub view Picker(on.close) {
  var today = journey.todays_heap()

  <dialog.Dialog class="picker" aria-label="Choose a heap" on.close={on.close()}>
    <div class="row">
      <h2>"Twelve nights"</h2>
      <button class="ghost end" on.click={on.close()}>"Close"</button>
    </div>
    <div class="choices">
      for night in 1..=last_night {
        <Choice level={:night(night)} badge="{night}" on.choose={on.close()}/>
      }
    </div>
    <h2>"The daily heap"</h2>
    <div class="choices"><Choice level={@today} badge="★" on.choose={on.close()}/></div>
    <h2>"Strays"</h2>
    <p class="muted">"A new litter every time. How many piglets?"</p>
    <div class="sizes">
      for piglets in 3..=8 {
        <button
          aria-label="{piglets} strays"
          on.click={
            journey.go_to_strays(piglets)
            on.close()
          }
        >
          "{piglets}"
        </button>
      }
    </div>
  </dialog.Dialog>
}

view Choice(level: Level, badge: Str, on.choose) {
  live is_finished = game.progress.has_finished(level)

  <button
    id="pick-{level.id()}"
    class="choice plain"
    class.finished={@is_finished}
    aria-current={level == game.level}
    on.click={
      journey.go_to(level)
      on.choose()
    }
  >
    <span class="moon">{badge}</span>
    <span>
      {level.title()}
      <small>
        if @is_finished { "Fast asleep" } else { "{level.recipe().piglets} piglets" }
      </small>
    </span>
  </button>
}
