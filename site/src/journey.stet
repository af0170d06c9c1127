// Going from level to level. The address names the level, so Back works and a link can be shared.
import router
import time
import widgets/toasts
import ./game
import ./hand
import ./rules/generate { LitterSize }
import ./rules/level { Level, Night }
import ./second_click

task follow_address {
  restart on router.query("heap")

  id = router.query("heap")
  if Level.from_id(id else "") is some(linked) {
    open(linked)
  } else {
    if id is not none {
      toasts.show("That link doesn’t lead to a heap, so here’s another.")
    }

    router.replace("?heap={game.progress.level_to_resume().id()}")
  }
}

fn open(next: Level) {
  hand.cancel()
  game.open(next)
}

pub fn go_to(next: Level) {
  second_click.guard()
  if next != game.level { router.push("?heap={next.id()}") }
}

pub fn go_to_strays(piglets: LitterSize) { go_to(:strays(piglets, Random.below(1_000_000))) }

pub fn todays_heap() -> Level {
  :daily(time.date(Clock.now() + 1m * Window.utc_offset_minutes()))
}

pub live next_night: Night? = if game.level is :night(night) { Night.of(night + 1) } else { none }

pub fn go_on() {
  if @next_night is some(night) {
    go_to(:night(night))
  } else {
    go_to_strays(game.level.recipe().piglets)
  }
}
