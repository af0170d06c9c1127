// A search takes 10 ms here, and the clock only moves while a test waits. test/thinking.mjs has
// her think in earnest.
import test_tabs { BrowserTab, css, open_tab, wait }
import ./player { choose, chosen, drawn, message, pick_up, point_at, press_at }

with test_tabs

const mistake = "lying at -50px -87px, 0°, curled"

// Otis has his back to the fence, so Mum has to search.
fn ask_about_otis(tab: BrowserTab) {
  choose(tab, "otis")
  tab.click("Put in")
  wait(1s)
  tab.click("Hint")
}

fn word_from_mum(tab: BrowserTab) -> Text? {
  words = message(tab)
  if words.starts_with("Mum") { words } else { none }
}

test "while she thinks, Hint does nothing, and a card that's chosen stays chosen" {
  tab = open_tab("/?heap=night-5")
  ask_about_otis(tab)
  tab.click("Hint")
  tab.press("h")
  choose(tab, "fig")
  expect chosen(tab) == "Fig" and word_from_mum(tab) is none
  wait(1s)
  expect word_from_mum(tab) == "Mum nudges Otis into a good spot."
  expect chosen(tab) == "Fig"
  expect tab.count(css(".actor.lying")) == 1 and drawn(tab, "otis") != mistake
  tab.click("Undo")
  expect drawn(tab, "otis") == mistake
}

test "a hint waits for a press to end, and after a quarter of a second the page says so" {
  tab = open_tab("/?heap=night-5")
  ask_about_otis(tab)
  pick_up(tab, "fig")
  wait(240ms)
  expect word_from_mum(tab) is none
  wait(20ms)
  expect word_from_mum(tab) == "Mum is thinking…" and drawn(tab, "otis") == mistake
  tab.pointer_up()
  expect word_from_mum(tab) == "Mum nudges Otis into a good spot."
}

test "a drag or a trace drops the hint and its message, even if it's called off" {
  tab = open_tab("/?heap=night-5")
  ask_about_otis(tab)
  if each(true, false) { pick_up(tab, "fig") } else { press_at(tab, 250.0, 87.0) }

  wait(1s)
  expect word_from_mum(tab) == "Mum is thinking…"
  point_at(tab, 150.0, 87.0)
  expect word_from_mum(tab) is none
  tab.press("escape")
  tab.pointer_up()
  wait(1s)
  expect word_from_mum(tab) is none and drawn(tab, "otis") == mistake
}

test "a move drops the hint for good, though it's undone, and another can be asked for" {
  tab = open_tab("/?heap=night-5")
  ask_about_otis(tab)
  for button in each(["Take out", "Undo"], ["Undo", "Redo"]) { tab.click(button) }
  wait(1s)
  expect word_from_mum(tab) is none and drawn(tab, "otis") == mistake
  for button in ["Hint", "Left", "Right", "Hint"] { tab.click(button) }
  wait(20ms)
  expect word_from_mum(tab) == "Mum nudges Otis into a good spot."
}

test "going to another night drops the hint, and neither heap changes" {
  tab = open_tab("/?heap=night-5")
  ask_about_otis(tab)
  saved = tab.stored(:local, "piglets")
  tab.click("Nights")
  tab.click(css("#pick-night-1"))
  wait(1s)
  expect word_from_mum(tab) is none and tab.count(css(".actor.outside")) == 2
  tab.back()
  wait(1s)
  expect drawn(tab, "otis") == mistake and tab.stored(:local, "piglets") == saved
}

test "another tab's move drops the hint, even before this tab has heard of it" {
  tab = open_tab("/?heap=night-5")
  ask_about_otis(tab)
  emptied = `{"finished":[],"heaps":[{"level":"night-5","piglets":[]}]}`
  tab.store(:local, "piglets", emptied, is_heard: each(true, false))
  wait(1s)
  expect word_from_mum(tab) is none and drawn(tab, "otis") == "outside"
  expect tab.stored(:local, "piglets") == emptied
}

test "a move in another tab's level doesn't drop the hint" {
  (other, tab) = (open_tab("/?heap=night-1"), open_tab("/?heap=night-5"))
  ask_about_otis(tab)
  other.click("Put in")
  wait(20ms)
  expect word_from_mum(tab) == "Mum nudges Otis into a good spot."
}

test "a hint builds on moves that couldn't be saved" {
  tab = open_tab("/?heap=night-7")
  tab.click("Hint")
  tab.set_storage_full(true)
  for _ in 0..3 { tab.click("Hint") }
  expect tab.count(css(".actor.lying")) == 4
}
