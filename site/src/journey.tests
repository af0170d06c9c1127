import json
import test_tabs { BrowserTab, css, open_blank_tab, open_tab }
import ./player { drawn, finish_first_night, pick_up, point_at }

with test_tabs

test "a finished night leads to the next, which starts afresh" {
  tab = open_tab("/")
  expect not tab.is_visible("Next night")
  finish_first_night(tab)
  tab.click("Next night")
  expect tab.address() == "/?heap=night-2" and tab.count(css(".actor.outside")) == 3
  expect tab.is_disabled("Undo")
  tab.back()
  expect tab.texts(css("h2")) == ["Two’s company"]
}

test "a daily heap or a litter of strays leads to another litter of the same size" {
  (level, piglets) = each(("day-2027-01-08", 5), ("strays-3-7", 3))
  tab = open_tab("/?heap={level}")
  for _ in 0..piglets { tab.click("Hint") }
  tab.click("Another litter")
  expect tab.texts(css("h2")) == ["A litter of {piglets}"]
  expect tab.count(css(".actor.outside")) == piglets
}

test "an address with no level leads to the first unfinished night, or else to the last" {
  (unfinished, wanted) = each((0, 12), (5, 5))
  finished = List.filled_by(12, i => i + 1).filter(it => it != unfinished).map(it => "night-{it}")
  tab = open_blank_tab()
  tab.store(:local, "piglets", json.fill(`{"finished":?,"heaps":[]}`, finished))
  tab.visit("/")
  expect tab.address() == "/?heap=night-{wanted}"
}

test "choosing the night that's being played leaves it as it is" {
  tab = open_tab("/")
  tab.click("Put in")
  tab.click("Nights")
  tab.click(css("#pick-night-1"))
  expect tab.count(css("dialog")) == 0 and tab.is_enabled("Undo")
}

test "a friend who's sent the address of some strays gets the same puzzle" {
  tab = open_tab("/")
  tab.click("Nights")
  tab.click("7 strays")
  friend = open_tab(tab.address(), browser: "friend")
  expect friend.count(css(".wish-card")) == 7
  expect friend.texts(css(".wish-card")) == tab.texts(css(".wish-card"))
}

// The rules' own tests run as native code, so these check that the browser draws the same lots.
test "an address leads to the cards that it always has, even with the largest seed" {
  tab = open_tab("/?heap=strays-3-9223372036854775807")
  expect tab.texts(css(".wish-card")) == [
    "Clover Don’t touch Biscuit Nobody on my back",
    "Biscuit Touch Pip",
    "Pip Exactly 4 back edges warm Head on Clover’s belly",
  ]
  tab.visit("/?heap=day-9999-12-31")
  expect tab.texts(css(".wish-card")) == [
    "Mabel Touch Biscuit Touch Otis Don’t touch Fig",
    "Otis Nobody on my back Touch Fig",
    "Fig Avoid Dot’s snout Head on Dot’s belly Touch Biscuit",
    "Biscuit Don’t touch Otis Avoid Fig’s snout Avoid Dot’s snout",
    "Dot Head on Otis’s belly Exactly 5 back edges warm Avoid Otis’s snout",
  ]
}

test "the daily heap goes by the player's own date" {
  tab = open_blank_tab()
  tab.set_time_zone("Pacific/Honolulu")
  tab.visit("/")
  tab.click("Nights")
  tab.click(css("#pick-day-2027-02-28"))
  expect tab.texts(css("h2")) == ["February 28, 2027"]
}

test "a broken link says so, and opens a night" {
  tab = open_tab("/?heap=night-99")
  expect tab.is_visible("That link doesn’t lead to a heap, so here’s another.")
  expect tab.address() == "/?heap=night-1"
}

test "going Back in the middle of a drag drops nothing into the other pen" {
  tab = open_tab("/")
  tab.click("Nights")
  tab.click(css("#pick-night-5"))
  pick_up(tab, "fig")
  point_at(tab, 0.0, 0.0)
  tab.back()
  tab.pointer_up()
  expect drawn(tab, "truffle") == "outside" and drawn(tab, "otis") == "outside"
}

test "asking for strays again brings another litter" {
  tab = open_tab("/")
  var litters = Set<List<Text>>()
  for _ in 0..3 {
    tab.click("Nights")
    tab.click("4 strays")
    litters.add(tab.texts(css(".wish-card")))
  }

  expect litters.size == 3
}

// All that's on the screen, after the line that has the address.
fn shown(tab: BrowserTab) -> Text { tab.screen().lines()[1..].join("\n") }

test "no way of adding, changing or removing a fragment changes the page, or loses Undo" {
  set_time_limit(120s)
  tab = open_tab(each("/", "/?heap=night-7", "/?heap=strays-3-1"))
  for key in ["h", "q", "e", "n", "i", "ctrl+z"] { tab.press(key) }
  (address, before) = (tab.address(), shown(tab))
  for fragment in ["x", "heap=night-2", ""] {
    tab.visit("{address}#{fragment}")
    expect shown(tab) == before
  }

  for is_back in [true, true, true, false] {
    if is_back { tab.back() } else { tab.forward() }
    expect shown(tab) == before
  }

  for _ in 0..3 { tab.click("Undo") }
  expect tab.count(css(".actor:not(.outside)")) == 0 and tab.is_disabled("Undo")
}
