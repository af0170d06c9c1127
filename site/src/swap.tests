import test_tabs { BrowserTab, css, wait }
import ./player { ask, choose, drawn, message, open_saved, open_trio, pin, saved, wearing }

with test_tabs

const asking = "Swap Dot with whom?"

// These are the trio's places.
const dots_bed = "lying at 0px 0px, 120°, rolled"
const pips_bed = "lying at -150px 87px, 60°, rolled"
const biscuits_bed = "lying at 150px 87px, 120°"

fn trio(tab: BrowserTab) -> List<Text> { ["dot", "pip", "biscuit"].map(name => drawn(tab, name)) }

fn is_the_trio(tab: BrowserTab) -> Bool {
  trio(tab) == [dots_bed, pips_bed, biscuits_bed] and tab.count(css(".actor.outside")) == 2
}

fn chosen(tab: BrowserTab) -> Text { tab.texts(css(".cards [aria-pressed=true]")).join(" ") }

test "a swap by the keyboard alone clears Mum's stars, and can finish the night" {
  tab = open_saved("night-8", [
    saved("dot", 0, 1, 5, rolled: true),
    saved("pip", -2, 0, 1, curled: true, rolled: true),
    saved("truffle", 0, -1, 2, curled: true),
    saved("biscuit", 1, 1, 5, rolled: true),
    saved("mabel", 0, 0, 2),
  ])
  expect tab.has_text(css(".tally"), "· 9 of 15 wishes granted")
  expect ask(tab, "Check") == "Try moving Dot and Mabel."
  tab.press_in(css("#card-dot button"), "enter")
  tab.press("s")
  expect message(tab) == asking and wearing(tab, "star") == ["dot", "mabel"]
  for _ in 0..4 { tab.press("tab") }
  expect tab.is_focused(css("#card-mabel button"))
  tab.press(each("enter", "space"))
  expect tab.count(css(".snore")) == 5 and wearing(tab, "star").is_empty() and chosen(tab) == "Dot"
  tab.click("Nights")
  expect tab.count(css("#pick-night-8.finished")) == 1
}

test "a swap leaves a clamberer clambering, or has it lie down in the other's place" {
  tab = open_saved("night-8", [
    saved("dot", 0, 0, 2, rolled: true),
    saved("pip", -2, 1, 1, rolled: true),
    saved("biscuit", 1, 1, 2),
    saved("truffle", -2, 1, 1, rolled: true),
  ])
  on_top = "clambering at -150px 87px, 60°, rolled"
  for (one, other, pip, truffle) in [
    ("pip", "biscuit", biscuits_bed, on_top),
    ("truffle", "pip", on_top, biscuits_bed),
  ] {
    choose(tab, one)
    tab.press("s")
    choose(tab, other)
    expect trio(tab) == [dots_bed, pip, pips_bed] and drawn(tab, "truffle") == truffle
    tab.reload()
    expect trio(tab) == [dots_bed, pip, pips_bed] and drawn(tab, "truffle") == truffle
  }
}

test "another key calls the question off and does its job, even if it has none to do" {
  tab = open_trio()
  for key in ["s", "ctrl+z"] { tab.press(key) }
  expect message(tab) != asking and is_the_trio(tab)
  for key in ["s", "n"] { tab.press(key) }
  expect not message(tab).starts_with("Swap") and chosen(tab) == "Pip" and is_the_trio(tab)
  for key in ["s", "i"] { tab.press(key) }
  expect not message(tab).starts_with("Swap") and drawn(tab, "pip") == "outside"
}

test "Mum goes on thinking through the question, and her advice waits behind it" {
  tab = open_trio()
  for key in ["k", "s"] { tab.press(key) }
  wait(each(0s, 1s))
  expect message(tab) == asking
  tab.press(each("escape", "k"))
  wait(1s)
  expect message(tab) == "Try moving Dot."
}

test "a hint that lands calls the question off, and picking the same piglet is no new choice" {
  tab = open_trio()
  choose(tab, "pip")
  for key in ["h", "s"] { tab.press(key) }
  if each(true, false) { choose(tab, "pip") }
  wait(1s)
  expect message(tab) == "Mum nudges Dot into a good spot." and chosen(tab) == "Dot"
}

test "a swap drops what Mum is thinking about" {
  tab = open_trio()
  tab.press(each("k", "h"))
  tab.press("s")
  choose(tab, "pip")
  wait(1m)
  expect tab.count(css(".advice")) == 0 and trio(tab) == [pips_bed, dots_bed, biscuits_bed]
}

test "the question doesn't outlast a reload or the level" {
  tab = open_trio()
  tab.press("s")
  expect message(tab) == asking
  if each(true, false) {
    tab.reload()
  } else {
    tab.click("Nights")
    tab.click(css("#pick-night-1"))
    expect not message(tab).starts_with("Swap")
    tab.back()
  }

  choose(tab, "pip")
  expect chosen(tab) == "Pip" and is_the_trio(tab)
}

test "a pinned piglet is never swapped, and the page says why" {
  tab = open_trio()
  pin(tab, ["pip"])
  stored = tab.stored(:local, "piglets")
  tab.press("s")
  expect message(tab) == "Pip is pinned."
  choose(tab, "dot")
  for _ in 0..2 {
    tab.press("s")
    expect message(tab) == asking
    choose(tab, "pip")
    expect message(tab) == "Pip is pinned." and chosen(tab) == "Dot"
  }

  expect is_the_trio(tab) and tab.stored(:local, "piglets") == stored
}
