import test_tabs { css, open_tab }
import ./rules/wish { Bond }

with test_tabs

test "the first night's litter waits in the yard" {
  tab = open_tab("/")
  expect tab.count(css(".actor.outside")) == 2 and tab.count(css(".actor")) == 2
}

test "the help explains each kind of wish" {
  tab = open_tab("/")
  tab.click("How to play")
  expect tab.count(css(".meanings dt")) == 5 and tab.is_visible("Head on Pip’s belly")
  tab.click("Close")
  expect not tab.is_visible("Head on Pip’s belly")
}

test "the help shows a daydream for each kind of longing, and no two have the same outline" {
  tab = open_tab("/")
  tab.click("How to play")
  kinds = Bond.all.filter(bond => bond.is_fond)
  expect tab.count(css("dialog .daydream")) == kinds.size
  outlines = kinds.map(bond => tab.attribute(css("dialog .daydream.{bond.name} .bubble"), "d"))
  expect Set.of(outlines).size == kinds.size
  for bond in kinds {
    expect tab.has_text(css(".dream:has(.{bond.name})"), bond.name)
  }
}

test "the help explains Check, Pin and the chosen piglet's outlines, and lists their keys" {
  tab = open_tab("/")
  tab.click("How to play")
  tab.click(css("dialog summary"))
  for words in ["Check asks Mum", "Pin holds the chosen piglet", "each belly and snout"] {
    expect tab.has_text(css("dialog"), words)
  }

  for label in ["Check", "Pin or unpin"] { expect tab.has_text(css("dialog details"), label) }
  expect tab.count(css("dialog .star")) == 1 and tab.count(css("dialog .pin")) == 1
}

test "the help explains Swap, and lists its key" {
  tab = open_tab("/")
  tab.click("How to play")
  tab.click(css("dialog summary"))
  expect tab.has_text(css("dialog"), "Each takes the other’s place exactly")
  expect tab.has_text(css("dialog details"), "Swap with another piglet")
  expect tab.texts(css("dialog kbd")).has("S")
}

test "on a phone, the largest litter's controls fit, and the chosen card comes into view" {
  tab = open_tab("/?heap=night-12")
  tab.resize(360, 700)
  expect not tab.overflows_horizontally(css("header, main, .toolbar, .cards"))
  for _ in 0..7 { tab.press("n") }
  card = tab.bounding_box(css(".wish-card:last-child"))
  expect card.y + card.height <= 700.0 and tab.bounding_box(css(".stage")).height >= 240.0
}

test "no run of clicks, keys and reloads breaks the page" {
  set_time_limit(120s)
  open_tab("/?heap=night-6").run_random_steps(60)
}
