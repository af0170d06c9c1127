// These play the fifth night, which has every kind of wish. Its pen has these cells:
//
//     y = -87       -50    50   150
//     y = 0     -100     0   100   200
//     y = 87        -50    50   150   250
import test_tabs { BrowserTab, css, open_tab }
import ../player { choose, lay, pick_up, point_at, put_in_seven, styled }

with test_tabs

fn lay_northwest(tab: BrowserTab, name: Str, x: F64) {
  lay(tab, name, [(x + 50.0, 87.0), (x, 0.0), (x - 50.0, -87.0)])
}

test "nobody complains in an empty pen, and three in a row snore" {
  tab = open_tab("/?heap=night-5")
  expect tab.texts(css(".wish-card")) == [
    "Biscuit Don’t touch Otis Nobody on my back",
    "Fig Touch Otis Head on Biscuit’s belly",
    "Otis Exactly 4 back edges warm Avoid Fig’s snout",
  ]
  expect tab.count(css(".wish.waiting")) == 6
    and tab.count(css(".cross, .snug, .chafed, .hot, .cold, .daydream")) == 0
  lay_northwest(tab, "otis", 200.0)
  expect tab.texts(css("#card-otis .waiting small")) == ["(now 0)"]
    and tab.count(css(".cross")) == 0
  lay_northwest(tab, "fig", 100.0)
  expect tab.count(css("[data-felt-by=otis] .ember")) == 4 and tab.count(css(".heart")) == 1
  expect tab.texts(css(".tally")) == ["Night 5 of 12 · 3 of 6 wishes granted"]
  expect tab.count(css(".snore")) == 0

  // Fig doesn't pine for his pillow while Biscuit is still outside.
  expect tab.count(css(".daydream")) == 0
  lay_northwest(tab, "biscuit", 0.0)
  expect tab.count(css(".snore")) == 3 and tab.count(css(".figure.asleep")) == 3
  tab.click("Roll over")
  expect tab.count(css(".snore")) == 0
}

test "a rival wriggles at the very edge that's touched, until that's mended" {
  tab = open_tab("/?heap=night-5")
  lay(tab, "biscuit", [(-50.0, -87.0), (50.0, -87.0), (150.0, -87.0)])
  lay(tab, "otis", [(50.0, 87.0), (150.0, 87.0), (200.0, 0.0)])
  expect tab.texts(css(".wish.broken")).has("Don’t touch Otis")
  expect tab.attribute(css("[data-felt-by=biscuit] .chafed"), "transform")
    == "translate(175.0 -43.3)"
  expect tab.count(css("#piglet-biscuit .sore-head:not(.sore-rump)")) == 1
  expect styled(tab, "#piglet-biscuit .fidget", "--shove-x: ") == "2px; --shove-y: 3px;"
  choose(tab, "biscuit")
  expect tab.texts(css(".complaint")) == ["Biscuit: “Otis is touching me!”"]
  tab.click("Undo")
  expect tab.count(css(".chafed, .cross, .complaint, .wish.broken")) == 0
}

test "a back against the fence is cold" {
  tab = open_tab("/?heap=night-5")
  lay(tab, "otis", [(-50.0, -87.0), (50.0, -87.0), (150.0, -87.0)])
  expect tab.count(css("[data-felt-by=otis] .cold")) == 4 and tab.count(css(".cold .core")) == 4
  expect tab.texts(css(".complaint")) == ["Otis: “My back is cold!”"]
}

test "a back is no pillow, and gets too hot" {
  tab = open_tab("/?heap=night-5")
  lay(tab, "fig", [(-50.0, -87.0), (50.0, -87.0), (100.0, 0.0)])
  lay(tab, "biscuit", [(-50.0, 87.0), (50.0, 87.0), (150.0, 87.0)])
  expect tab.texts(css(".wish.broken")) == ["Nobody on my back (now 2)", "Head on Biscuit’s belly"]
  expect tab.count(css("[data-felt-by=biscuit] .hot")) == 2 and tab.count(css(".hot .flame")) == 2
  expect tab.count(css("[data-felt-by=fig] .daydream .coat-biscuit")) == 1
  expect tab.texts(css(".complaint")) == ["Biscuit: “My back is too hot!”"]
}

test "an unwelcome snout chafes only where it pokes" {
  tab = open_tab("/?heap=night-5")
  lay(tab, "otis", [(50.0, 87.0), (150.0, 87.0), (250.0, 87.0)])
  lay(tab, "fig", [(150.0, -87.0), (50.0, -87.0), (0.0, 0.0)])
  expect tab.texts(css(".complaint")) == ["Otis: “Get your wet snout off me, Fig!”"]
  expect tab.attribute(css(".chafed"), "transform") == "translate(25.0 43.3)"
  expect tab.count(css("#piglet-otis .sore-rump:not(.sore-head)")) == 1
  expect tab.count(css("#piglet-fig .figure.content")) == 1
  expect styled(tab, "#piglet-fig .fidget", "--shove-x: ") == "0px; --shove-y: 0px;"
}

test "nobody complains about a piglet that's in the air" {
  tab = open_tab("/?heap=night-5")
  lay(tab, "otis", [(50.0, 87.0), (150.0, 87.0), (250.0, 87.0)])
  lay(tab, "fig", [(150.0, -87.0), (50.0, -87.0), (0.0, 0.0)])
  pick_up(tab, "fig")
  point_at(tab, 100.0, -87.0)
  expect tab.count(css(".chafed, .cross, .complaint, .wish.broken")) == 0
  tab.press("escape")
  expect tab.texts(css(".complaint")) == ["Otis: “Get your wet snout off me, Fig!”"]
}

test "Fig's daydreams of a pillow and of a friend have different shapes" {
  tab = open_tab("/?heap=night-12")
  put_in_seven(tab)
  expect tab.count(css("[data-felt-by=fig] .daydream:has(circle.bubble) .coat-mabel.awake")) == 1
  expect tab.count(css("[data-felt-by=fig] .daydream:has(path.bubble) .coat-clover.content")) == 1
}
