import test_tabs { BrowserTab, css, open_tab }
import ../player { drag, drawn, pick_up, point_at }

with test_tabs

// Where each piece of a path starts. A cell starts at the corner that's 50 right of its center and
// 28.9 above it.
fn starts(tab: BrowserTab, selector: Str) -> List<Text> {
  path = tab.attribute(css(selector), "d") else panic("it has no path")
  path.split('M').list()[1..].map(piece => piece.cut_text(" L").0.replace("-0.0", "0.0"))
}

test "the straw is drawn on the pen's cells, with a post for each edge of the fence" {
  tab = open_tab("/")
  expect starts(tab, ".bedding") == [
    "0.0 -115.5", "100.0 -115.5", "-50.0 -28.9", "50.0 -28.9", "-100.0 57.7", "0.0 57.7",
    "100.0 57.7",
  ]
  expect tab.count(css(".post")) == 20
}

test "a footprint shows where a piglet will land" {
  tab = open_tab("/")
  pick_up(tab, "otis")
  point_at(tab, -35.0, 100.0)
  expect starts(tab, ".footprint:not(.blocked)") == ["100.0 57.7", "0.0 57.7", "-100.0 57.7"]
}

test "the selected piglet's outline has its back above and its belly below" {
  tab = open_tab("/")
  drag(tab, "otis", -50.0, 87.0)
  expect starts(tab, ".anatomy.part-back")
    == ["0.0 57.7", "-50.0 28.9", "-100.0 57.7", "-150.0 28.9"]
  expect starts(tab, ".anatomy.part-belly")
    == ["50.0 144.3", "0.0 115.5", "-50.0 144.3", "-100.0 115.5"]
}

test "a piglet that's picked up by its head is carried by its head" {
  tab = open_tab("/")
  drag(tab, "otis", -50.0, 87.0)
  point_at(tab, 50.0, 87.0)
  tab.pointer_down()
  player.drop_at(tab, 0.0, 0.0)
  expect drawn(tab, "otis") == "clambering at -100px 0px, 0°"
}
