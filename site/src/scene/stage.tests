import test_tabs { BoundingBox, BrowserTab, css, open_tab }
import ../player { drag, drawn, pick_up, point_at }
import ../rules/hex { Cell }

with test_tabs

// Where each piece of a path starts. A cell starts at the corner that's 50 right of its center and
// 28.9 above it.
fn starts(tab: BrowserTab, selector: Str) -> List<Text> {
  path = tab.attribute(css(selector), "d") else panic("it has no path")
  path.split('M').list()[1..].map(piece => piece.cut_text(" L").0.replace("-0.0", "0.0"))
}

test "the straw is drawn on the pen's cells, with a post for each edge of the fence" {
  tab = open_tab("/")
  expect starts(tab, ".bedding") == [
    "0.0 -115.5", "100.0 -115.5", "-50.0 -28.9", "50.0 -28.9", "-100.0 57.7", "0.0 57.7",
    "100.0 57.7",
  ]
  expect tab.count(css(".post")) == 20
}

test "a footprint shows where a piglet will land" {
  tab = open_tab("/")
  pick_up(tab, "otis")
  point_at(tab, -35.0, 100.0)
  expect starts(tab, ".footprint:not(.blocked)") == ["100.0 57.7", "0.0 57.7", "-100.0 57.7"]
}

test "the selected piglet's outline has its back above and its belly below" {
  tab = open_tab("/")
  drag(tab, "otis", -50.0, 87.0)
  expect starts(tab, ".anatomy.part-back")
    == ["0.0 57.7", "-50.0 28.9", "-100.0 57.7", "-150.0 28.9"]
  expect starts(tab, ".anatomy.part-belly")
    == ["50.0 144.3", "0.0 115.5", "-50.0 144.3", "-100.0 115.5"]
}

test "a piglet that's picked up by its head is carried by its head" {
  tab = open_tab("/")
  drag(tab, "otis", -50.0, 87.0)
  point_at(tab, 50.0, 87.0)
  tab.pointer_down()
  player.drop_at(tab, 0.0, 0.0)
  expect drawn(tab, "otis") == "clambering at -100px 0px, 0°"
}

// The cell that the middle of an element is on, in the first night's pen. That pen's straw is 300
// wide, and its own middle is at (-50, 0).
fn cell_under(tab: BrowserTab, selector: Str) -> Cell {
  straw = tab.bounding_box(css(".bedding"))
  offset = middle(tab.bounding_box(css(selector))) - middle(straw)
  geometry.cell_at(Point { x: -50.0 } + offset * (300.0 / straw.width))
}

fn middle(box: BoundingBox) -> Point {
  Point { x: box.x + box.width / 2.0, y: box.y + box.height / 2.0 }
}

test "a curled piglet is drawn on the cells that it covers, whichever side it lies on" {
  tab = open_tab("/")
  (east, west) = (Cell { r: 1 }, Cell { q: -1 })
  (rump, head) = each((east, west), (west, east))
  trail = [rump, Cell { q: -1, r: 1 }, head].map(geometry.center)
  player.lay(tab, "otis", trail.map(point => (point.x, point.y)))
  expect cell_under(tab, "#piglet-otis .nose") == head
  expect cell_under(tab, "#piglet-otis .crease") == rump
}
