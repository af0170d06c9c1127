import test_tabs { BoundingBox, BrowserTab, css, open_tab }
import ../player { choose, drag, drawn, drop_at, lay, open_trio, pick_up, point_at, press_at }
import ../rules/hex { Cell }

with test_tabs

// Where each piece of a path starts. A cell starts at the corner that's 50 right of its center and
// 28.9 above it.
fn starts(tab: BrowserTab, selector: Str) -> List<Text> {
  path = tab.attribute(css(selector), "d") else panic("it has no path")
  path.split('M').list()[1..].map(piece => piece.cut_text(" L").0.replace("-0.0", "0.0"))
}

test "the straw is drawn on the pen's cells, with a post for each edge of the fence" {
  tab = open_tab("/")
  expect starts(tab, ".bedding") == [
    "0.0 -115.5", "100.0 -115.5", "-50.0 -28.9", "50.0 -28.9", "-100.0 57.7", "0.0 57.7",
    "100.0 57.7",
  ]
  expect tab.count(css(".post")) == 20
}

test "a footprint shows where a piglet will land" {
  tab = open_tab("/")
  pick_up(tab, "otis")
  point_at(tab, -35.0, 100.0)
  expect starts(tab, ".footprint:not(.blocked)") == ["100.0 57.7", "0.0 57.7", "-100.0 57.7"]
}

test "the selected piglet's outline has its back above and its belly below" {
  tab = open_tab("/")
  drag(tab, "otis", -50.0, 87.0)
  expect starts(tab, ".anatomy.part-back")
    == ["0.0 57.7", "-50.0 28.9", "-100.0 57.7", "-150.0 28.9"]
  expect starts(tab, ".anatomy.part-belly")
    == ["50.0 144.3", "0.0 115.5", "-50.0 144.3", "-100.0 115.5"]
}

// Each outlined edge, as its cell's q and r and the way that it faces.
fn outlined(tab: BrowserTab, part: Str) -> List<(i32, i32, Int)> {
  path = tab.attribute(css(".named-part.part-{part}"), "d") else panic("it has no path")
  edges = path.split('M').list()[1..].map(piece => {
    n = piece.replace("L", "").words().list().filter_map(word => word.to_float())
    halfway = Point { x: n[0] + n[2], y: n[1] + n[3] } / 2.0
    cell = geometry.cell_at(halfway)
    outward = halfway - geometry.center(cell)
    sixths = (outward.y.atan2(outward.x).to_degrees() / 60.0).round().to_int_clamped()
    (cell.q, cell.r, Int(sixths.floor_mod(6)))
  })

  edges.sorted()
}

test "just the bellies and snouts that the chosen piglet's wishes name are outlined" {
  tab = open_trio()
  choose(tab, "truffle")
  expect tab.count(css(".named-part")) == 2
  expect outlined(tab, "belly") == [(-1, 1, 0), (0, 0, 0), (0, 0, 1), (1, -1, 1)]
  expect outlined(tab, "snout")
    == [(-2, 2, 0), (-2, 2, 1), (-2, 2, 2), (-1, 1, 1), (-1, 1, 2), (-1, 1, 3)]
  choose(tab, "mabel")
  expect tab.count(css(".named-part")) == 2
  expect outlined(tab, "belly") == [(0, 2, 4), (1, 1, 3), (1, 1, 4), (2, 0, 3)]
  expect outlined(tab, "snout") == [(0, 2, 1), (0, 2, 2), (0, 2, 3)]
}

test "nothing is outlined on a clamberer, or in a heap that snores" {
  tab = open_tab("/?heap=night-5")
  for _ in 0..2 { tab.click("Hint") }
  choose(tab, "fig")
  expect tab.count(css(".named-part")) == 1
  if each(true, false) {
    tab.click("Hint")
    expect tab.count(css(".snore")) == 3
  } else {
    choose(tab, "biscuit")
    tab.click("Right")
    expect tab.count(css("#piglet-biscuit.clambering")) == 1
  }

  choose(tab, "fig")
  expect tab.count(css(".named-part")) == 0
}

test "a piglet that's picked up by its head is carried by its head" {
  tab = open_tab("/")
  drag(tab, "otis", -50.0, 87.0)
  press_at(tab, 50.0, 87.0)
  drop_at(tab, 0.0, 0.0)
  expect drawn(tab, "otis") == "clambering at -100px 0px, 0°"
}

// The cell that the middle of an element is on, in the first night's pen. That pen's straw is 300
// wide, and its own middle is at (-50, 0).
fn cell_under(tab: BrowserTab, selector: Str) -> Cell {
  straw = tab.bounding_box(css(".bedding"))
  offset = middle(tab.bounding_box(css(selector))) - middle(straw)
  geometry.cell_at(Point { x: -50.0 } + offset * (300.0 / straw.width))
}

fn middle(box: BoundingBox) -> Point {
  Point { x: box.x + box.width / 2.0, y: box.y + box.height / 2.0 }
}

test "a curled piglet is drawn on the cells that it covers, whichever side it lies on" {
  tab = open_tab("/")
  (east, west) = (Cell { r: 1 }, Cell { q: -1 })
  (rump, head) = each((east, west), (west, east))
  trail = [rump, Cell { q: -1, r: 1 }, head].map(geometry.center)
  lay(tab, "otis", trail.map(point => (point.x, point.y)))
  expect cell_under(tab, "#piglet-otis .nose") == head
  expect cell_under(tab, "#piglet-otis .crease") == rump
}
