import test_tabs { BrowserTab, css, open_tab }
import ../player { drag, drawn, pin, put_in_seven }

with test_tabs

// Hovering fails if something else is drawn over the target.
fn expect_readable(tab: BrowserTab, names: [Str]) {
  boxes = names.map(name => tab.bounding_box(css(".name", text: name)))
  for i, name in names {
    tab.hover(css(".name", text: name))
    expect not boxes[..i].any(box => box.overlaps(boxes[i]))
  }
}

test "a piglet that's dropped right on another leaves both faces and names in view" {
  tab = open_tab("/?heap=night-12")
  tab.resize(1280, 800)
  put_in_seven(tab)
  drag(tab, "truffle", -200.0, 0.0)
  expect drawn(tab, "clover") == "lying at -200px 0px, 0°"
  expect drawn(tab, "truffle") == "clambering at -200px 0px, 0°"
  expect_readable(tab, ["Clover", "Truffle"])
  for name in ["clover", "truffle"] { tab.hover(css("#piglet-{name} .head")) }
}

test "however a clamberer is turned, and however many pile up, every name can be read" {
  set_time_limit(120s)
  tab = open_tab("/?heap=night-12")
  (width, height) = each((1280, 800), (375, 620))
  tab.resize(width, height)
  tab.set_reduced_motion(true)
  drag(tab, "clover", 0.0, 0.0)
  drag(tab, "truffle", -100.0, 0.0)
  for _ in 0..3 {
    for key in ["e", "c", "e", "r", "e", "c", "e", "e", "e"] {
      tab.press(key)
      expect_readable(tab, ["Clover", "Truffle"])
    }

    tab.press("right")
  }

  tab.click("All out")
  for i, piglet in Piglet.all {
    if i % 3 == 0 { drag(tab, piglet.name, 50.0, -87.0) } else { drag(tab, piglet.name, 0.0, 0.0) }
    expect_readable(tab, Piglet.all.map(it => it.label))
  }
}

test "a clamberer's name isn't set on another's pin" {
  tab = open_tab("/?heap=night-12")
  drag(tab, "clover", 0.0, 0.0)
  pin(tab, ["clover"])
  drag(tab, "truffle", -100.0, 0.0)
  badge = tab.bounding_box(css(".stage .wearing"))
  name = tab.bounding_box(css("#tag-truffle .name"))
  expect name.y + name.height <= badge.y + badge.height / 4.0
}
