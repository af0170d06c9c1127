// Presses that are on a piglet's cell, but may miss its picture.
import test_tabs { BrowserTab, css, open_tab, wait }
import ./player {
  biscuits_bed, choose, chosen, dots_bed, drawn, drop_at, message, open_saved, open_trio, pin,
  pips_bed, press_at, saved, tap_at, trio,
}
import ./rules/hex { Cell }
import ./rules/pose { Pose }
import ./scene/geometry { angle, center, unit_at }

with test_tabs

// This is just inside a corner of the cell that Pip's waist is on, in the trio.
const beside_pip = (-105.0, 61.6)

test "a tap that misses Pip by a hair chooses him, and one on an empty cell moves Dot" {
  tab = open_trio()
  tap_at(tab, beside_pip.0, beside_pip.1)
  expect chosen(tab) == "Pip" and tab.is_disabled("Undo")
  choose(tab, "dot")
  tap_at(tab, 100.0, 0.0)
  expect drawn(tab, "dot") == "lying at 100px 0px, 120°, rolled"
}

test "a tap that misses Pip by a hair answers Swap" {
  tab = open_trio()
  tab.click("Swap")
  tap_at(tab, beside_pip.0, beside_pip.1)
  expect trio(tab) == [pips_bed, dots_bed, biscuits_bed]
}

test "a drag that misses Pip by a hair carries him, unless he's pinned" {
  tab = open_trio()
  is_pinned = each(false, true)
  if is_pinned { pin(tab, ["pip"]) }
  choose(tab, "dot")
  press_at(tab, beside_pip.0, beside_pip.1)
  drop_at(tab, beside_pip.0, 330.0)
  expect (message(tab) == "Pip is pinned.") == is_pinned
  expect drawn(tab, "pip") == (if is_pinned { pips_bed } else { "outside" })
}

test "a tap on a curled piglet's sore rump chooses it" {
  tab = open_trio()
  tab.click("Swap")
  choose(tab, "pip")
  tab.click("Curl")
  wait(1s)
  choose(tab, "biscuit")
  stored = tab.stored(:local, "piglets")
  tap_at(tab, -100.0, 0.0)
  expect chosen(tab) == "Dot" and tab.stored(:local, "piglets") == stored
}

test "a tap in any corner of a lying piglet's cells chooses it, and moves nobody" {
  set_time_limit(120s)
  (curled, rolled) = each((false, false), (true, true))
  tab = open_saved("night-8", [saved("pip", 0, 0, 2, curled: curled, rolled: rolled)])
  for cell in Pose { facing: 2, is_curled: curled, is_rolled: rolled }.cells() {
    for direction in hex.directions {
      choose(tab, "dot")
      corner = center(cell) + unit_at(angle(direction) + 30.0) * 54.0
      tap_at(tab, corner.x, corner.y)
      expect chosen(tab) == "Pip" and tab.is_disabled("Undo")
    }
  }
}

test "a tap on the straw moves nobody if a piglet lies down there before it ends" {
  tab = open_trio()
  other = open_tab("/?heap=night-8")
  choose(tab, "truffle")
  press_at(tab, 100.0, 0.0)
  other.press("e")
  expect drawn(tab, "dot") == "lying at 0px 0px, 180°, rolled"
  stored = tab.stored(:local, "piglets")
  tab.pointer_up()
  expect tab.stored(:local, "piglets") == stored
}

test "a tap in the corner of a stall chooses the piglet that waits there" {
  tab = open_trio()
  box = tab.bounding_boxes(css(".stall"))[0]
  expect tab.bounding_boxes(css(".stall")).size == 2
  stage = tab.bounding_box(css(".stage"))
  tab.point_at(css(".scene"), box.x - stage.x + 10.0, box.y - stage.y + box.height - 10.0)
  tab.pointer_down()
  tab.pointer_up()
  expect chosen(tab) == "Truffle"
}
