import test_tabs { css, open_tab, wait }
import ./player { drag, drawn, drop_at, pick_up, point_at, press_at, tap_at, tap_piglet }
import ./rules/generate
import ./rules/level { Level }

with test_tabs

test "a dragged piglet snaps to the grid, and can be dragged out again" {
  tab = open_tab("/")
  drag(tab, "otis", -35.0, 100.0)
  expect drawn(tab, "otis") == "lying at -50px 87px, 0°" and drawn(tab, "truffle") == "outside"
  drag(tab, "otis", -50.0, 200.0)
  expect drawn(tab, "otis") == "outside"
}

test "a piglet that doesn't fit clambers until it's curled" {
  tab = open_tab("/")
  drag(tab, "otis", -50.0, -87.0)
  expect drawn(tab, "otis") == "clambering at -50px -87px, 0°"
  expect tab.count(css(".footprint.blocked")) == 1
  tab.click("Curl")
  expect drawn(tab, "otis") == "lying at -50px -87px, 0°, curled"
  expect tab.count(css(".footprint.blocked")) == 0
}

test "tapping a piglet chooses it without moving it, and tapping the straw sends it there" {
  tab = open_tab("/")
  tap_piglet(tab, "otis")
  expect drawn(tab, "otis") == "outside" and tab.is_disabled("Undo")
  tap_at(tab, 50.0, 87.0)
  expect drawn(tab, "otis") == "lying at -50px 87px, 0°"
}

test "a tap that slips, but stays on its cell, is still a tap" {
  tab = open_tab("/")
  press_at(tab, 30.0, 87.0)
  drop_at(tab, 70.0, 87.0)
  expect drawn(tab, "truffle") == "lying at -50px 87px, 0°"
}

test "tracing three cells lays the chosen piglet along them, and tracing two does nothing" {
  tab = open_tab("/")
  press_at(tab, 50.0, 87.0)
  drop_at(tab, -50.0, 87.0)
  expect drawn(tab, "truffle") == "outside"

  press_at(tab, 50.0, 87.0)
  point_at(tab, -50.0, 87.0)
  drop_at(tab, -100.0, 0.0)
  expect drawn(tab, "truffle") == "lying at -50px 87px, -120°, curled"
}

test "a quick trace lays the piglet from tail to snout, though it skips the middle cell" {
  tab = open_tab("/")
  press_at(tab, 50.0, 87.0)
  drop_at(tab, -150.0, 87.0)
  expect drawn(tab, "truffle") == "lying at -50px 87px, 180°"
}

test "a trace that's taken back to its first cell does nothing" {
  tab = open_tab("/")
  press_at(tab, 50.0, 87.0)
  point_at(tab, -50.0, 87.0)
  drop_at(tab, 50.0, 87.0)
  expect drawn(tab, "truffle") == "outside"
}

test "every flick does what its footprint shows, and one along three cells is a trace" {
  set_time_limit(120s)
  tab = open_tab("/")
  pen = generate.generate(Level.night(1).recipe()).answer.pen
  for first in pen {
    for last in pen.filter(cell => cell != first) {
      press_at(tab, center(first).x, center(first).y)
      point_at(tab, center(last).x, center(last).y)
      has_footprint = tab.count(css(".footprint")) == 1
      drop_at(tab, center(last).x, center(last).y)
      expect tab.count(css(".actor.lying")) == Int(has_footprint)
      for way, degrees in [0, 60, 120, 180, -120, -60] {
        if pen.has(first.step(way)) and first.step(way).step(way) == last {
          expect drawn(tab, "truffle").ends_with(", {degrees}°")
        }
      }

      if has_footprint {
        tab.press("i")
        wait(1s)
      }
    }
  }
}

test "a drag that's interrupted changes nothing" {
  tab = open_tab("/")
  tab.finger_down(css(".stage"), 32.0, 203.0)
  tab.finger_move(css(".stage"), -50.0, 87.0)
  expect drawn(tab, "otis").starts_with("carried")
  tab.cancel_touch()
  expect drawn(tab, "otis") == "outside" and tab.is_disabled("Undo")
}

test "a second finger doesn't disturb the first one's drag" {
  tab = open_tab("/")
  tab.finger_down(css(".stage"), 32.0, 203.0)
  tab.finger_move(css(".stage"), -50.0, 87.0)
  tab.finger_down(css(".stage"), -132.0, 203.0, finger: 2)
  tab.finger_move(css(".stage"), -50.0, -87.0, finger: 2)
  tab.finger_up(finger: 2)
  tab.finger_up()
  expect drawn(tab, "otis") == "lying at -50px 87px, 0°" and drawn(tab, "truffle") == "outside"
}

test "a touch that the browser calls off, such as a palm's, doesn't end another's drag" {
  tab = open_tab("/")
  pick_up(tab, "otis")
  point_at(tab, 0.0, 0.0)
  tab.finger_down(css(".stage"), -132.0, 203.0)
  tab.cancel_touch()
  drop_at(tab, -50.0, 87.0)
  expect drawn(tab, "otis") == "lying at -50px 87px, 0°"
}

test "wherever a stray touch starts, and however it ends, a drag or a trace goes on" {
  set_time_limit(120s)
  tab = open_tab("/")
  on_truffle = (-132.0, 203.0)
  on_otis = (32.0, 203.0)
  on_straw = (-150.0, 87.0)
  (start, end) = each((on_truffle, -50.0), (on_straw, 50.0))
  press_at(tab, start.0, start.1)
  point_at(tab, -50.0, 87.0)
  for (x, y) in [on_otis, on_straw] {
    for is_canceled in [false, true] {
      tab.finger_down(css(".stage"), x, y)
      tab.finger_move(css(".stage"), -50.0, -87.0)
      if is_canceled { tab.cancel_touch() } else { tab.finger_up() }
    }
  }

  drop_at(tab, end, 87.0)
  expect drawn(tab, "truffle") == "lying at -50px 87px, 0°" and drawn(tab, "otis") == "outside"
}

test "a clambering piglet lies down when the one under it is picked up" {
  tab = open_tab("/")
  drag(tab, "otis", -50.0, 87.0)
  drag(tab, "truffle", -50.0, 87.0)
  tab.click("Left")
  tab.click("Curl")
  tab.click("Roll over")
  expect drawn(tab, "truffle") == "clambering at -50px 87px, -60°, curled, rolled"
  press_at(tab, 70.0, 100.0)
  drop_at(tab, 70.0, 240.0)
  expect drawn(tab, "truffle") == "lying at -50px 87px, -60°, curled, rolled"
}

test "a piglet that's dropped where it was finds that a clamberer has taken its place" {
  tab = open_tab("/")
  drag(tab, "otis", -50.0, 87.0)
  drag(tab, "truffle", -50.0, 87.0)
  for button in ["Left", "Curl", "Roll over"] { tab.click(button) }
  press_at(tab, 70.0, 100.0)
  point_at(tab, 70.0, 240.0)
  drop_at(tab, 70.0, 100.0)
  expect drawn(tab, "otis") == "clambering at -50px 87px, 0°"
  expect drawn(tab, "truffle") == "lying at -50px 87px, -60°, curled, rolled"
}
