import test_tabs { css, open_tab }
import ./player { drawn, drop_at, pick_up, point_at }

with test_tabs

test "the first night can be played by keys alone, which can't push a piglet out of the pen" {
  tab = open_tab("/")
  for key in ["n", "i", "c", "down", "down", "down", "right", "right", "right", "left"] {
    tab.press(key)
  }

  expect drawn(tab, "otis") == "lying at -50px 87px, 0°"
  for key in ["n", "i"] { tab.press(key) }
  expect tab.count(css(".snore")) == 2
  tab.press("ctrl+z")
  expect drawn(tab, "truffle") == "outside"
}

test "a piglet can be reshaped in the air, and the whole drag is one move" {
  tab = open_tab("/")
  pick_up(tab, "otis")
  point_at(tab, 0.0, 20.0)
  for key in ["e", "r"] { tab.press(key) }
  drop_at(tab, 0.0, 0.0)
  expect drawn(tab, "otis").ends_with(", 60°, rolled") and tab.count(css(".actor.lying")) == 1
  tab.click("Undo")
  expect drawn(tab, "otis") == "outside"
}

test "Escape, or choosing another piglet, calls off a drag" {
  tab = open_tab("/")
  pick_up(tab, "otis")
  point_at(tab, 0.0, 20.0)
  tab.press(each("escape", "n"))
  drop_at(tab, -50.0, 87.0)
  expect tab.count(css(".actor.outside")) == 2
}

test "keys don't reach the pen through a dialog" {
  tab = open_tab("/")
  tab.click("Nights")
  tab.press("i")
  tab.press("escape")
  expect tab.count(css(".actor.outside")) == 2 and tab.count(css("dialog")) == 0
}

test "keys also move a piglet up, turn it left, redo a move and ask for a hint" {
  tab = open_tab("/")
  for key in ["i", "down", "up", "q"] { tab.press(key) }
  expect drawn(tab, "truffle") == "clambering at -50px -87px, -60°, curled"
  tab.press("ctrl+z")
  expect drawn(tab, "truffle") == "lying at -50px -87px, 0°, curled"
  tab.press("ctrl+shift+z")
  expect drawn(tab, "truffle") == "clambering at -50px -87px, -60°, curled"
  tab.press("h")
  expect tab.is_visible("Mum nudges Truffle into a good spot.")
}

test "a piglet in the yard can't be turned, and any arrow key puts it in" {
  tab = open_tab("/")
  tab.press("q")
  expect drawn(tab, "truffle") == "outside" and tab.is_disabled("Undo")
  tab.press(each("left", "right", "up", "down"))
  expect drawn(tab, "truffle") == "lying at -50px -87px, 0°, curled"
}
