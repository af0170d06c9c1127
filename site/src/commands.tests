import test_tabs { css, open_tab }
import ./player { drawn }

with test_tabs

test "the buttons put a piglet in, reshape it and take it out" {
  tab = open_tab("/")
  expect tab.is_disabled("Left") and tab.is_disabled("All out")
  tab.click("Put in")
  expect drawn(tab, "truffle") == "lying at -50px -87px, 0°, curled"
  tab.click("Right")
  tab.click("Uncurl")
  tab.click("Roll over")
  expect drawn(tab, "truffle") == "clambering at -50px -87px, 60°, rolled"
  tab.click("Take out")
  expect drawn(tab, "truffle") == "outside"
}

test "every move can be undone and redone, even sending everyone out" {
  tab = open_tab("/")
  tab.click("Put in")
  tab.click("All out")
  expect drawn(tab, "truffle") == "outside" and tab.is_disabled("Redo")
  tab.click("Undo")
  expect drawn(tab, "truffle") == "lying at -50px -87px, 0°, curled"
  tab.click("Undo")
  expect drawn(tab, "truffle") == "outside" and tab.is_disabled("Undo")
  tab.click("Redo")
  expect drawn(tab, "truffle") == "lying at -50px -87px, 0°, curled"
}

test "a hint moves one piglet, says so, and can be undone" {
  tab = open_tab("/")
  tab.click("Hint")
  expect tab.texts(css(".tag.lying")) == ["Truffle"]
  expect tab.is_visible("Mum nudges Truffle into a good spot.")
  tab.click("Undo")
  expect tab.count(css(".actor.lying")) == 0
  expect not tab.is_visible("Mum nudges Truffle into a good spot.")
}

test "all twelve nights can be played through, and strays come after them" {
  set_time_limit(120s)
  tab = open_tab("/")
  for night, piglets in [2, 3, 4, 4, 3, 4, 5, 5, 6, 6, 7, 8] {
    for _ in 0..piglets { tab.click("Hint") }
    expect tab.count(css(".snore")) == piglets and tab.is_disabled("Hint")
    expect tab.count(css(".wish:not(.granted)")) == 0
    tab.click(if night < 11 { "Next night" } else { "Another litter" })
  }

  expect tab.texts(css("h2")) == ["A litter of 8"]
}

test "Mum's words don't come back with the heap that she left" {
  tab = open_tab("/?heap=night-7")
  tab.click("Hint")
  expect tab.has_text(css(".message"), "Mum nudges")
  for button in ["Left", "Right"] { tab.click(button) }
  expect not tab.has_text(css(".message"), "Mum nudges")
}
