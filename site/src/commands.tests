import test_tabs { open_tab }
import ./player { drawn }

with test_tabs

test "the buttons put a piglet in, reshape it and take it out" {
  tab = open_tab("/")
  expect tab.is_disabled("Left") and tab.is_disabled("All out")
  tab.click("Put in")
  expect drawn(tab, "truffle") == "lying at -50px -87px, 0°, curled"
  tab.click("Right")
  tab.click("Uncurl")
  tab.click("Roll over")
  expect drawn(tab, "truffle") == "clambering at -50px -87px, 60°, rolled"
  tab.click("Take out")
  expect drawn(tab, "truffle") == "outside"
}

test "every move can be undone and redone, even sending everyone out" {
  tab = open_tab("/")
  tab.click("Put in")
  tab.click("All out")
  expect drawn(tab, "truffle") == "outside" and tab.is_disabled("Redo")
  tab.click("Undo")
  expect drawn(tab, "truffle") == "lying at -50px -87px, 0°, curled"
  tab.click("Undo")
  expect drawn(tab, "truffle") == "outside" and tab.is_disabled("Undo")
  tab.click("Redo")
  expect drawn(tab, "truffle") == "lying at -50px -87px, 0°, curled"
}
