import test_tabs
import ../player { choose, chosen, message, open_saved, saved }

with test_tabs

fn has_no_room(name: Str) -> Text {
  "{name} can’t lie down there. Turn, curl or move until there’s room."
}

test "a clamberer is mentioned before any complaint, and the chosen one before the others" {
  tab = open_saved("night-8", [
    saved("dot", -2, 1, 1, rolled: true),
    saved("truffle", 2, 0, 0),
    saved("mabel", 0, 2, 1),
  ])
  expect chosen(tab) == "Dot" and message(tab) == has_no_room("Truffle")
  choose(tab, "mabel")
  expect message(tab) == has_no_room("Mabel")
  choose(tab, "truffle")
  tab.click("Take out")
  expect message(tab) == has_no_room("Mabel")
  choose(tab, "mabel")
  tab.click("Take out")
  expect message(tab) == "Dot: “My back is cold!”"
}
