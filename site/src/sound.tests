import test_tabs { css, open_tab, wait }
import ./player { drag }

with test_tabs

test "the sound stays off once it's turned off" {
  tab = open_tab("/")
  expect tab.attribute("Sound", "aria-pressed") == "true"
  tab.click("Sound")
  tab.reload()
  expect tab.attribute("Sound", "aria-pressed") == "false"
}

// Dragging moves this test to Chromium, which really plays the noises.
test "the heap sleeps on after its snores have played out" {
  tab = open_tab("/")
  tab.click("Put in")
  drag(tab, "otis", -50.0, 87.0)
  wait(25s)
  expect tab.count(css(".snore")) == 2
}
