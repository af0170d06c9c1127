import test_tabs { BrowserTab, css, open_tab, wait }
import ./player {
  ask, choose, chosen, dots_bed, drag, drawn, drop_at, finish_first_night, message, open_trio,
  pick_up, pin, pips_bed, point_at, press_at, tap_at, wearing,
}

with test_tabs

fn is_pinned(tab: BrowserTab, name: Str) -> Bool {
  choose(tab, name)
  expect tab.is_visible("Unpin") == wearing(tab, "pin").has(name)
  tab.is_visible("Unpin")
}

test "Check and Hint work round a pinned piglet" {
  set_time_limit(120s)
  tab = open_trio()
  pin(tab, ["dot"])
  expect ask(tab, "Check") == "Try moving Pip and Biscuit."
  for _ in 0..4 {
    expect tab.count(css(".snore")) == 0
    _ = ask(tab, "Hint")
    expect drawn(tab, "dot") == dots_bed
  }

  expect tab.count(css(".snore")) == 5 and is_pinned(tab, "dot")
}

test "when the pins rule out every heap, Check and Hint say whom to unpin" {
  set_time_limit(120s)
  tab = open_trio()
  pin(tab, ["dot", "pip", "biscuit"])
  saved = tab.stored(:local, "piglets")
  expect ask(tab, each("Check", "Hint")) == "Try unpinning Dot."
  expect tab.stored(:local, "piglets") == saved and wearing(tab, "star") == ["dot"]
  expect wearing(tab, "pin") == ["biscuit", "dot", "pip"]
  tab.click("Undo")
  expect not is_pinned(tab, "biscuit")
  either = ask(tab, "Check")
  expect either is "Try unpinning Dot." | "Try unpinning Pip."
  for button in ["Check", "Hint"] { expect ask(tab, button) == either }
  pin(tab, ["biscuit", "dot"])
  expect ask(tab, "Check") == "Try moving Dot."
}

// Truffle is dropped on just Pip's cells.
fn clamber_on_pip(tab: BrowserTab) {
  pick_up(tab, "truffle")
  point_at(tab, -150.0, 87.0)
  tab.press("e")
  drop_at(tab, -150.0, 87.0)
  expect drawn(tab, "truffle") == "clambering at -150px 87px, 60°"
}

test "no drag, tap, trace or key moves a pinned piglet, and each says why" {
  set_time_limit(120s)
  tab = open_trio()
  clamber_on_pip(tab)
  expect tab.is_disabled("Pin") and ask(tab, "Check") == "Try moving Dot."
  pin(tab, ["pip"])
  for button in ["Left", "Right", "Curl", "Roll over", "Take out"] {
    expect tab.is_disabled(button)
  }

  saved = tab.stored(:local, "piglets")
  for way in ["drag", "tap", "trace", "q", "e", "c", "r", "i", "left", "right", "up", "down"] {
    choose(tab, "pip")
    expect message(tab) != "Pip is pinned."
    match way {
      "drag" => drag(tab, "pip", 0.0, 330.0)
      "tap" => tap_at(tab, -50.0, -87.0)
      "trace" => {
        press_at(tab, -50.0, -87.0)
        point_at(tab, -100.0, 0.0)
        drop_at(tab, -50.0, 87.0)
      }
      else => tab.press(way)
    }

    expect message(tab) == "Pip is pinned." and drawn(tab, "pip") == pips_bed
  }

  expect tab.stored(:local, "piglets") == saved
}

test "All out leaves a pinned piglet, and a pin is saved, shared and undone like a move" {
  set_time_limit(120s)
  tab = open_trio()
  clamber_on_pip(tab)
  other = open_tab("/?heap=night-8")
  choose(tab, "pip")
  for button in ["Pin", "All out"] { tab.click(button) }
  expect tab.count(css(".actor.outside")) == 4 and tab.is_disabled("All out")
  expect ask(tab, "Check") == "So far, so good."
  expect drawn(other, "pip") == pips_bed and is_pinned(other, "pip")
  tab.click("Undo")
  expect tab.count(css(".actor.outside")) == 1 and is_pinned(tab, "pip")
  tab.click("Undo")
  expect tab.count(css(".actor.outside")) == 1 and not is_pinned(tab, "pip")
  tab.click("Redo")
  tab.reload()
  expect drawn(tab, "pip") == pips_bed and is_pinned(tab, "pip")
}

test "the page says that a piglet is pinned until the next choice, question or change" {
  tab = open_trio()
  pin(tab, ["dot"])
  expect ask(tab, "Check") == "Try moving Pip and Biscuit."
  tab.press("q")
  wait(1m)
  expect message(tab) == "Dot is pinned."
  key = each("n", "k", "p")
  tab.press(key)
  expect message(tab) != "Dot is pinned." and tab.count(css(".advice")) == Int(key != "p")
}

test "a pin drops what Mum is thinking about, and a key that's refused doesn't" {
  tab = open_trio()
  tab.press(each("k", "h"))
  tab.press("p")
  wait(1m)
  expect tab.count(css(".advice")) == 0 and drawn(tab, "dot") == dots_bed
  for key in ["k", "q"] { tab.press(key) }
  wait(1s)
  expect message(tab) == "Try moving Pip and Biscuit."
}

test "a piglet in the air can't be pinned, and is put back if another tab pins it" {
  set_time_limit(120s)
  tab = open_trio()
  other = open_tab("/?heap=night-8")
  pick_up(tab, "pip")
  point_at(tab, 0.0, 330.0)
  tab.press("p")
  expect tab.is_disabled("Pin") and drawn(tab, "pip").starts_with("carried")
  pin(other, ["pip"])
  expect drawn(tab, "pip") == pips_bed
  if each(true, false) { tab.pointer_up() } else { point_at(tab, 50.0, 330.0) }
  expect drawn(tab, "pip") == pips_bed and message(tab) == "Pip is pinned."
}

test "a sleeping piglet can be pinned, and trying to move it leaves the way to the next night" {
  tab = open_tab("/")
  finish_first_night(tab)
  for key in ["p", "r"] { tab.press(key) }
  expect tab.count(css(".snore")) == 2 and message(tab) == "Otis is pinned. Next night"
}

test "keys still work when a pin has made the focused button unavailable" {
  tab = open_trio()
  for _ in 0..2 { tab.click("Roll over") }
  for key in ["p", "r"] { tab.press(key) }
  expect message(tab) == "Dot is pinned." and drawn(tab, "dot") == dots_bed
  tab.press("p")
  expect tab.is_enabled("Roll over")
}

test "saying that a piglet is pinned leaves Mum's stars, and her words come back after it" {
  tab = open_trio()
  tab.click("Pin")
  expect ask(tab, "Check") == "Try moving Pip and Biscuit."
  expect wearing(tab, "star") == ["biscuit", "pip"]
  for key in ["q", "s"] {
    tab.press(key)
    expect message(tab) == "Dot is pinned." and wearing(tab, "star") == ["biscuit", "pip"]
  }

  tab.press("n")
  expect chosen(tab) == "Pip" and message(tab) == "Try moving Pip and Biscuit."
  expect wearing(tab, "star") == ["biscuit", "pip"]
}
