// The largest litter in small windows. test/windows.mjs tries many more sizes.
import test_tabs { BrowserTab, css, open_tab, wait }
import ./player {
  ask, choose, chosen, drawn, drop_at, message, open_two_mistakes, point_at, press_at, tap_piglet,
  wearing,
}

with test_tabs

fn shows_whole(tab: BrowserTab, target: Str, width: Int, height: Int) -> Bool {
  box = tab.bounding_box(target)
  box.x >= 0.0
    and box.y >= 0.0
    and box.x + box.width <= F64(width)
    and box.y + box.height <= F64(height)
}

// Turns the wheel until the target is in the middle of the window, or the page has ended.
fn scroll_to(tab: BrowserTab, target: Str, height: Int) {
  box = tab.bounding_box(target)
  tab.scroll_by(css(".barn"), 0.0, box.y + (box.height - F64(height)) / 2.0)
}

test "a tiny window scrolls down to the pen, the buttons and the cards, and a trace is true" {
  (width, height) = each((320, 256), (427, 240))
  tab = open_tab("/?heap=night-12")
  tab.resize(width, height)
  expect not tab.overflows_horizontally(css("html, header, main, .toolbar, .cards"))
  for target in [
    "Nights", "Left", "Hint", css("#card-biscuit"), css("#card-truffle"), css(".stage"),
  ] {
    scroll_to(tab, target, height)
    expect shows_whole(tab, target, width, height)
  }

  press_at(tab, -100.0, 0.0)
  point_at(tab, 0.0, 0.0)
  drop_at(tab, 50.0, 87.0)
  expect drawn(tab, "biscuit") == "lying at 0px 0px, 60°, curled"

  // The page mustn't run off to a card while the player is busy in the pen.
  tap_piglet(tab, "truffle")
  expect chosen(tab) == "Truffle"
  expect shows_whole(tab, css(".stage"), width, height)
}

// The pen used to be 210 px wide on the first, and 222 px on the second.
test "a phone shows a large pen, the buttons and the chosen card together" {
  (width, height) = each((375, 620), (844, 390))
  tab = open_tab("/?heap=night-12")
  for _ in 0..6 { tab.click("Hint") }
  tab.resize(width, height)
  expect tab.bounding_box(css(".bedding")).width >= 290.0
  for selector in ["header", ".stage", ".toolbar", "#card-dot"] {
    expect shows_whole(tab, css(selector), width, height)
  }

  (card, list) = (tab.bounding_box(css("#card-dot")), tab.bounding_box(css(".cards")))
  expect list.y <= card.y and card.y + card.height <= list.y + list.height
}

test "a phone shows Mum's answer with all the rest, and no pin or star is on a name" {
  set_time_limit(120s)
  (width, height) = each((375, 620), (844, 390))
  tab = open_two_mistakes()
  tab.resize(width, height)
  expect wearing(tab, "pin").is_empty() and ask(tab, "Check") == "Try moving Clover and Dot."
  for _ in 0..8 {
    for key in ["p", "n"] { tab.press(key) }
  }

  choose(tab, "dot")
  expect ask(tab, "Check") == "Try unpinning Clover and Dot."
  expect wearing(tab, "pin").size == 8 and wearing(tab, "star") == ["clover", "dot"]
  expect tab.bounding_box(css(".bedding")).width >= 290.0
  for selector in [".advice", ".stage", ".toolbar", "#card-dot"] {
    expect shows_whole(tab, css(selector), width, height)
  }

  expect not tab.overflows_horizontally(css(".toolbar, .tool"))
  for (place, name) in [(".stage", ".name"), (".cards", "button")] {
    names = tab.bounding_boxes(css("{place} {name}"))
    for badge in tab.bounding_boxes(css("{place} .wearing")) {
      expect not names.any(it => it.overlaps(badge))
    }
  }
}

test "a phone shows Swap's prompt with all the rest, and a tap answers it, asleep or not" {
  set_time_limit(120s)
  (width, height) = each((375, 620), (844, 390))
  is_asleep = each(false, true)
  tab = open_two_mistakes()
  if is_asleep {
    for _ in 0..2 { _ = ask(tab, "Hint") }
  }

  expect tab.count(css(".snore")) == (if is_asleep { 8 } else { 0 })
  tab.resize(width, height)
  choose(tab, "dot")
  beds = [drawn(tab, "dot"), drawn(tab, "otis")]
  tab.click("Swap")
  wait(1s)
  expect message(tab).starts_with("Swap Dot with whom?")
  for selector in [".prompt", ".stage", ".toolbar", "#card-dot"] {
    expect shows_whole(tab, css(selector), width, height)
  }

  (card, list) = (tab.bounding_box(css("#card-dot")), tab.bounding_box(css(".cards")))
  expect list.y <= card.y and card.y + card.height <= list.y + list.height
  expect not tab.overflows_horizontally(css(".toolbar, .tool"))
  tap_piglet(tab, "otis")
  expect [drawn(tab, "otis"), drawn(tab, "dot")] == beds
}
