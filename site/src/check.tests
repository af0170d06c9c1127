import test_tabs { css, open_tab, wait }
import ./player {
  ask, biscuits_bed, choose, chosen, drawn, lay, message, open_trio, open_two_mistakes, pick_up,
  pips_bed, point_at, wearing,
}

with test_tabs

test "Check tells a good first move from a silent dead end, and is no step of Undo" {
  tab = open_tab("/?heap=night-8")
  expect tab.is_disabled("Check") and tab.is_disabled("Pin")
  lay(tab, "dot", [(50.0, -87.0), (0.0, 0.0), (-50.0, 87.0)])
  expect ask(tab, "Check") == "So far, so good."
  tab.click("Right")
  expect drawn(tab, "dot") == "lying at 0px 0px, 180°"
  expect tab.count(css(".advice, .complaint, .wish.broken")) == 0
  expect ask(tab, "Check") == "Try moving Dot." and wearing(tab, "star") == ["dot"]
  tab.click("Undo")
  expect drawn(tab, "dot") == "lying at 0px 0px, 120°" and tab.count(css(".advice, .star")) == 0
  tab.click("Redo")
  expect tab.count(css(".advice, .star")) == 0
}

test "hints after a check move just the piglet that it starred" {
  tab = open_trio()
  choose(tab, "mabel")
  expect ask(tab, "Check") == "Try moving Dot." and tab.is_disabled("Undo")
  expect wearing(tab, "star") == ["dot"] and tab.count(css(".exclamation")) == 2
  expect chosen(tab) == "Mabel"
  for _ in 0..3 {
    expect tab.count(css(".snore")) == 0
    _ = ask(tab, "Hint")
    expect [drawn(tab, "pip"), drawn(tab, "biscuit")] == [pips_bed, biscuits_bed]
  }

  expect tab.count(css(".snore")) == 5 and tab.is_disabled("Check")
}

test "a clamberer alone can't be checked" {
  tab = open_tab("/")
  for button in ["Put in", "Uncurl"] { tab.click(button) }
  expect tab.count(css(".actor.clambering")) == 1 and tab.is_disabled("Check")
}

test "the answer replaces a complaint and outlasts a choice, but not a reload or another level" {
  tab = open_two_mistakes()
  expect tab.count(css(".complaint")) == 1
  tab.press("k")
  wait(1s)
  choose(tab, "dot")
  expect message(tab) == "Try moving Clover and Dot."
  if each(true, false) {
    tab.reload()
  } else {
    tab.click("Nights")
    tab.click(css("#pick-night-1"))
    tab.back()
  }

  expect tab.count(css(".advice")) == 0 and tab.count(css(".complaint")) == 1
}

test "while Mum thinks about one question, she isn't asked the other" {
  tab = open_trio()
  (first, second, reply) = each(
    ("Check", "Hint", "Try moving Dot."),
    ("Hint", "Check", "Mum nudges Dot into a good spot."),
  )
  tab.click(first)
  expect ask(tab, second) == reply and tab.count(css(".actor.lying")) == 3
  expect tab.is_enabled("Undo") == (first == "Hint")
}

test "a check waits for a press to end, and a drag drops it" {
  tab = open_trio()
  tab.click("Check")
  pick_up(tab, "mabel")
  wait(1s)
  expect message(tab) == "Mum is thinking…"
  is_dragged = each(true, false)
  if is_dragged { point_at(tab, 0.0, 0.0) }
  tab.press("escape")
  tab.pointer_up()
  wait(1s)
  expect tab.count(css(".advice")) == Int(not is_dragged)
}

test "another tab's move drops a check, or its answer" {
  tab = open_trio()
  other = open_tab("/?heap=night-8")
  tab.click("Check")
  wait(each(0s, 1s))
  other.click("Take out")
  wait(1s)
  expect drawn(tab, "dot") == "outside" and tab.count(css(".advice")) == 0
}

test "the answer is hidden while a piglet is lifted out, and is back if that's called off" {
  tab = open_trio()
  expect ask(tab, "Check") == "Try moving Dot."
  pick_up(tab, "dot")
  point_at(tab, 100.0, -87.0)
  expect tab.count(css(".advice, .star")) == 0
  tab.press("escape")
  expect message(tab) == "Try moving Dot."
}
