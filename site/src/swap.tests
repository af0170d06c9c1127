import test_tabs { BrowserTab, css, open_tab, role, wait }
import ./player {
  ask, biscuits_bed, choose, chosen, dots_bed, drag, drawn, drop_at, finish_first_night,
  is_the_trio, message, open_saved, open_trio, pick_up, pin, pips_bed, point_at, press_at, saved,
  tap_at, tap_piglet, trio, wearing,
}

with test_tabs

const prompt = "Swap Dot with whom?"

test "Swap is unavailable while the pen is empty, and one clamberer is enough" {
  tab = open_tab("/?heap=night-8")
  tab.press("s")
  expect tab.is_disabled("Swap") and message(tab) != prompt
  tab.click("Put in")
  for _ in 0..2 { tab.click("Left") }
  choose(tab, "pip")
  expect tab.count(css(".actor.clambering")) == 1 and tab.is_enabled("Swap")
}

test "a tap answers the prompt, and the swap is saved, shared and undone like a move" {
  set_time_limit(120s)
  tab = open_trio()
  other = open_tab("/?heap=night-8")
  choose(tab, "dot")
  tab.click("Swap")
  expect message(tab) == prompt
  tap_piglet(tab, "pip")
  swapped: List<Text> = [pips_bed, dots_bed, biscuits_bed]
  expect trio(tab) == swapped and chosen(tab) == "Dot" and message(tab).contains("My back is cold!")
  tab.click("Undo")
  expect is_the_trio(tab) and tab.is_disabled("Undo")
  tab.click("Redo")
  expect trio(tab) == swapped and trio(other) == swapped
  tab.reload()
  expect trio(tab) == swapped
}

test "a piglet in the yard takes another's place, and two in the yard stay as they are" {
  set_time_limit(120s)
  tab = open_trio()
  for name in ["truffle", "mabel"] {
    choose(tab, name)
    tab.press("s")
    tap_piglet(tab, "dot")
    expect drawn(tab, "truffle") == dots_bed and trio(tab) == ["outside", pips_bed, biscuits_bed]
    expect tab.has_text(css(".tally"), "· 5 of 15 wishes granted")
    expect not message(tab).starts_with("Swap") and chosen(tab).lower_ascii() == name
  }

  tab.click("Undo")
  expect is_the_trio(tab) and tab.is_disabled("Undo")
}

test "a swap by the keyboard alone clears Mum's stars, and can finish the night" {
  tab = open_saved("night-8", [
    saved("dot", 0, 1, 5, rolled: true),
    saved("pip", -2, 0, 1, curled: true, rolled: true),
    saved("truffle", 0, -1, 2, curled: true),
    saved("biscuit", 1, 1, 5, rolled: true),
    saved("mabel", 0, 0, 2),
  ])
  expect tab.has_text(css(".tally"), "· 9 of 15 wishes granted")
  expect ask(tab, "Check") == "Try moving Dot and Mabel."
  tab.press_in(css("#card-dot button"), "enter")
  tab.press("s")
  expect message(tab) == prompt and wearing(tab, "star") == ["dot", "mabel"]
  for _ in 0..4 { tab.press("tab") }
  expect tab.is_focused(css("#card-mabel button"))
  tab.press(each("enter", "space"))
  expect tab.count(css(".snore")) == 5 and wearing(tab, "star").is_empty() and chosen(tab) == "Dot"
  tab.click("Nights")
  expect tab.count(css("#pick-night-8.finished")) == 1
}

test "a swap leaves a clamberer clambering, or has it lie down in the other's place" {
  tab = open_trio(others: [saved("truffle", -2, 1, 1, rolled: true)])
  on_top = "clambering at -150px 87px, 60°, rolled"
  for (one, other, pip, truffle) in [
    ("pip", "biscuit", biscuits_bed, on_top),
    ("truffle", "pip", on_top, biscuits_bed),
  ] {
    choose(tab, one)
    tab.press("s")
    choose(tab, other)
    expect trio(tab) == [dots_bed, pip, pips_bed] and drawn(tab, "truffle") == truffle
    tab.reload()
    expect trio(tab) == [dots_bed, pip, pips_bed] and drawn(tab, "truffle") == truffle
  }
}

// The last way is a tap that strays a little, but stays on its cell.
fn call_off(tab: BrowserTab, way: Str) {
  match way {
    "Swap" => tab.click(way)
    "s" | "escape" => tab.press(way)
    "dot" => tap_piglet(tab, "dot")
    "straw" => tap_at(tab, -50.0, -87.0)
    else => {
      press_at(tab, -50.0, -87.0)
      drop_at(tab, -25.0, -87.0)
    }
  }
}

const ways_to_call_off: List<Text> = ["Swap", "s", "escape", "dot", "straw", "shaky"]

test "calling the prompt off brings Mum's advice back, and does nothing else" {
  set_time_limit(120s)
  tab = open_trio()
  expect ask(tab, "Check") == "Try moving Dot."
  for way in ways_to_call_off {
    tab.click("Swap")
    expect message(tab) == prompt
    call_off(tab, way)
    expect message(tab) == "Try moving Dot." and is_the_trio(tab) and tab.is_disabled("Undo")
  }
}

test "no way of calling the prompt off drops what Mum is thinking about" {
  set_time_limit(120s)
  tab = open_trio()
  for way in ways_to_call_off {
    for key in ["q", "e", "k", "s"] { tab.press(key) }
    call_off(tab, way)
    wait(1s)
    expect message(tab) == "Try moving Dot."
  }
}

test "a drag or a trace calls the prompt off, and does its usual job" {
  set_time_limit(120s)
  tab = open_trio()
  for key in ["n", "s"] { tab.press(key) }
  drag(tab, "biscuit", 0.0, 330.0)
  expect trio(tab) == [dots_bed, pips_bed, "outside"] and chosen(tab) == "Biscuit"
  tab.press("s")
  press_at(tab, -50.0, -87.0)
  expect message(tab) == "Swap Biscuit with whom?"
  point_at(tab, -100.0, 0.0)
  expect not message(tab).starts_with("Swap")
  drop_at(tab, -50.0, 87.0)
  expect drawn(tab, "biscuit").contains(" at -100px 0px, 60°, curled")
}

test "another tab's move calls the prompt off, even in the middle of a tap" {
  set_time_limit(120s)
  tab = open_trio()
  other = open_tab("/?heap=night-8")
  tab.press("s")
  pressed = each("nothing", "pip", "straw")
  if pressed == "pip" { pick_up(tab, "pip") }
  if pressed == "straw" { press_at(tab, -50.0, -87.0) }

  expect message(tab) == prompt
  choose(other, "biscuit")
  other.click("Take out")
  expect message(tab) != prompt
  if pressed == "nothing" { tap_piglet(tab, "pip") } else { tab.pointer_up() }
  expect trio(tab) == [dots_bed, pips_bed, "outside"]
  expect chosen(tab) == (if pressed == "straw" { "Dot" } else { "Pip" })
}

test "a touch that's interrupted leaves the prompt, and a finger can answer it" {
  tab = open_trio()
  tab.press("s")
  tab.finger_down(css(".stage"), -150.0, 87.0)
  tab.cancel_touch()
  expect message(tab) == prompt and is_the_trio(tab)
  tab.finger_down(css(".stage"), -150.0, 87.0)
  tab.finger_move(css(".stage"), -145.0, 87.0)
  tab.finger_up()
  expect trio(tab) == [pips_bed, dots_bed, biscuits_bed] and chosen(tab) == "Dot"
}

test "another button calls the prompt off, and does its usual job" {
  tab = open_trio()
  tab.click("Swap")
  expect ask(tab, "Check") == "Try moving Dot."
  for button in ["Swap", "Take out"] { tab.click(button) }
  expect message(tab) != prompt and drawn(tab, "dot") == "outside"
}

test "Escape calls the prompt off, even when the pointer has rested on a button" {
  tab = open_trio()
  tab.hover("Swap")
  wait(1s)
  expect tab.is_visible(role(:tooltip))
  tab.click("Swap")
  tab.hover("Check")
  wait(1s)
  expect message(tab) == prompt
  tab.press("escape")
  expect message(tab) != prompt
}

test "another key calls the prompt off and does its job, even if it has none to do" {
  tab = open_trio()
  for key in ["s", "ctrl+z"] { tab.press(key) }
  expect message(tab) != prompt and is_the_trio(tab)
  for key in ["s", "n"] { tab.press(key) }
  expect not message(tab).starts_with("Swap") and chosen(tab) == "Pip" and is_the_trio(tab)
  for key in ["s", "i"] { tab.press(key) }
  expect not message(tab).starts_with("Swap") and drawn(tab, "pip") == "outside"
}

test "Mum goes on thinking through the prompt, and her advice waits behind it" {
  tab = open_trio()
  for key in ["k", "s"] { tab.press(key) }
  wait(each(0s, 1s))
  expect message(tab) == prompt
  tab.press(each("escape", "k"))
  wait(1s)
  expect message(tab) == "Try moving Dot."
}

test "a hint that lands calls the prompt off, and picking the same piglet is no new choice" {
  tab = open_trio()
  choose(tab, "pip")
  for key in ["h", "s"] { tab.press(key) }
  if each(true, false) { choose(tab, "pip") }
  wait(1s)
  expect message(tab) == "Mum nudges Dot into a good spot." and chosen(tab) == "Dot"
}

test "a swap drops what Mum is thinking about" {
  tab = open_trio()
  tab.press(each("k", "h"))
  tab.press("s")
  choose(tab, "pip")
  wait(1m)
  expect tab.count(css(".advice")) == 0 and trio(tab) == [pips_bed, dots_bed, biscuits_bed]
}

test "the prompt doesn't outlast a reload or the level" {
  tab = open_trio()
  tab.press("s")
  expect message(tab) == prompt
  if each(true, false) {
    tab.reload()
  } else {
    tab.click("Nights")
    tab.click(css("#pick-night-1"))
    expect not message(tab).starts_with("Swap")
    tab.back()
  }

  choose(tab, "pip")
  expect chosen(tab) == "Pip" and is_the_trio(tab)
}

test "a pinned piglet is never swapped, and the page says why" {
  tab = open_trio()
  pin(tab, ["pip"])
  stored = tab.stored(:local, "piglets")
  tab.press("s")
  expect message(tab) == "Pip is pinned." and tab.is_disabled("Swap")
  choose(tab, "dot")
  for _ in 0..2 {
    tab.press("s")
    expect message(tab) == prompt
    choose(tab, "pip")
    expect message(tab) == "Pip is pinned." and chosen(tab) == "Dot"
  }

  expect is_the_trio(tab) and tab.stored(:local, "piglets") == stored
}

test "a snoring heap shows its names during the prompt, and a tap can answer" {
  tab = open_tab("/")
  finish_first_night(tab)
  wait(3s)
  beds = [drawn(tab, "truffle"), drawn(tab, "otis")]
  expect tab.count(css(".name.faded")) == 2
  tab.press("s")
  wait(1s)
  expect message(tab) == "Swap Otis with whom? Next night" and tab.count(css(".faded, .snore")) == 0
  tab.press("escape")
  expect tab.count(css(".name.faded")) == 2 and tab.count(css(".snore")) == 2
  tab.press("s")
  wait(1s)
  tap_piglet(tab, "truffle")
  expect [drawn(tab, "otis"), drawn(tab, "truffle")] == beds
}

test "a snoring heap keeps still for a trace that calls the prompt off" {
  set_time_limit(120s)
  tab = open_trio()
  for _ in 0..3 { _ = ask(tab, "Hint") }
  expect tab.count(css(".hushed")) == 1 and chosen(tab) == "Mabel"
  tab.click("Swap")
  wait(1s)
  press_at(tab, 0.0, 173.0)
  point_at(tab, 50.0, 87.0)
  expect not message(tab).starts_with("Swap") and tab.count(css(".hushed")) == 0
  drop_at(tab, 100.0, 0.0)
  expect drawn(tab, "mabel").starts_with("lying at 50px 87px, -60°")
}

test "the bare ground, Sound and the dialogs leave the prompt" {
  set_time_limit(120s)
  tab = open_trio()
  tab.resize(1280, 800)
  tab.click("Swap")
  tap_at(tab, -200.0, 173.0)
  expect message(tab) == prompt
  tab.click("Sound")
  expect message(tab) == prompt
  for dialog in ["Nights", "How to play"] {
    for button in [dialog, "Close"] { tab.click(button) }
    expect message(tab) == prompt
  }

  wait(1s)
  choose(tab, "pip")
  expect trio(tab) == [pips_bed, dots_bed, biscuits_bed] and chosen(tab) == "Dot"
}
