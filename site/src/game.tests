import random
import test_tabs { BrowserTab, css, open_blank_tab, open_tab }
import ./player { choose, drawn, finish_first_night }

with test_tabs

test "a reload keeps the heap, including what was undone" {
  tab = open_tab("/")
  finish_first_night(tab)
  tab.click("Undo")
  tab.reload()
  expect tab.texts(css(".tag.lying")) == ["Truffle"]
}

test "a finished night is ticked off, and the next visit starts after it" {
  tab = open_tab("/")
  finish_first_night(tab)
  tab.click("All out")
  tab.visit("/")
  expect tab.address() == "/?heap=night-2"
  tab.click("Nights")
  expect tab.texts(css(".choice.finished")) == ["1 Two’s company Fast asleep"]
}

test "two tabs keep each other's progress" {
  set_time_limit(120s)
  (one, other) = (open_tab("/?heap=night-1"), open_tab("/?heap=night-5"))
  finish_first_night(one)
  other.click("Put in")
  one.reload()
  other.reload()
  expect one.count(css(".snore")) == 2 and other.texts(css(".tag.lying")) == ["Biscuit"]
}

test "a move in a tab that was left open keeps what another tab did to that heap" {
  set_time_limit(120s)
  (forgotten, other) = (open_tab("/?heap=night-5"), open_tab("/?heap=night-5"))
  for _ in 0..2 { other.click("Hint") }
  choose(forgotten, "otis")
  forgotten.click("Put in")
  other.reload()
  expect other.texts(css(".tag.lying")) == ["Fig", "Otis", "Biscuit"]
}

type Step = move | undo | redo | reload | change_night

// Moves and undos come up more often, so that there's a history to lose.
const steps: List<Step> = [:move, :move, :move, :undo, :undo, :redo, :redo, :reload, :change_night]

fn in_the_yard(tab: BrowserTab) -> List<Text> { tab.texts(css(".tag.outside")).sorted() }

test "every tab shows its night's latest heap, and can undo only its own moves" {
  set_time_limit(480s)
  tabs = [open_tab("/?heap=night-1"), open_tab("/?heap=night-1")]
  tabs[0].click("Sound")  // The simulated browser, which is quicker, has none.
  var nights = [1, 1], undos = [0, 0], redos = [0, 0], latest = Map<Int, List<Text>>()
  var rng = random.new(1)
  for _ in 0..150 {
    (mine, step) = (rng.below(2), steps[rng.below(steps.size)])
    (tab, theirs) = (tabs[mine], 1 - mine)
    before = in_the_yard(tab)
    match step {
      :move => for key in ["n", "i"] { tab.press(key) }
      :undo => tab.press("ctrl+z")
      :redo => tab.press("ctrl+shift+z")
      :reload => tab.reload()
      :change_night => {
        nights[mine] = 3 - nights[mine]
        tab.visit("/?heap=night-{nights[mine]}")
      }
    }

    if step is :reload | :change_night {
      undos[mine] = 0
      redos[mine] = 0
    } else if in_the_yard(tab) != before {
      latest[nights[mine]] = in_the_yard(tab)
      onward = if step == :undo { -1 } else { 1 }
      undos[mine] += onward
      redos[mine] = if step == :move { 0 } else { redos[mine] - onward }
      if nights[theirs] == nights[mine] {
        undos[theirs] = 0
        redos[theirs] = 0
      }
    }

    for i, shown in tabs {
      if latest.get(nights[i]) is some(yard) { expect in_the_yard(shown) == yard }
      expect (shown.is_enabled("Undo"), shown.is_enabled("Redo")) == (undos[i] > 0, redos[i] > 0)
    }
  }
}

test "a heap stays in play if it's dropped from the save" {
  tab = open_tab("/")
  tab.click("Put in")
  tab.store(:local, "piglets", `{"finished":[],"heaps":[]}`)
  expect tab.texts(css(".tag.lying")) == ["Truffle"] and tab.is_enabled("Undo")
}

test "a move that couldn't be saved isn't taken back when another tab saves" {
  set_time_limit(120s)
  (tab, other) = (open_tab("/?heap=night-5"), open_tab("/?heap=night-1"))
  tab.click("Hint")
  tab.set_storage_full(true)
  tab.click("Hint")
  tab.set_storage_full(false)
  for button in ["Put in", "Take out"] { other.click(button) }
  expect tab.count(css(".actor.lying")) == 2
}

test "a save that can't be read starts a new game" {
  tab = open_blank_tab()
  tab.store(:local, "piglets", "oink")
  tab.visit("/")
  expect tab.count(css(".actor.outside")) == 2
}

test "a reload keeps what was redone" {
  tab = open_tab("/")
  for button in ["Put in", "Undo", "Redo"] { tab.click(button) }
  tab.reload()
  expect tab.texts(css(".tag.lying")) == ["Truffle"]
}

test "a save that the first version wrote still means the same" {
  otis = `{"name":"otis","q":1,"r":1,"facing":5,"is_curled":true,"is_rolled":true}`
  start = `{"finished":["night-2"],"heaps":[{"level":"night-5","piglets":[`
  tab = open_blank_tab()
  tab.store(:local, "piglets", start + otis + "]}]}")
  tab.visit("/")
  expect tab.address() == "/?heap=night-5"
  expect drawn(tab, "otis") == "lying at 150px 87px, -60°, curled, rolled"
  tab.click("Nights")
  expect tab.texts(css(".choice.finished")) == ["2 A belly for a pillow Fast asleep"]
}
