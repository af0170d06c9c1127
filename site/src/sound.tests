import test_tabs { css, open_tab, wait }
import ./player { ask, choose, drag, finish_first_night, open_trio }

with test_tabs

test "the sound stays off once it's turned off" {
  tab = open_tab("/")
  expect tab.attribute("Sound", "aria-pressed") == "true"
  tab.click("Sound")
  tab.reload()
  expect tab.attribute("Sound", "aria-pressed") == "false"
}

// Dragging moves this test to Chromium, which really plays the noises.
test "the heap sleeps on after its snores have played out" {
  tab = open_tab("/")
  tab.click("Put in")
  drag(tab, "otis", -50.0, 87.0)
  wait(25s)
  expect tab.count(css(".snore")) == 2
}

type FakeSpeaker {}

FakeSpeaker is Speaker {
  fn switch_on(self) {}
  fn play(self, _noise: Noise, _loudness: F64) {}
}

fn heard() -> List<Noise> { Speaker.play.calls.map(call => call.args.noise) }

test "a move squeals if it breaks another wish, or else grunts" with Speaker = FakeSpeaker {} {
  tab = open_tab("/?heap=night-5")
  choose(tab, "otis")
  expect heard().is_empty()

  // Otis puts his back to the fence, rolls away from it, and rolls back.
  for button in ["Put in", "Roll over", "Roll over"] { tab.click(button) }
  expect heard() == [:squeal, :grunt, :squeal]

  // Biscuit brings complaints of her own. When she leaves, Otis's is no news.
  choose(tab, "biscuit")
  for button in ["Put in", "Take out"] { tab.click(button) }
  expect heard()[3..] == [:squeal, :grunt] and tab.count(css(".wish.broken")) == 1
}

test "pins and Mum's advice make no noise" with Speaker = FakeSpeaker {} {
  tab = open_tab("/?heap=night-5")
  choose(tab, "otis")
  for button in ["Put in", "Pin"] { tab.click(button) }
  for button in ["Check", "Hint"] { expect ask(tab, button) == "Try unpinning Otis." }
  tab.press("e")
  tab.click("Unpin")
  expect heard() == [:squeal]
}

test "a swap makes one noise, unless nobody moves" with Speaker = FakeSpeaker {} {
  tab = open_trio()
  tab.press("s")
  choose(tab, "pip")
  expect heard() == [:squeal]
  tab.click("Undo")
  for other in ["truffle", "mabel"] {
    choose(tab, other)
    tab.press("s")
    choose(tab, "dot")
    expect heard() == [:squeal, :grunt]
  }
}

test "a correct heap snores six times, ever more softly" with Speaker = FakeSpeaker {} {
  tab = open_tab("/")
  wait(1m)
  finish_first_night(tab)
  wait(10m)
  expect heard().size == 14 and heard()[..2] == [:grunt, :grunt]
  for breath in heard()[2..].chunks(2) { expect breath == [:snore, :whistle] }
  snores = Speaker.play.calls.filter(call => call.args.noise == :snore)
  for i in 1..6 {
    expect 0.0 < snores[i].args.loudness < snores[i - 1].args.loudness
  }
}

test "the snoring stops when the heap wakes, or the sound goes off" with Speaker = FakeSpeaker {} {
  tab = open_tab("/")
  finish_first_night(tab)
  wait(1s)
  tab.click(each("Undo", "Sound"))
  wait(1m)
  expect heard() == [:grunt, :grunt, :snore]
}

test "a hidden tab doesn't join in with the snoring" with Speaker = FakeSpeaker {} {
  (hidden, tab) = (open_tab("/"), open_tab("/"))
  hidden.hide()
  finish_first_night(tab)
  wait(1s)
  expect hidden.count(css(".snore")) == 2 and heard() == [:grunt, :grunt, :snore]
}

test "nothing is heard while the sound is off" with Speaker = FakeSpeaker {} {
  tab = open_tab("/")
  tab.click("Sound")
  finish_first_night(tab)
  wait(1m)
  tab.visit("/?heap=night-5")
  choose(tab, "otis")
  tab.click("Put in")
  expect heard().is_empty() and tab.count(css(".wish.broken")) == 1
  tab.click("Sound")
  expect heard() == [:grunt]
}
