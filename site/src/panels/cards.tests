import test_tabs { css, open_tab }
import ../player { choose, chosen, drag, open_trio }

with test_tabs

test "the first night's card, tally and message follow the game to its end" {
  tab = open_tab("/")
  expect tab.texts(css(".wish-card")) == ["Truffle Touch Otis", "Otis Happy anywhere"]
  drag(tab, "truffle", -50.0, 87.0)
  drag(tab, "otis", -50.0, -87.0)
  expect tab.texts(css(".wish.waiting")) == ["Touch Otis"]
  expect tab.texts(css(".tally")) == ["Night 1 of 12 · 0 of 1 wish granted"]
  expect tab.has_text(css(".message"), "Otis can’t lie down there.")
  tab.click("Curl")
  expect tab.texts(css(".wish.granted")) == ["Touch Otis"]
  expect tab.texts(css(".tally")) == ["Night 1 of 12 · 1 of 1 wish granted"]
  expect tab.is_visible("Shh… the whole heap is snoring.")
}

test "a card chooses its piglet" {
  tab = open_tab("/")
  choose(tab, "otis")
  expect tab.texts(css(".for-piglet strong")) == ["Otis"]
  expect chosen(tab) == "Otis"
}

test "the lines that name the chosen piglet are marked on the other cards" {
  tab = open_trio()
  choose(tab, "truffle")
  expect tab.texts(css(".names-selected")) == ["Touch Truffle", "Don’t touch Truffle"]
  for name in ["pip", "biscuit"] { expect tab.count(css("#card-{name} .names-selected")) == 1 }
  choose(tab, "mabel")
  expect tab.texts(css(".names-selected")) == ["Head on Mabel’s belly", "Don’t touch Mabel"]
  for name in ["dot", "pip"] { expect tab.count(css("#card-{name} .names-selected")) == 1 }
}
