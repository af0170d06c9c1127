import test_tabs { css, open_tab }

with test_tabs

test "the first night's litter waits in the yard" {
  tab = open_tab("/")
  expect tab.count(css(".actor.outside")) == 2 and tab.count(css(".actor")) == 2
}

test "the help explains each kind of wish" {
  tab = open_tab("/")
  tab.click("How to play")
  expect tab.count(css(".meanings dt")) == 5 and tab.is_visible("Head on Pip’s belly")
  tab.click("Close")
  expect not tab.is_visible("Head on Pip’s belly")
}
