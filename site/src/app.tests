import test_tabs { css, open_tab }

with test_tabs

test "the first night's litter waits in the yard" {
  tab = open_tab("/")
  expect tab.count(css(".actor.outside")) == 2 and tab.count(css(".actor")) == 2
}
