import test_tabs { BrowserTab, css, open_tab }
import ../player { put_in_seven }

fn expect_clear(tab: BrowserTab) {
  (dreams, others) =
    (tab.bounding_boxes(css(".daydream")), tab.bounding_boxes(css(".mark, .heart, .name")))
  for i, dream in dreams {
    expect not (others + dreams[..i]).any(box => box.overlaps(dream))
  }
}

test "no zigzag or heart crosses Fig's daydreams on the twelfth night" with test_tabs {
  tab = open_tab("/?heap=night-12")
  tab.resize(1280, 800)
  put_in_seven(tab)
  expect tab.count(css(".felt-by-fig .daydream")) == 2
  expect_clear(tab)
}
