import json
import test_tabs { BrowserTab, css, open_tab, wait }
import ../player { put_in_seven }
import ../rules/generate { LitterSize, Recipe, generate }
import ../rules/level { Level }
import ../rules/progress { Progress }
import ../rules/samples { muddle, pin_some }

fn expect_clear(tab: BrowserTab) {
  (dreams, others) = (
    tab.bounding_boxes(css(".daydream")),
    tab.bounding_boxes(css(".snug, .chafed, .hot, .cold, .heart, .name, .stage .wearing")),
  )
  for i, dream in dreams {
    expect not (others + dreams[..i]).any(box => box.overlaps(dream))
  }
}

test "no zigzag or heart crosses Fig's daydreams on the twelfth night" with test_tabs {
  tab = open_tab("/?heap=night-12")
  tab.resize(1280, 800)
  put_in_seven(tab)
  expect tab.count(css("[data-felt-by=fig] .daydream")) == 2
  expect_clear(tab)
}

test "in any muddle, each longing has a daydream that's clear of the rest" with test_tabs {
  set_time_limit(120s)
  level = Level.night(each(8, 12))
  (tab, puzzle) = (open_tab("/?heap={level.id()}"), generate(level.recipe()))
  tab.resize(320, 568)  // Names are at their largest here.
  for seed in 0..20 {
    heap = if seed < 15 { muddle(puzzle, seed) } else { pin_some(muddle(puzzle, seed), seed) }
    var progress = Progress()
    progress.record(level, heap, false)
    tab.store(:local, "piglets", json.encode(progress))
    wait(1s)
    longings = puzzle.broken_wishes(heap).count(it => it.want is :about(:friend | :pillow, _))
    expect tab.count(css(".daydream")) == longings
    expect_clear(tab)
  }
}

test "there's room for every daydream within three cells of its piglet" (
  seed: Int,
  piglets: LitterSize,
) {
  set_time_limit(120s)
  puzzle = generate(Recipe { seed, piglets, spare_cells: 2, wishes_each: 3 })
  for mix in 0..5 {
    heap = muddle(puzzle, mix)
    for dream in daydreams(puzzle, heap) + daydreams(puzzle, heap, starred: Piglet.all) {
      pose = heap.lying(dream.wish.owner) else panic("it isn't lying down")
      expect 50.0 <= dream.place.distance_to(center(pose.head())) <= 300.0
    }
  }
}
