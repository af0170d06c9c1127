// What the page tests share. Points are the scene's, in which cells are 100 apart and rows 87.
//
// The first night's pen, for Truffle and Otis, has these cells:
//
//     y = -87           -50    50
//     y = 0        -100      0
//     y = 87    -150    -50    50
import json
import test_tabs { BrowserTab, css, open_blank_tab, wait }
import ./rules/piglet { Piglet }

// A piglet glides to its place, and can't be picked up there until it arrives.
const glide = 300ms

pub fn point_at(tab: BrowserTab, x: F64, y: F64) { tab.point_at(css(".stage"), x, y) }

pub fn press_at(tab: BrowserTab, x: F64, y: F64) {
  point_at(tab, x, y)
  tab.pointer_down()
}

pub fn pick_up(tab: BrowserTab, name: Str) {
  tab.hover(css("#tag-{name} .name"))
  tab.pointer_down()
}

pub fn drop_at(tab: BrowserTab, x: F64, y: F64) {
  point_at(tab, x, y)
  tab.pointer_up()
  wait(glide)
}

pub fn tap_at(tab: BrowserTab, x: F64, y: F64) {
  press_at(tab, x, y)
  tab.pointer_up()
  wait(glide)
}

pub fn tap_piglet(tab: BrowserTab, name: Str) {
  pick_up(tab, name)
  tab.pointer_up()
  wait(glide)
}

pub fn drag(tab: BrowserTab, name: Str, x: F64, y: F64) {
  pick_up(tab, name)
  drop_at(tab, x, y)
}

// Reads a piglet's drawing back, as in "lying at -50px 87px, 60°, curled".
pub fn drawn(tab: BrowserTab, name: Str) -> Text {
  actor = "#piglet-{name}"
  states = ["outside", "lying", "clambering", "carried"]
  state = states.filter(word => tab.count(css("{actor}.{word}")) == 1).join(" ")
  if state == "outside" { return state }

  // The browser leaves out a y of zero.
  offset = styled(tab, actor, "translate: ").cut(';').0
  place = if offset.has(' ') { "{offset}" } else { "{offset} 0px" }
  matrix = styled(tab, "{actor} .turning", "matrix(")
    .split(',')
    .list()
    .filter_map(n => n.trim().to_float())
  degrees = matrix[1].atan2(matrix[0]).to_degrees().round().to_int_clamped()
  shapes = ["curled", "rolled"].filter(word => tab.count(css("{actor} .{word}")) == 1)
  "{state} at {place}, {degrees}°{shapes.map(word => ", {word}").join("")}"
}

// What follows `start` in an element's style.
pub fn styled(tab: BrowserTab, selector: Str, start: Str) -> Text {
  style = tab.attribute(css(selector), "style") else panic("it has no style")
  style.cut_text(start).1 else panic("its style lacks that part")
}

// The first place that each of these piglets finds for itself happens to be right.
pub fn finish_first_night(tab: BrowserTab) {
  for name in ["truffle", "otis"] {
    choose(tab, name)
    tab.click("Put in")
  }
}

// Chooses a piglet, takes it out if it's in the pen, and traces it from tail to snout.
pub fn lay(tab: BrowserTab, name: Str, trail: [(F64, F64)]) {
  choose(tab, name)
  if tab.is_visible("Take out") {
    tab.click("Take out")
    wait(glide)
  }

  press_at(tab, trail[0].0, trail[0].1)
  point_at(tab, trail[1].0, trail[1].1)
  drop_at(tab, trail[2].0, trail[2].1)
}

// On the twelfth night, this leaves just Truffle in the yard.
pub fn put_in_seven(tab: BrowserTab) {
  for _ in 0..7 {
    for key in ["i", "n"] { tab.press(key) }
  }

  wait(glide)
}

pub fn choose(tab: BrowserTab, name: Str) { tab.click(css("#card-{name} button")) }

pub fn chosen(tab: BrowserTab) -> Text { tab.texts(css(".cards [aria-pressed=true]")).join(" ") }

pub fn message(tab: BrowserTab) -> Text { tab.texts(css(".message")).join("") }

// Presses Check or Hint, and gives what the page says once Mum has thought.
pub fn ask(tab: BrowserTab, button: Str) -> Text {
  tab.click(button)
  wait(glide)
  message(tab)
}

// A piglet as it was saved before there were pins.
pub fn saved(
  name: Str,
  q: Int,
  r: Int,
  facing: Int,
  curled: Bool = false,
  rolled: Bool = false,
) -> Text {
  json.fill(
    `{"name":?,"q":?,"r":?,"facing":?,"is_curled":?,"is_rolled":?}`,
    name,
    q,
    r,
    facing,
    curled,
    rolled,
  )
}

pub fn open_saved(level: Str, piglets: [Text]) -> BrowserTab {
  tab = open_blank_tab()
  tab.store(
    :local,
    "piglets",
    `{"finished":[],"heaps":[{"level":"` + level + `","piglets":[` + piglets.join(",") + "]}]}",
  )
  tab.visit("/?heap={level}")
  tab
}

// Nobody in this start on the eighth night complains, but it can't be finished.
pub fn open_trio(others: [Text] = []) -> BrowserTab {
  three: List<Text> = [
    saved("dot", 0, 0, 2, rolled: true),
    saved("pip", -2, 1, 1, rolled: true),
    saved("biscuit", 1, 1, 2),
  ]
  open_saved("night-8", three + others)
}

// These are the trio's places, as `drawn` gives them.
pub const dots_bed = "lying at 0px 0px, 120°, rolled"
pub const pips_bed = "lying at -150px 87px, 60°, rolled"
pub const biscuits_bed = "lying at 150px 87px, 120°"

pub fn trio(tab: BrowserTab) -> List<Text> {
  ["dot", "pip", "biscuit"].map(name => drawn(tab, name))
}

pub fn is_the_trio(tab: BrowserTab) -> Bool {
  trio(tab) == [dots_bed, pips_bed, biscuits_bed] and tab.count(css(".actor.outside")) == 2
}

// Everyone is lying down on the twelfth night, and Clover and Dot are wrong.
pub fn open_two_mistakes() -> BrowserTab {
  open_saved("night-12", [
    saved("biscuit", 0, 1, 4, rolled: true),
    saved("mabel", 3, -1, 1, curled: true),
    saved("pip", -1, 1, 1, curled: true),
    saved("otis", 1, 1, 1),
    saved("clover", 2, -2, 3),
    saved("dot", -2, 0, 5),
    saved("fig", 0, -1, 0, curled: true),
    saved("truffle", -1, -2, 0, curled: true),
  ])
}

// Pins each of these piglets, or unpins one that's pinned.
pub fn pin(tab: BrowserTab, names: [Str]) {
  for name in names {
    choose(tab, name)
    tab.press("p")
  }
}

// The piglets that wear a "pin" or a "star", which must be the same in the pen and on the cards.
pub fn wearing(tab: BrowserTab, badge: Str) -> List<Text> {
  in_pen = Piglet.all.filter(it => tab.count(css(".stage .wearing.coat-{it.name} .{badge}")) == 1)
  expect in_pen == Piglet.all.filter(it => tab.count(css("#card-{it.name} .wearing .{badge}")) == 1)
  in_pen.map(piglet => "{piglet.name}")
}
