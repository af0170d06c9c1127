// What can be wrong with a layout. The page imports this file, so all of it runs in there. Each check
// is given the open dialog, or else the whole page, and yields the faults that it finds.

const shown = (root, selector) => [...root.querySelectorAll(selector)].filter(it => it.checkVisibility())

const label = node => node.getAttribute?.("class") ?? node.textContent

const common = (a, b) => ({
  left: Math.max(a.left, b.left), right: Math.min(a.right, b.right),
  top: Math.max(a.top, b.top), bottom: Math.min(a.bottom, b.bottom),
})

// A line's box is a little taller than its letters.
function overlap(a, b) {
  const { left, right, top, bottom } = common(a, b)
  return right - left > 1 && bottom - top > 3
}

// The part of a node's box that the list of cards doesn't cut off.
function unclipped(node, box) {
  const list = document.querySelector(".cards")
  return list.contains(node) ? common(box, list.getBoundingClientRect()) : box
}

function* boxesThatAreTooNarrow(root) {
  for (const box of [root, ...shown(root, "header, .toolbar, .cards, .tool, .choice")]) {
    if (box.scrollWidth > box.clientWidth) yield `${box.className || box.tagName} is too narrow`
  }
}

function* spilledMessage(root) {
  if (shown(root, ".message").some(it => it.scrollHeight > it.clientHeight)) yield "the message spills over"
}

function* badgesOnNames(root) {
  for (const badge of shown(root, ".wish-card .badge-icon")) {
    const name = badge.parentElement.querySelector("button").getBoundingClientRect()
    if (overlap(badge.getBoundingClientRect(), name)) yield "a badge is on a card's name"
  }
}

// Each line that's on show, as its text node and its box.
function* linesOfText(root) {
  const texts = document.createTreeWalker(root, NodeFilter.SHOW_TEXT), range = new Range()
  for (let text; text = texts.nextNode();) {
    if (!text.parentElement.checkVisibility() || text.parentElement.closest(".sr-only, .hushed")) continue
    range.selectNode(text)
    for (const line of range.getClientRects()) yield [text, unclipped(text, line)]
  }
}

// No words may be over others, and only the scene's own may be over the pen.
function* overlappingWords(root) {
  const pens = shown(root, ".bedding").map(pen => [pen, pen.getBoundingClientRect()])
  const pieces = [...pens, ...linesOfText(root)]
  for (const [i, [one, box]] of pieces.entries()) {
    for (const [other, otherBox] of pieces.slice(i + 1)) {
      const belongs = one === other || (one.tagName && other.parentElement.closest(".stage"))
      if (!belongs && overlap(box, otherBox)) yield `${label(other)} is over ${label(one)}`
    }
  }
}

// Scrolls to each of these elements in turn, and gives it with its box.
function* scrolledTo(root, selector) {
  for (const element of shown(root, selector)) {
    element.scrollIntoView({ block: "center" })
    yield [element, element.getBoundingClientRect()]
  }
}

function* partsThatAreCutOff(root) {
  const screen = { left: 0, top: 0, right: innerWidth, bottom: innerHeight }
  for (const [element, box] of scrolledTo(root, "button, summary, dd, .stage:not(.hushed), .bedding, .wish-card")) {
    const seen = common(unclipped(element, box), screen)
    const isCut = Object.keys(seen).some(side => Math.abs(seen[side] - box[side]) > 1)
    if (isCut || box.height < 16) yield `${label(element)} can't be seen whole`
  }
}

function* coveredControls(root) {
  // These keep clear of a rounded corner.
  const shares = [0.2, 0.5, 0.8]
  for (const [element, { x, y, width, height }] of scrolledTo(root, "button, .wish-card")) {
    const takesItsPresses = shares.every(across => shares.every(down =>
      element.contains(document.elementFromPoint(x + across * width, y + down * height))))
    if (!takesItsPresses) yield `${label(element)} doesn't get its own presses`
  }
}

// These sizes are kept apart from site/layouts.css, so that a slip there is noticed.
function* needlessScrolling() {
  const rem = parseFloat(getComputedStyle(document.documentElement).fontSize)
  const isPhoneOrMore = Math.min(innerWidth, innerHeight) >= 20 * rem && Math.max(innerWidth, innerHeight) >= 35.5 * rem
  if (isPhoneOrMore && document.documentElement.scrollHeight > innerHeight) yield "the page scrolls"
}

const checks = [
  boxesThatAreTooNarrow, spilledMessage, badgesOnNames, overlappingWords, partsThatAreCutOff,
  coveredControls, needlessScrolling,
]

export function faults() {
  for (const animation of document.getAnimations()) animation.cancel()
  const root = document.querySelector("dialog") ?? document.documentElement
  return checks.flatMap(check => [...check(root)])
}
