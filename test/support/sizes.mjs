// Checks the layout of whatever is on show, in windows of many sizes.

// These are on both sides of each size at which the layout changes.
const sizes = [
  [320, 240], [320, 256], [427, 240], [567, 319], [1280, 240], [320, 519], [567, 519],
  [320, 520], [320, 568], [375, 620], [567, 520], [320, 760], [567, 760], [601, 700], [701, 900],
  [452, 620], [454, 620], [568, 320], [667, 375], [692, 375], [844, 390], [840, 500],
  [568, 501], [701, 501], [901, 501], [1001, 501], [1100, 501], [1280, 800],
]

// With a larger font, the layout may also change at sizes that have grown with it.
export function sizesFor(fontSize) {
  const grown = sizes.map(size => size.map(side => Math.ceil(side * fontSize / 16)))

  // The cards' full-sized words have least room here.
  const cramped = [520, 620, 760].map(height => [601, Math.ceil(height * fontSize / 16)])
  return [...sizes, ...grown, ...cramped].filter(([width, height]) => width >= 480 && height >= 360)
}

// Lists what's wrong with the open dialog, or else with the page.
export function faults() {
  for (const animation of document.getAnimations()) animation.cancel()
  const root = document.querySelector("dialog") ?? document.documentElement, found = []
  const all = selector => [...root.querySelectorAll(selector)].filter(it => it.checkVisibility())
  const label = node => node.getAttribute?.("class") ?? node.textContent
  const common = (a, b) => ({
    left: Math.max(a.left, b.left), right: Math.min(a.right, b.right),
    top: Math.max(a.top, b.top), bottom: Math.min(a.bottom, b.bottom),
  })

  // A line's box is a little taller than its letters.
  const isSizable = box => box.right - box.left > 1 && box.bottom - box.top > 3
  const list = root.querySelector(".cards")
  const unclipped = (node, box) => list?.contains(node) ? common(box, list.getBoundingClientRect()) : box

  for (const box of [root, ...all("header, .toolbar, .cards, .tool, .choice")]) {
    if (box.scrollWidth > box.clientWidth) found.push(`${box.className || box.tagName} is too narrow`)
  }

  if (all(".message").some(it => it.scrollHeight > it.clientHeight)) found.push("the message spills over")

  for (const badge of all(".wish-card .badge-icon")) {
    const name = badge.parentElement.querySelector("button").getBoundingClientRect()
    if (isSizable(common(badge.getBoundingClientRect(), name))) found.push("a badge is on a card's name")
  }

  const pieces = all(".bedding").map(pen => [pen, pen.getBoundingClientRect()])
  const texts = document.createTreeWalker(root, NodeFilter.SHOW_TEXT), range = new Range()
  for (let text; text = texts.nextNode();) {
    if (!text.parentElement.checkVisibility() || text.parentElement.closest(".sr-only, .hushed")) continue
    range.selectNode(text)
    for (const line of range.getClientRects()) pieces.push([text, unclipped(text, line)])
  }
  pieces.forEach(([one, box], i) => {
    for (const [other, otherBox] of pieces.slice(i + 1)) {
      const belongs = one === other || (one.tagName && other.parentElement.closest(".stage"))
      if (!belongs && isSizable(common(box, otherBox))) found.push(`${label(other)} is over ${label(one)}`)
    }
  })

  // These keep clear of a rounded corner.
  const shares = [0.2, 0.5, 0.8]
  const takesItsPresses = (element, { x, y, width, height }) => shares.every(across => shares.every(down =>
    element.contains(document.elementFromPoint(x + across * width, y + down * height))))

  const screen = { left: 0, top: 0, right: innerWidth, bottom: innerHeight }
  for (const element of all("button, summary, dd, .stage:not(.hushed), .bedding, .wish-card")) {
    element.scrollIntoView({ block: "center" })
    const box = element.getBoundingClientRect(), shown = common(unclipped(element, box), screen)
    const isCut = Object.keys(shown).some(side => Math.abs(shown[side] - box[side]) > 1)
    if (isCut || box.height < 16) found.push(`${label(element)} can't be seen whole`)
    if (element.matches("button, .wish-card") && !takesItsPresses(element, box)) {
      found.push(`${label(element)} doesn't get its own presses`)
    }
  }

  const rem = parseFloat(getComputedStyle(document.documentElement).fontSize)
  const isPhoneOrMore = Math.min(innerWidth, innerHeight) >= 20 * rem && Math.max(innerWidth, innerHeight) >= 35.5 * rem
  if (isPhoneOrMore && document.documentElement.scrollHeight > innerHeight) found.push("the page scrolls")
  return found
}

// Lists the faults at every size, with and without a touch screen.
export async function faultsAtEverySize({ run, resize }, what, windows = sizes) {
  const found = []
  for (const [width, height] of windows) {
    for (const hasTouch of [false, true]) {
      await resize(width, height, hasTouch)
      const where = `${what} at ${width} x ${height}${hasTouch ? " with touch" : ""}`
      found.push(...(await run(faults)).map(fault => `${where}: ${fault}`))
    }
  }

  return found
}
