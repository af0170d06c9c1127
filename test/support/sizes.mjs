// Checks the layout of whatever is on show, in windows of many sizes.
import { openHeap } from "./heaps.mjs"
import { click } from "./player.mjs"

// These are on both sides of each size at which the layout changes, as site/layouts.css has them.
const sizes = [
  [320, 240], [320, 256], [427, 240], [567, 319], [1280, 240], [320, 519], [567, 519],
  [320, 520], [320, 568], [375, 620], [567, 520], [320, 760], [567, 760], [601, 700], [701, 900],
  [452, 620], [454, 620], [568, 320], [667, 375], [692, 375], [844, 390], [840, 500],
  [568, 501], [701, 501], [901, 501], [1001, 501], [1100, 501], [1280, 800],
]

// With a larger font, the layout may also change at sizes that have grown with it.
export function sizesFor(fontSize) {
  const grown = sizes.map(size => size.map(side => Math.ceil(side * fontSize / 16)))

  // The cards' full-sized words have least room here.
  const cramped = [520, 620, 760].map(height => [601, Math.ceil(height * fontSize / 16)])
  return [...sizes, ...grown, ...cramped].filter(([width, height]) => width >= 480 && height >= 360)
}

// Lists what's wrong with the open dialog, or else with the page. This runs inside the page.
export const faults = async () => (await import("/support/faults.mjs")).faults()

// Lists the faults at every size, with and without a touch screen.
export async function faultsAtEverySize({ run, resize }, what, windows = sizes) {
  const found = []
  for (const [width, height] of windows) {
    for (const hasTouch of [false, true]) {
      await resize(width, height, hasTouch)
      const where = `${what} at ${width} x ${height}${hasTouch ? " with touch" : ""}`
      found.push(...(await run(faults)).map(fault => `${where}: ${fault}`))
    }
  }

  return found
}

// The same, for each of the four screens that the largest litter has.
export async function faultsOnEveryScreen(page, windows = sizes) {
  const { run } = page, found = []
  const tryEverySize = async what => found.push(...await faultsAtEverySize(page, what, windows))

  await openHeap(page, "night-12", [])
  await tryEverySize("an empty pen")
  await run(click, ...Array(8).fill("Hint"))
  await tryEverySize("a sleeping heap")
  await run(click, "Nights")
  await tryEverySize("Nights")
  await run(click, "Close", "How to play")
  await run(() => { document.querySelector("details").open = true })
  await tryEverySize("How to play")
  return found
}
