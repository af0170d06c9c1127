#!/usr/bin/env node
// Page tests can't measure a line of text, so this checks the built site in windows of many sizes.
import assert from "node:assert/strict"
import { withPage } from "./support/chromium.mjs"
import { click } from "./support/player.mjs"
import { faultsOnEveryScreen } from "./support/sizes.mjs"

// The size in pixels at which the smallest name is drawn.
function smallestName() {
  const sizeOf = name => parseFloat(getComputedStyle(name).fontSize) * name.getScreenCTM().d
  return Math.min(...[...document.querySelectorAll(".name")].map(sizeOf))
}

await withPage(async page => {
  const { visit, run, resize } = page
  const found = await faultsOnEveryScreen(page)

  for (let night = 1; night <= 12; night++) {
    await run(() => localStorage.clear())
    await visit(`/?heap=night-${night}`)
    await run(click, ...Array(Math.ceil(night / 2)).fill("Hint"))
    for (const phone of [[375, 620, false], [375, 620, true], [844, 390, false], [844, 390, true]]) {
      await resize(...phone)
      const size = await run(smallestName)
      if (!(size >= 10 && size < 20)) found.push(`night ${night} at ${phone}: a name is ${size} px`)
    }
  }

  assert.equal(found.length, 0, found.join("\n"))
})
