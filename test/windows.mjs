#!/usr/bin/env node
// Page tests can't measure a line of text, so this checks the built site in windows of many sizes.
import assert from "node:assert/strict"
import { withPage } from "./support/chromium.mjs"
import { click } from "./support/player.mjs"
import { faultsAtEverySize } from "./support/sizes.mjs"

// The size in pixels at which the smallest name is drawn.
function smallestName() {
  const sizeOf = name => parseFloat(getComputedStyle(name).fontSize) * name.getScreenCTM().d
  return Math.min(...[...document.querySelectorAll(".name")].map(sizeOf))
}

await withPage(async ({ visit, run, resize }) => {
  const found = []
  const tryEverySize = async what => found.push(...await faultsAtEverySize({ run, resize }, what))

  await visit("/?heap=night-12")
  await tryEverySize("an empty pen")
  await run(click, ...Array(8).fill("Hint"))
  await tryEverySize("a sleeping heap")
  await run(click, "Nights")
  await tryEverySize("Nights")
  await run(click, "Close", "How to play")
  await run(() => { document.querySelector("details").open = true })
  await tryEverySize("How to play")

  for (let night = 1; night <= 12; night++) {
    await run(() => localStorage.clear())
    await visit(`/?heap=night-${night}`)
    await run(click, ...Array(Math.ceil(night / 2)).fill("Hint"))
    for (const phone of [[375, 620, false], [375, 620, true], [844, 390, false], [844, 390, true]]) {
      await resize(...phone)
      const size = await run(smallestName)
      if (!(size >= 10 && size < 20)) found.push(`night ${night} at ${phone}: a name is ${size} px`)
    }
  }

  assert.equal(found.length, 0, found.join("\n"))
})
