#!/usr/bin/env node
// Checks the built site with the browser's font size set to more than 16 px.
import assert from "node:assert/strict"
import { withPage } from "./support/chromium.mjs"
import { openHeap } from "./support/heaps.mjs"
import { chosen, middleOfButton, savedHeap, waitForMessage } from "./support/player.mjs"
import { faults, faultsAtEverySize, faultsOnEveryScreen, sizesFor } from "./support/sizes.mjs"

// The size of each kind of words that's on show.
function wordSizes() {
  const kinds = [".tally", "h2", ".message", ".tool", ".wish-card button", ".wish", ".legend"]
  const shown = kinds.filter(kind => document.querySelector(kind).checkVisibility())
  return shown.map(kind => [kind, parseFloat(getComputedStyle(document.querySelector(kind)).fontSize)])
}

await withPage(async page => {
  const { run, resize, setFontSize, tap, pressKey } = page

  await setFontSize(24)
  for (const [width, height] of [[1280, 720], [1100, 650]]) {
    await resize(width, height, false)
    await openHeap(page, "night-12", [])
    await pressKey("h", 72, "h")
    await run(waitForMessage, "Mum nudges")
    const laid = (await run(chosen)).toLowerCase()
    await tap(await run(middleOfButton, "Pin"))
    assert.equal((await run(savedHeap, "night-12"))[laid].is_pinned, true)
    assert.deepEqual(await run(faults), [])
  }

  const found = await faultsOnEveryScreen(page, sizesFor(24))
  await openHeap(page, "night-12", [])
  await setFontSize(20)
  found.push(...await faultsAtEverySize(page, "an empty pen with a font of 20 px", sizesFor(20)))

  // No words go missing, and none gives up more than a little of its growth to make room.
  for (const size of sizesFor(24)) {
    await resize(...size, false)
    await setFontSize(16)
    const usual = await run(wordSizes)
    await setFontSize(24)
    const large = Object.fromEntries(await run(wordSizes))
    for (const [kind, pixels] of usual) {
      if (!(large[kind] >= 1.3 * pixels)) found.push(`at ${size}, ${kind} goes from ${pixels} px to ${large[kind]}`)
    }
  }

  assert.equal(found.length, 0, found.join("\n"))
})
