#!/usr/bin/env node
// Checks the built site with the browser's font size set to more than 16 px.
import assert from "node:assert/strict"
import { withPage } from "./support/chromium.mjs"
import { openHeap } from "./support/heaps.mjs"
import { chosen, middleOfButton, savedHeap, waitForMessage } from "./support/player.mjs"
import { faults } from "./support/sizes.mjs"

await withPage(async page => {
  const { run, resize, setFontSize, tap, pressKey } = page

  await setFontSize(24)
  for (const [width, height] of [[1280, 720], [1100, 650]]) {
    await resize(width, height, false)
    await openHeap(page, "night-12", [])
    await pressKey("h", 72, "h")
    await run(waitForMessage, "Mum nudges")
    const laid = (await run(chosen)).toLowerCase()
    await tap(await run(middleOfButton, "Pin"))
    assert.equal((await run(savedHeap, "night-12"))[laid].is_pinned, true)
    assert.deepEqual(await run(faults), [])
  }
})
