#!/usr/bin/env node
// Double-clicks and double-taps on the built site, where things move between the two presses.
import assert from "node:assert/strict"
import { withPage } from "./support/chromium.mjs"
import { middlesOf, openHeap, pose, trio } from "./support/heaps.mjs"
import { click, savedHeap } from "./support/player.mjs"

const byName = piglets => Object.fromEntries(piglets.map(piglet => [piglet.name, piglet]))

await withPage(async page => {
  const { run, resize, tap } = page
  const middleOfCell = async (q, r) => (await run(middlesOf, [[q, r]]))[0]

  // The first click answers Swap, and the second comes before Dot has glided to Pip's place.
  await resize(1280, 800, false)
  for (const gap of [60, 100, 140]) {
    await openHeap(page, "night-8", trio)
    await run(click, "Swap")
    await tap(await middleOfCell(-2, 0), gap)
    assert.deepEqual((await run(savedHeap, "night-8")).dot, pose("dot", -2, 1, 1, { rolled: true }))
    await run(click, "Undo")
    assert.deepEqual(await run(savedHeap, "night-8"), byName(trio))
  }
})
