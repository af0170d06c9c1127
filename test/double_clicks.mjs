#!/usr/bin/env node
// Double-clicks and double-taps on the built site, where things move between the two presses.
import assert from "node:assert/strict"
import { withPage } from "./support/chromium.mjs"
import { middlesOf, openHeap, pose, trio } from "./support/heaps.mjs"
import { chosen, click, savedHeap } from "./support/player.mjs"

const byName = piglets => Object.fromEntries(piglets.map(piglet => [piglet.name, piglet]))

function holdGlides() {
  for (const glide of document.getAnimations().filter(it => it instanceof CSSTransition)) {
    glide.pause()
    glide.currentTime = 0
  }
}

await withPage(async page => {
  const { run, resize, tap } = page
  const middleOfCell = async (q, r) => (await run(middlesOf, [[q, r]]))[0]

  // The first click answers Swap, and the second comes before Dot has glided to Pip's place.
  await resize(1280, 800, false)
  for (const gap of [60, 100, 140]) {
    await openHeap(page, "night-8", trio)
    await run(click, "Swap")
    await tap(await middleOfCell(-2, 0), gap)
    assert.deepEqual((await run(savedHeap, "night-8")).dot, pose("dot", -2, 1, 1, { rolled: true }))
    await run(click, "Undo")
    assert.deepEqual(await run(savedHeap, "night-8"), byName(trio))
  }

  // A cell is a piglet's before any picture has moved, wherever each has come from or is going.
  for (const name of ["Biscuit", "Truffle"]) {
    await openHeap(page, "night-8", trio)
    await run(click, "Dot", "Swap", name)
    await run(holdGlides)
    const swapped = await run(savedHeap, "night-8")

    // This is in a corner of the cell that Dot's waist was on.
    await tap(await middleOfCell(-0.31, -0.3))
    assert.equal(await run(chosen), name)
    assert.deepEqual(await run(savedHeap, "night-8"), swapped)
  }
})
