#!/usr/bin/env node
// Checks on the built site that a press goes by where piglets lie, while their pictures still glide.
import assert from "node:assert/strict"
import { withPage } from "./support/chromium.mjs"
import { byName, middleOfCell, openHeap, pose, trio } from "./support/heaps.mjs"
import { chosen, click, savedHeap } from "./support/player.mjs"

function holdGlides() {
  for (const glide of document.getAnimations().filter(it => it instanceof CSSTransition)) {
    glide.pause()
    glide.currentTime = 0
  }
}

await withPage(async page => {
  const { run, resize, tap } = page

  // The first click answers Swap, and the second comes before Dot has glided to Pip's place.
  await resize(1280, 800, false)
  for (const gap of [60, 100, 140]) {
    await openHeap(page, "night-8", trio)
    await run(click, "Swap")
    await tap(await middleOfCell(page, -2, 0), gap)
    assert.deepEqual((await run(savedHeap, "night-8")).dot, pose("dot", -2, 1, 1, { rolled: true }))
    await run(click, "Undo")
    assert.deepEqual(await run(savedHeap, "night-8"), byName(trio))
  }

  // A cell is a piglet's before any picture has moved, wherever each has come from or is going.
  for (const name of ["Biscuit", "Truffle"]) {
    await openHeap(page, "night-8", trio)
    await run(click, "Dot", "Swap", name)
    await run(holdGlides)
    const swapped = await run(savedHeap, "night-8")

    // This is in a corner of the cell that Dot's waist was on.
    await tap(await middleOfCell(page, -0.31, -0.3))
    assert.equal(await run(chosen), name)
    assert.deepEqual(await run(savedHeap, "night-8"), swapped)
  }
})
