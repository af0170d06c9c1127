#!/usr/bin/env node
// Double-clicks and double-taps on the built site, where things move between the two presses.
import assert from "node:assert/strict"
import { setTimeout as sleep } from "node:timers/promises"
import { withPage } from "./support/chromium.mjs"
import { byName, middleOfCell, openHeap, pose, trio } from "./support/heaps.mjs"
import { canUndo, chosen, click, middleOfButton, savedHeap } from "./support/player.mjs"

function holdGlides() {
  for (const glide of document.getAnimations().filter(it => it instanceof CSSTransition)) {
    glide.pause()
    glide.currentTime = 0
  }
}

await withPage(async page => {
  const { visit, run, resize, tap } = page

  // The first click answers Swap, and the second comes before Dot has glided to Pip's place.
  await resize(1280, 800, false)
  for (const gap of [60, 100, 140]) {
    await openHeap(page, "night-8", trio)
    await run(click, "Swap")
    await tap(await middleOfCell(page, -2, 0), gap)
    assert.deepEqual((await run(savedHeap, "night-8")).dot, pose("dot", -2, 1, 1, { rolled: true }))
    await run(click, "Undo")
    assert.deepEqual(await run(savedHeap, "night-8"), byName(trio))
  }

  // A cell is a piglet's before any picture has moved, wherever each has come from or is going.
  for (const name of ["Biscuit", "Truffle"]) {
    await openHeap(page, "night-8", trio)
    await run(click, "Dot", "Swap", name)
    await run(holdGlides)
    const swapped = await run(savedHeap, "night-8")

    // This is in a corner of the cell that Dot's waist was on.
    await tap(await middleOfCell(page, -0.31, -0.3))
    assert.equal(await run(chosen), name)
    assert.deepEqual(await run(savedHeap, "night-8"), swapped)
  }

  // Saves a heap, goes to the first night, and presses that heap's button in Nights again after each gap.
  async function chooseAgain(level, piglets, ...gaps) {
    await openHeap(page, level, piglets)
    await visit("/?heap=night-1")
    await run(click, "Nights")
    await sleep(300)
    await tap(await run(middleOfButton, `pick-${level}`), ...gaps)
    assert.equal(await run(() => location.search), `?heap=${level}`)
    assert.deepEqual(await run(savedHeap, level), byName(piglets))
    assert.equal(await run(canUndo), false)
  }

  await chooseAgain("night-8", trio, 100, 100)
  for (const gap of [60, 300, 450]) await chooseAgain("night-8", trio, gap)
  await sleep(1000)
  await tap(await middleOfCell(page, 1, 0))
  assert.deepEqual((await run(savedHeap, "night-8")).dot, pose("dot", 1, 0, 2, { rolled: true }))

  // All out is under this night's button.
  await resize(844, 390, true)
  await chooseAgain("night-11", [
    pose("fig", 0, -2, 0),
    pose("otis", -2, 2, 4, { curled: true }),
    pose("mabel", 2, -1, 4, { rolled: true }),
  ], 450)
})
