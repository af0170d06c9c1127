#!/usr/bin/env node
// Page tests can't right-click a bare cell, so this checks on the built site that it does nothing.
import assert from "node:assert/strict"
import { withPage } from "./support/chromium.mjs"
import { byName, middleOfCell, openHeap, pose, trio } from "./support/heaps.mjs"
import { canUndo, chosen, savedHeap } from "./support/player.mjs"

await withPage(async page => {
  const { run, resize, rightClick, tap } = page
  await resize(1280, 800, false)
  await openHeap(page, "night-8", trio)
  const onPip = await middleOfCell(page, -2, 1), onStraw = await middleOfCell(page, 1, 0)

  for (const point of [onPip, onStraw]) {
    await rightClick(point)
    assert.equal(await run(chosen), "Dot")
    assert.deepEqual(await run(savedHeap, "night-8"), byName(trio))
    assert.equal(await run(canUndo), false)
  }

  await tap(onStraw)
  const dot = pose("dot", 1, 0, 2, { rolled: true })
  assert.deepEqual(await run(savedHeap, "night-8"), { ...byName(trio), dot })
})
