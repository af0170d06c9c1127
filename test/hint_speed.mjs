#!/usr/bin/env node
// Mum's search has no limit, so this times it on the built site, on the largest litters.
import assert from "node:assert/strict"
import { withPage } from "./support/chromium.mjs"
import { openHeap, pose } from "./support/heaps.mjs"
import { click, waitForMessage } from "./support/player.mjs"

// The slowest takes about a second. This is processor time, so waiting for other tests is left out.
const limit = 8_000

// However long she takes, this is all that she may hold up the page for. It needs about 10 ms.
const pageLimit = 250

// These took the longest, of many thousands of random starts.
const starts = {
  "night-12": pinned => pose("truffle", 2, -2, 1, { curled: true, pinned }),
  "strays-8-2125": pinned => pose("mabel", -2, 1, 0, { pinned }),
  "strays-8-500084": pinned => pose("fig", -2, 1, 1, { curled: true, rolled: true, pinned }),
}

const trials = Object.entries(starts).flatMap(([level, start]) => [
  [level, start(false), "Hint", ["Mum nudges"]],
  [level, start(true), "Check", ["So far", "Try unpinning"]],
])

await withPage(async page => {
  const { run, workDone } = page
  for (const [level, piglet, button, replies] of trials) {
    await openHeap(page, level, [piglet])
    assert.equal(await run(() => document.querySelectorAll(".actor.lying").length), 1)
    const began = await workDone()
    await run(click, button)
    await run(waitForMessage, ...replies)
    const ended = await workDone()
    const taken = ended.inAll - began.inAll, heldUp = ended.byScripts - began.byScripts
    console.log(`${button} on ${level}: ${taken} ms, and held up the page for ${heldUp} ms`)
    assert.ok(taken < limit && heldUp < pageLimit)
  }
})
