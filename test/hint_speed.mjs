#!/usr/bin/env node
// Mum's search has no limit, so this times it on the built site, on the largest litters.
import assert from "node:assert/strict"
import { withPage } from "./support/chromium.mjs"
import { click, saveHeap, waitForMessage } from "./support/player.mjs"

// The slowest takes about a second. This is processor time, so waiting for other tests is left out.
const limit = 8_000

// However long she takes, this is all that she may hold up the page for. It needs about 10 ms.
const pageLimit = 250

// These took the longest, of many thousands of random starts.
const starts = {
  "night-12": { name: "truffle", q: 2, r: -2, facing: 1, is_curled: true, is_rolled: false },
  "strays-8-2125": { name: "mabel", q: -2, r: 1, facing: 0, is_curled: false, is_rolled: false },
  "strays-8-500084": { name: "fig", q: -2, r: 1, facing: 1, is_curled: true, is_rolled: true },
}

const trials = Object.entries(starts).flatMap(([level, piglet]) => [
  [level, piglet, "Hint", false, ["Mum nudges"]],
  [level, piglet, "Check", true, ["So far", "Try unpinning"]],
])

await withPage(async ({ visit, run, workDone }) => {
  await visit("/?heap=night-1")
  for (const [level, piglet, button, is_pinned, replies] of trials) {
    await run(saveHeap, level, [{ ...piglet, is_pinned }])
    await visit(`/?heap=${level}`)
    assert.equal(await run(() => document.querySelectorAll(".actor.lying").length), 1)
    const began = await workDone()
    await run(click, button)
    await run(waitForMessage, ...replies)
    const ended = await workDone()
    const taken = ended.inAll - began.inAll, heldUp = ended.byScripts - began.byScripts
    console.log(`${button} on ${level}: ${taken} ms, and held up the page for ${heldUp} ms`)
    assert.ok(taken < limit && heldUp < pageLimit)
  }
})
