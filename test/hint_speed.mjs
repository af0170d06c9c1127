#!/usr/bin/env node
// Hint's search has no limit, so this times it on the built site, on the largest litters.
import assert from "node:assert/strict"
import { withPage } from "./support/chromium.mjs"
import { click, saveHeap } from "./support/player.mjs"

// The slower one takes 0.7 s, but took over 4 s on a machine that was busy with other tests.
const limit = 20_000

// These took the longest searches, of 18,000 random starts.
const starts = {
  "night-12": { name: "truffle", q: 2, r: -2, facing: 1, is_curled: true, is_rolled: false },
  "strays-8-2125": { name: "mabel", q: -2, r: 1, facing: 0, is_curled: false, is_rolled: false },
}

await withPage(async ({ visit, run }) => {
  await visit("/?heap=night-1")
  for (const [level, piglet] of Object.entries(starts)) {
    await run(saveHeap, level, [piglet])
    await visit(`/?heap=${level}`)
    assert.equal(await run(() => document.querySelectorAll(".actor.lying").length), 1)
    const began = performance.now()
    await run(click, "Hint")
    const taken = Math.round(performance.now() - began)
    assert.match(await run(() => document.querySelector(".message").textContent), /^Mum nudges/)
    console.log(`${level}: ${taken} ms`)
    assert.ok(taken < limit)
  }
})
