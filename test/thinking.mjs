#!/usr/bin/env node
// Page tests have no real workers, so this has Mum think on the built site.
import assert from "node:assert/strict"
import { withPage } from "./support/chromium.mjs"
import { click, saveHeap, waitForMessage } from "./support/player.mjs"

// This is the hardest start that's known, and takes her several seconds.
const level = "strays-8-500577"
const fig = { name: "fig", q: -2, r: 0, facing: 2, is_curled: false, is_rolled: false }

const textOf = selector => document.querySelector(selector).textContent

await withPage(async ({ visit, run }) => {
  await visit("/?heap=night-1")
  await run(saveHeap, level, [fig])
  await visit(`/?heap=${level}`)
  await run(click, "Hint", "Hint", "Hint", "Pip")
  assert.equal(await run(textOf, ".cards [aria-pressed=true]"), "Pip")
  assert.doesNotMatch(await run(textOf, ".message"), /^Mum nudges/)
  await run(waitForMessage, "Mum is thinking…")
  await run(waitForMessage, "Mum nudges Fig into a good spot.")
  await run(click, "Undo")
  assert.deepEqual(await run(() => JSON.parse(localStorage.piglets).heaps), [{ level, piglets: [fig] }])
})
