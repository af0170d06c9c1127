#!/usr/bin/env node
// Page tests have no real workers, so this has Mum think on the built site.
import assert from "node:assert/strict"
import { setTimeout as sleep } from "node:timers/promises"
import { withPage } from "./support/chromium.mjs"
import { openHeap, slowStart } from "./support/heaps.mjs"
import { chosen, click, message, savedHeaps, waitForMessage } from "./support/player.mjs"

const { level, piglets } = slowStart

const waysToLackWorkers = [
  () => { delete window.Worker },
  () => { window.Worker = class { constructor() { throw new DOMException("", "SecurityError") } } },
  () => {
    window.Worker = class extends Worker {
      constructor(...args) {
        super(...args).terminate()
        setTimeout(() => this.dispatchEvent(new Event("error")))
      }
    }
  },
]

await withPage(async page => {
  const { visit, run } = page
  await openHeap(page, level, piglets)

  // The page answers meanwhile, and three presses bring one hint.
  await run(click, "Hint", "Hint", "Hint", "Pip")
  assert.equal(await run(chosen), "Pip")
  assert.doesNotMatch(await run(message), /^Mum nudges/)
  await run(waitForMessage, "Mum is thinking…")
  await run(waitForMessage, "Mum nudges Fig into a good spot.")
  await run(click, "Undo")
  assert.deepEqual(await run(savedHeaps), [slowStart])

  // Her message goes with a move, or with a change of level.
  for (const buttons of [["Take out", "Undo"], ["Nights", "1Two’s company2 piglets"]]) {
    await run(click, "Fig", "Hint")
    await run(waitForMessage, "Mum is thinking…")
    await run(click, ...buttons)
    assert.doesNotMatch(await run(message), /^Mum/)
    assert.deepEqual(await run(savedHeaps), [slowStart])
  }

  // A check takes her as long, and Hint does nothing meanwhile.
  await visit(`/?heap=${level}`)
  await run(click, "Fig", "Check", "Hint")
  await run(waitForMessage, "Mum is thinking…")
  const began = Date.now()
  await run(waitForMessage, "Try moving Fig.")
  const taken = Date.now() - began
  assert.deepEqual(await run(savedHeaps), [slowStart])

  // A pin drops the check, so its answer doesn't come in twice the time that it needs.
  await visit(`/?heap=${level}`)
  await run(click, "Fig", "Check")
  await run(waitForMessage, "Mum is thinking…")
  await run(click, "Pin")
  await sleep(2 * taken)
  assert.doesNotMatch(await run(message), /^(Mum|Try)/)
  await run(click, "Check")
  await run(waitForMessage, "Try unpinning Fig.")

  for (const lackWorkers of waysToLackWorkers) {
    await openHeap(page, "night-5", [])
    await run(lackWorkers)
    await run(click, "Otis", "Put in", "Check")
    await run(waitForMessage, "Try moving Otis.")
    await run(click, "Hint")
    await run(waitForMessage, "Mum nudges Otis into a good spot.")
  }
})
