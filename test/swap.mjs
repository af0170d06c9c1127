#!/usr/bin/env node
// Tries Swap on the built site: while Mum thinks in earnest, and in windows of many sizes.
import assert from "node:assert/strict"
import { setTimeout as sleep } from "node:timers/promises"
import { withPage } from "./support/chromium.mjs"
import { openHeap, slowStart } from "./support/heaps.mjs"
import { click, message, savedHeaps, waitForMessage } from "./support/player.mjs"
import { faultsAtEverySize } from "./support/sizes.mjs"

const { level, piglets: [fig] } = slowStart

await withPage(async page => {
  const { visit, run, pressKey } = page

  // The prompt, and calling it off, leave her thinking.
  await openHeap(page, level, [fig])
  await run(click, "Fig", "Check")
  await run(waitForMessage, "Mum is thinking…")
  const began = Date.now()
  await run(click, "Swap")
  assert.equal(await run(message), "Swap Fig with whom?")
  await pressKey("Escape", 27)
  assert.match(await run(message), /^(Mum is thinking…|Try moving Fig\.)$/)
  await run(waitForMessage, "Try moving Fig.")
  const taken = Date.now() - began

  // A swap drops the check, so its answer doesn't come in twice the time that it needs.
  await openHeap(page, level, [fig])
  await run(click, "Fig", "Check")
  await run(waitForMessage, "Mum is thinking…")
  await run(click, "Swap", "Otis")
  await sleep(2 * taken)
  assert.doesNotMatch(await run(message), /^(Mum|Try|So far|Swap)/)
  assert.deepEqual(await run(savedHeaps), [{ level, piglets: [{ ...fig, name: "otis" }] }])

  // The prompt has least room beside the button that a sleeping heap brings.
  await visit("/?heap=night-12")
  await run(click, ...Array(8).fill("Hint"), "Biscuit", "Swap")
  assert.equal(await run(message), "Swap Biscuit with whom?Another litter")
  const found = await faultsAtEverySize(page, "Swap's prompt")
  assert.equal(found.length, 0, found.join("\n"))
})
