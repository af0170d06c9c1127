#!/usr/bin/env node
// Tries Swap on the built site: while Mum thinks in earnest, and in windows of many sizes.
import assert from "node:assert/strict"
import { setTimeout as sleep } from "node:timers/promises"
import { withPage } from "./support/chromium.mjs"
import { click, message, saveHeap, waitForMessage } from "./support/player.mjs"
import { faultsAtEverySize } from "./support/sizes.mjs"

// This start takes her several seconds.
const level = "strays-8-500577"
const fig = { name: "fig", q: -2, r: 0, facing: 2, is_curled: false, is_rolled: false, is_pinned: false }

const savedHeaps = () => JSON.parse(localStorage.piglets).heaps

async function pressEscape() {
  document.querySelector(".barn").dispatchEvent(new KeyboardEvent("keydown", { key: "Escape", bubbles: true }))
  await new Promise(requestAnimationFrame)
}

await withPage(async ({ visit, run, resize }) => {
  await visit("/?heap=night-1")
  await run(saveHeap, level, [fig])

  // Asking and calling it off leave her thinking.
  await visit(`/?heap=${level}`)
  await run(click, "Fig", "Check")
  await run(waitForMessage, "Mum is thinking…")
  const began = Date.now()
  await run(click, "Swap")
  assert.equal(await run(message), "Swap Fig with whom?")
  await run(pressEscape)
  assert.match(await run(message), /^(Mum is thinking…|Try moving Fig\.)$/)
  await run(waitForMessage, "Try moving Fig.")
  const taken = Date.now() - began

  // A swap drops the check, so its answer doesn't come in twice the time that it needs.
  await visit(`/?heap=${level}`)
  await run(click, "Fig", "Check")
  await run(waitForMessage, "Mum is thinking…")
  await run(click, "Swap", "Otis")
  await sleep(2 * taken)
  assert.doesNotMatch(await run(message), /^(Mum|Try|So far|Swap)/)
  assert.deepEqual(await run(savedHeaps), [{ level, piglets: [{ ...fig, name: "otis" }] }])

  // The prompt has least room beside the button that a sleeping heap brings.
  await visit("/?heap=night-12")
  await run(click, ...Array(8).fill("Hint"), "Biscuit", "Swap")
  assert.equal(await run(message), "Swap Biscuit with whom?Another litter")
  const found = await faultsAtEverySize({ run, resize }, "Swap's prompt")
  assert.equal(found.length, 0, found.join("\n"))
})
