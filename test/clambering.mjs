#!/usr/bin/env node
// Checks on the built site that a piglet never hides a button or a card, or takes its presses.
import assert from "node:assert/strict"
import { setTimeout as sleep } from "node:timers/promises"
import { withPage } from "./support/chromium.mjs"
import { openHeap, pose } from "./support/heaps.mjs"
import { click, message, middleOfButton, savedHeap } from "./support/player.mjs"

await withPage(async page => {
  const { run, resize, tap } = page

  // Otis's head swings over Right on the way.
  await resize(667, 375, true)
  await openHeap(page, "night-2", [pose("otis", -1, 1, 0)])
  await run(click, "Otis")
  await tap(await run(middleOfButton, "Right"), 400, 400)
  assert.deepEqual(await run(savedHeap, "night-2"), { otis: pose("otis", -1, 1, 3) })
  assert.ok(await run(() => document.querySelector("#piglet-otis").matches(".lying")))

  // Here it's over Swap.
  await resize(844, 390, true)
  await openHeap(page, "night-2", [pose("otis", 0, 1, 1)])
  await run(click, "Clover")
  await sleep(300)
  await tap(await run(middleOfButton, "Swap"))
  assert.equal(await run(message), "Swap Clover with whom?")
  await tap(await run(middleOfButton, "Swap"))
  assert.match(await run(message), /^Otis can’t lie down there/)
  assert.deepEqual(await run(savedHeap, "night-2"), { otis: pose("otis", 0, 1, 1) })
})
