#!/usr/bin/env node
// Checks that pins, stars and Mum's longest answer fit in windows of many sizes, on the built site.
import assert from "node:assert/strict"
import { withPage } from "./support/chromium.mjs"
import { click, waitForMessage } from "./support/player.mjs"
import { faultsAtEverySize, sizesFor } from "./support/sizes.mjs"

const seven = ["Biscuit", "Mabel", "Pip", "Otis", "Clover", "Dot", "Fig"]

await withPage(async ({ visit, run, resize, setFontSize }) => {
  await visit("/?heap=night-12")
  await run(click, ...seven.flatMap(name => [name, "Put in", "Pin"]), "Check")
  await run(waitForMessage, "Try unpinning")

  // She names fewer than this, so her words are replaced by the longest that she could say.
  const longest = `Try unpinning ${seven.join(", ")} and Truffle.`
  await run(text => { document.querySelector(".advice").textContent = text }, longest)
  const found = await faultsAtEverySize({ run, resize }, "a long answer")
  await setFontSize(24)
  found.push(...await faultsAtEverySize({ run, resize }, "a long answer in a large font", sizesFor(24)))
  assert.equal(found.length, 0, found.join("\n"))
})
