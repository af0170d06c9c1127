#!/usr/bin/env node
// Checks on the built site that a piglet never hides a button or a card, or takes its presses.
import assert from "node:assert/strict"
import { setTimeout as sleep } from "node:timers/promises"
import { withPage } from "./support/chromium.mjs"
import { openHeap, pose } from "./support/heaps.mjs"
import { colorsAt } from "./support/pixels.mjs"
import { click, message, middleOfButton, savedHeap } from "./support/player.mjs"
import { faultsAtEverySize } from "./support/sizes.mjs"

// A piglet that fills the window is in every place that one could reach.
function setSwollen(isSwollen) {
  const sheet = new CSSStyleSheet(), scale = isSwollen ? 200 : 1
  sheet.insertRule(`#piglet-otis { scale: ${scale}; filter: none; transition: none }`)
  document.adoptedStyleSheets = [sheet]
}

// Points across the middle of each button, and of a card.
function pointsOnControls() {
  return [...document.querySelectorAll("header button, .tool, .wish-card:first-child")].flatMap(it => {
    const { x, y, width, height } = it.getBoundingClientRect()
    const label = it.ariaLabel ?? it.textContent
    return [0.2, 0.5, 0.8].map(across => ({ x: x + across * width, y: y + height / 2, label }))
  })
}

await withPage(async page => {
  const { run, resize, tap } = page

  // Otis's head swings over Right on the way.
  await resize(667, 375, true)
  await openHeap(page, "night-2", [pose("otis", -1, 1, 0)])
  await run(click, "Otis")
  await tap(await run(middleOfButton, "Right"), 400, 400)
  assert.deepEqual(await run(savedHeap, "night-2"), { otis: pose("otis", -1, 1, 3) })
  assert.ok(await run(() => document.querySelector("#piglet-otis").matches(".lying")))

  // Here it's over Swap.
  await resize(844, 390, true)
  await openHeap(page, "night-2", [pose("otis", 0, 1, 1)])
  await run(click, "Clover")
  await sleep(300)
  await tap(await run(middleOfButton, "Swap"))
  assert.equal(await run(message), "Swap Clover with whom?")
  await tap(await run(middleOfButton, "Swap"))
  assert.match(await run(message), /^Otis can’t lie down there/)
  assert.deepEqual(await run(savedHeap, "night-2"), { otis: pose("otis", 0, 1, 1) })

  // Wherever he is, each button and card gets its own presses, and looks just the same.
  await run(setSwollen, true)
  const found = await faultsAtEverySize(page, "a piglet that's everywhere")
  for (const [width, height] of [[667, 375], [375, 620], [1280, 800]]) {
    await resize(width, height, false)
    const points = await run(pointsOnControls)
    await run(setSwollen, false)
    const usual = await colorsAt(page, points)
    await run(setSwollen, true)
    for (const [i, color] of (await colorsAt(page, points)).entries()) {
      if (`${color}` !== `${usual[i]}`) found.push(`at ${width} x ${height}, he shows on ${points[i].label}`)
    }
  }

  assert.equal(found.length, 0, found.join("\n"))
})
