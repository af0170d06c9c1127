#!/usr/bin/env node
// Tries each click that closes a dialog or changes the level, with a second one after it.
import assert from "node:assert/strict"
import { setTimeout as sleep } from "node:timers/promises"
import { withPage } from "./support/chromium.mjs"
import { byName, middleOfCell, openHeap, pose, trio } from "./support/heaps.mjs"
import { canUndo, chosen, click, middleOfButton, savedHeap } from "./support/player.mjs"

// All that a press could change.
const state = () => JSON.stringify([
  location.search,
  { ...localStorage },
  document.querySelector(".barn").innerText,
  [...document.querySelectorAll("[aria-pressed]")].map(it => it.ariaPressed),
  document.activeElement.cloneNode().outerHTML,
  `${getSelection()}`,
])

function endAnimations() {
  for (const animation of document.getAnimations()) animation.cancel()
}

// Mum has no need to think when she starts from an empty pen.
const finish = ["All out", ...Array(5).fill("Hint")]

// Each way has the buttons that lead to it, and the one whose middle is pressed. If a dialog is over
// that button, the press is outside the dialog.
const ways = [
  ...[1, 5, 8, 11].map(night => [["Nights"], `pick-night-${night}`]),
  [["Nights"], "5 strays"],
  ...["Nights", "How to play"].flatMap(dialog => ["Close", "Sound"].map(button => [[dialog], button])),
  [finish, "Next night"],
]

// A heap that's chosen in Nights opens as it was left, whatever is under its button.
async function checkHeapsOpenUntouched(page) {
  const { visit, run, resize, tap } = page

  // Saves a heap, goes to the first night, and presses that heap's button again after each gap.
  async function chooseAgain(level, piglets, ...gaps) {
    await openHeap(page, level, piglets)
    await visit("/?heap=night-1")
    await run(click, "Nights")
    await sleep(300)
    await tap(await run(middleOfButton, `pick-${level}`), ...gaps)
    assert.equal(await run(() => location.search), `?heap=${level}`)
    assert.deepEqual(await run(savedHeap, level), byName(piglets))
    assert.equal(await run(canUndo), false)
  }

  await resize(1280, 800, false)
  for (const gaps of [[100, 100], [60], [300], [450]]) await chooseAgain("night-8", trio, ...gaps)
  await sleep(1000)
  await tap(await middleOfCell(page, 1, 0))
  assert.deepEqual((await run(savedHeap, "night-8")).dot, pose("dot", 1, 0, 2, { rolled: true }))

  // All out is under this night's button.
  await resize(844, 390, true)
  await chooseAgain("night-11", [
    pose("fig", 0, -2, 0),
    pose("otis", -2, 2, 4, { curled: true }),
    pose("mabel", 2, -1, 4, { rolled: true }),
  ], 450)
}

await withPage(async page => {
  const { run, resize, tap, tapAgain, pressKey } = page
  const found = []
  await checkHeapsOpenUntouched(page)

  async function aimAt(button, ...earlier) {
    await openHeap(page, "night-8", trio)
    for (const label of earlier) await run(click, label)
    await run(endAnimations)
    return run(middleOfButton, button)
  }

  for (const screen of [[1280, 800, false], [1000, 390, true]]) {
    await resize(...screen)
    for (const [earlier, button] of ways) {
      const point = await aimAt(button, ...earlier), before = await run(state)
      await tap(point)
      const after = await run(state)
      assert.notEqual(after, before, `${button} does nothing at ${screen}`)
      await tapAgain(point, 200)
      if (await run(state) !== after) found.push(`at ${screen}, a second press on ${button} does something`)
    }
  }

  // The first click is outside How to play, and over Pip's card.
  await resize(1280, 800, false)
  for (const [gap, away, held, wanted] of [
    [490, 0, 40, "Dot"], [510, 0, 40, "Pip"], [400, 0, 400, "Dot"], [200, 14, 40, "Dot"], [200, 15, 40, "Pip"],
  ]) {
    const { x, y } = await aimAt("Pip", "How to play")
    await tap({ x, y })
    await tapAgain({ x: x + away, y: y + away }, gap, held)
    if (await run(chosen) !== wanted) found.push(`${wanted} isn't chosen after ${gap} ms, ${away} px each way`)
  }

  // A key works meanwhile, even one that presses a button.
  await tap(await aimAt("Pip", "How to play"), 100)
  await pressKey("n", 78, "n")
  if (await run(chosen) !== "Pip") found.push("N does nothing after a double click")
  await run(() => document.querySelector("#card-mabel button").focus())
  await pressKey("Enter", 13, "\r")
  if (await run(chosen) !== "Mabel") found.push("Enter does nothing after a double click")

  // A click is no second one if it was a key that closed the dialog.
  const point = await aimAt("Sound")
  const isSoundOn = () => run(() => document.querySelector("[aria-label=Sound]").ariaPressed)
  const wasOn = await isSoundOn()
  await tap(point)
  await run(click, "Nights")
  await pressKey("Escape", 27)
  await tapAgain(point, 200)
  if (await isSoundOn() !== wasOn) found.push("a click does nothing after Escape")

  assert.equal(found.length, 0, found.join("\n"))
})
