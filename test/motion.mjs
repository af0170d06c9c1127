#!/usr/bin/env node
// Page tests don't play CSS animations or hear Web Audio, so this checks those on the built site.
import assert from "node:assert/strict"
import { withPage } from "./support/chromium.mjs"
import { openHeap, pose } from "./support/heaps.mjs"
import { click } from "./support/player.mjs"

// The farthest that an element's own animations move it, in the scene's units. Their clocks are set
// by hand, so this doesn't depend on the machine's speed, and from a minute in, so they must repeat.
function motionOf(selector) {
  const element = document.querySelector(selector)
  const playing = element.getAnimations().filter(it => it.playState === "running")
  const most = { x: 0, y: 0, turn: 0, swell: 0 }
  for (let time = 60_000; time < 64_000; time += 10) {
    for (const animation of playing) animation.currentTime = time
    const { a, b, e, f } = element.parentNode.getCTM().inverse().multiply(element.getCTM())
    const now = { x: e, y: f, turn: Math.atan2(b, a) * 180 / Math.PI, swell: Math.hypot(a, b) - 1 }
    for (const key in most) if (Math.abs(now[key]) > Math.abs(most[key])) most[key] = now[key]
  }
  return {
    shove: `${Math.round(most.x)} ${Math.round(most.y)}`,
    turns: Math.abs(most.turn) > 1,
    swells: most.swell > 0.01,
  }
}

// Notes, for each buzz that starts, whether it's wired all the way to the loudspeaker.
function listen() {
  window.buzzes = []
  const { connect } = AudioNode.prototype, { start } = OscillatorNode.prototype
  const isHeard = node => node instanceof AudioDestinationNode || (!!node && isHeard(node.next))
  AudioNode.prototype.connect = function (next, ...rest) {
    this.next = next
    return connect.call(this, next, ...rest)
  }
  OscillatorNode.prototype.start = function (...args) {
    window.buzzes.push(isHeard(this))
    start.apply(this, args)
  }
}

const still = { shove: "0 0", turns: false, swells: false }

await withPage(async page => {
  const { visit, run } = page

  // Otis touches his rival Biscuit at one edge, which is to the southeast of her head.
  await openHeap(page, "night-5", [
    pose("biscuit", 1, -1, 0),
    pose("otis", 1, 1, 5, { curled: true, rolled: true }),
  ])
  const biscuit = part => run(motionOf, `#piglet-biscuit ${part}`)
  assert.deepEqual(await biscuit(".fidget"), { ...still, shove: "2 3", turns: true })
  assert.equal((await biscuit(".head")).turns, true)
  assert.deepEqual(await biscuit(".hind"), still)
  await run(click, "Otis", "Take out")
  for (const part of [".fidget", ".head", ".leg"]) assert.deepEqual(await biscuit(part), still)

  // The fence leaves Dot's back cold, and she's curled.
  await openHeap(page, "night-8", [pose("dot", -2, 0, 1, { curled: true, rolled: true })])
  assert.deepEqual(await run(motionOf, "#piglet-dot .hind"), { ...still, turns: true })

  // A correct heap breathes, and its snores drift up.
  await visit("/?heap=night-1")
  await run(listen)
  await run(click, "Put in")
  assert.deepEqual(await run(() => window.buzzes), [true])
  await run(click, "Otis", "Put in")
  assert.deepEqual(await run(motionOf, "#piglet-otis .fidget"), { ...still, swells: true })
  assert.equal((await run(motionOf, ".snore text")).shove, "50 -105")
})
