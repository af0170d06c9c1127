#!/usr/bin/env node
// Looks at screenshots of the built site, to see that each piglet is on the cells that it covers.
import assert from "node:assert/strict"
import { withPage } from "./support/chromium.mjs"
import { cellsOf, cellsOfPen, middlesOf, openHeap, pose, trio } from "./support/heaps.mjs"
import { colorsAt, dyePiglets } from "./support/pixels.mjs"
import { click } from "./support/player.mjs"

// Ends every glide, and holds each wriggle at this many milliseconds in. They have to be left
// playing, since a browser paints a paused one in another way.
async function holdAt(time) {
  for (const animation of document.getAnimations()) {
    if (animation instanceof CSSTransition) animation.finish()
    else Object.assign(animation, { playbackRate: 1e-6, currentTime: time })
  }

  for (let frame = 0; frame < 2; frame++) await new Promise(requestAnimationFrame)
}

// A wriggle is at its farthest one way, at its farthest the other way, and at rest.
const moments = [130, 260, 1000]

// Each way that a lying piglet can feel, as the classes of its figure.
const moods = ["content", "asleep", "cross", "cross sore-head", "cross sore-rump", "cross sore-head sore-rump"]

function putEveryoneIn(mood) {
  for (const part of document.querySelectorAll(".lying :is(.fidget, .figure)")) {
    part.classList.remove("content", "asleep", "cross", "sore-head", "sore-rump")
    part.classList.add(...mood.split(" ").slice(0, part.matches(".figure") ? 3 : 1))
  }
}

const litter = ["biscuit", "mabel", "pip", "otis", "clover", "dot", "fig", "truffle"]

// A few heaps for this pen, which between them have all 24 ways to lie.
function heapsOfEveryPose(pen) {
  const heaps = []
  for (let way = 0; way < 24; way++) {
    const shape = { curled: way % 2 === 1, rolled: way % 4 >= 2 }
    const fitInto = heap => pen
      .map(([q, r]) => pose(litter[heap.length], q, r, Math.floor(way / 4), shape))
      .find(it => cellsOf(it).every(cell => has(pen, cell) && !has(heap.flatMap(cellsOf), cell)))
    if (!heaps.some(fitInto)) heaps.push([])
    const heap = heaps.find(fitInto)
    heap.push(fitInto(heap))
  }

  return heaps
}

const has = (cells, [q, r]) => cells.some(cell => cell[0] === q && cell[1] === r)

await withPage(async page => {
  const { run, resize } = page

  // The piglet that's seen in the middle of each cell, or "nobody".
  async function seenOn(cells, time) {
    const names = await run(dyePiglets)
    await run(holdAt, time)
    return (await colorsAt(page, await run(middlesOf, cells))).map(color => names[color] ?? "nobody")
  }

  await resize(1280, 800, false)

  // Dot's back is cold, so her rump wriggles.
  await openHeap(page, "night-8", trio)
  await run(click, "Swap", "Pip", "Curl")
  for (const time of moments) assert.deepEqual(await seenOn([[-1, 0], [-2, 0]], time), ["dot", "nobody"])

  await openHeap(page, "night-8", [pose("dot", -2, 0, 1, { curled: true, rolled: true })])
  for (const time of moments) assert.deepEqual(await seenOn([[-1, -1], [-2, -1]], time), ["dot", "nobody"])

  // In every pose and mood, each cell shows whoever covers it, and no other shows anybody.
  await openHeap(page, "night-12", [])
  const pen = await run(cellsOfPen), found = []
  for (const heap of heapsOfEveryPose(pen)) {
    await openHeap(page, "night-12", heap)
    for (const mood of moods) {
      await run(putEveryoneIn, mood)
      for (const time of moments) {
        for (const [i, seen] of (await seenOn(pen, time)).entries()) {
          const lying = heap.find(it => has(cellsOf(it), pen[i]))?.name ?? "nobody"
          if (seen !== lying) found.push(`${mood}, at ${time} ms: ${seen} is seen on ${pen[i]}, where ${lying} lies`)
        }
      }
    }
  }

  assert.equal(found.length, 0, found.join("\n"))
})
