#!/usr/bin/env node
// Looks at screenshots of the built site, to see that each piglet is on the cells that it covers.
import assert from "node:assert/strict"
import { withPage } from "./support/chromium.mjs"
import { middlesOf, openHeap, pose, trio } from "./support/heaps.mjs"
import { colorsAt, dyePiglets } from "./support/pixels.mjs"
import { click } from "./support/player.mjs"

// Ends every glide, and holds each wriggle at this many milliseconds in. They have to be left
// playing, since a browser paints a paused one in another way.
async function holdAt(time) {
  for (const animation of document.getAnimations()) {
    if (animation instanceof CSSTransition) animation.finish()
    else Object.assign(animation, { playbackRate: 1e-6, currentTime: time })
  }

  for (let frame = 0; frame < 2; frame++) await new Promise(requestAnimationFrame)
}

// A wriggle is at its farthest one way, at its farthest the other way, and at rest.
const moments = [130, 260, 1000]

await withPage(async page => {
  const { run, resize } = page

  // The piglet that's seen in the middle of each cell, or "nobody".
  async function seenOn(cells, time) {
    const names = await run(dyePiglets)
    await run(holdAt, time)
    return (await colorsAt(page, await run(middlesOf, cells))).map(color => names[color] ?? "nobody")
  }

  await resize(1280, 800, false)

  // Dot's back is cold, so her rump wriggles.
  await openHeap(page, "night-8", trio)
  await run(click, "Swap", "Pip", "Curl")
  for (const time of moments) assert.deepEqual(await seenOn([[-1, 0], [-2, 0]], time), ["dot", "nobody"])

  await openHeap(page, "night-8", [pose("dot", -2, 0, 1, { curled: true, rolled: true })])
  for (const time of moments) assert.deepEqual(await seenOn([[-1, -1], [-2, -1]], time), ["dot", "nobody"])
})
