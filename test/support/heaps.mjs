// Heaps for the scripts to start from. A cell is [q, r].

// A piglet as it's saved.
export function pose(name, q, r, facing, { curled = false, rolled = false, pinned = false } = {}) {
  return { name, q, r, facing, is_curled: curled, is_rolled: rolled, is_pinned: pinned }
}

// Nobody in this start on the eighth night complains.
export const trio = [
  pose("dot", 0, 0, 2, { rolled: true }),
  pose("pip", -2, 1, 1, { rolled: true }),
  pose("biscuit", 1, 1, 2),
]

// This is the hardest start that's known, and takes Mum several seconds.
export const slowStart = { level: "strays-8-500577", piglets: [pose("fig", -2, 0, 2)] }

// A heap in the form that `savedHeap` gives.
export const byName = piglets => Object.fromEntries(piglets.map(piglet => [piglet.name, piglet]))

const steps = [[1, 0], [0, 1], [-1, 1], [-1, 0], [0, -1], [1, -1]]

// The head, the waist and the rump.
export function cellsOf({ q, r, facing, is_curled, is_rolled }) {
  const toward = way => [q + steps[way % 6][0], r + steps[way % 6][1]]
  return [toward(facing), [q, r], toward(facing + (is_curled ? (is_rolled ? 4 : 2) : 3))]
}

// This runs inside the page.
function saveHeap(level, piglets) {
  localStorage.piglets = JSON.stringify({ finished: [], heaps: [{ level, piglets }] })
}

// Opens a level with this heap, and nothing else saved.
export async function openHeap({ visit, run }, level, piglets) {
  await visit(`/?heap=${level}`)
  await run(saveHeap, level, piglets)
  await visit(`/?heap=${level}`)
}

// Where the middle of each cell is in the window. This runs inside the page.
export function middlesOf(cells) {
  const toWindow = document.querySelector(".stage").getScreenCTM()
  return cells
    .map(([q, r]) => new DOMPoint(100 * q + 50 * r, 86.6 * r).matrixTransform(toWindow))
    .map(({ x, y }) => ({ x, y }))
}

export const middleOfCell = async ({ run }, q, r) => (await run(middlesOf, [[q, r]]))[0]

// The cells that have straw on them. This runs inside the page.
export function cellsOfPen() {
  const straw = document.querySelector(".bedding"), cells = []
  for (let r = -5; r <= 5; r++) {
    for (let q = -5; q <= 5; q++) {
      if (straw.isPointInFill(new DOMPoint(100 * q + 50 * r, 86.6 * r))) cells.push([q, r])
    }
  }

  return cells
}
