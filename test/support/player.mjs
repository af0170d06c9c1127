// What the scripts share. These run inside the page.

export async function click(...labels) {
  for (const label of labels) {
    [...document.querySelectorAll("button")].find(it => it.textContent.trim() === label).click()
    await new Promise(requestAnimationFrame)
  }
}

export async function waitForMessage(...starts) {
  while (!starts.some(start => document.querySelector(".message").textContent.startsWith(start))) {
    await new Promise(resolve => setTimeout(resolve, 10))
  }
}

export const message = () => document.querySelector(".message").textContent

export const chosen = () => document.querySelector(".cards [aria-pressed=true]").textContent

export const canUndo = () => [...document.querySelectorAll(".tool:enabled")].some(it => it.textContent === "Undo")

export const savedHeaps = () => JSON.parse(localStorage.piglets).heaps

// The piglets that are saved for a level, by name.
export function savedHeap(level) {
  const { piglets } = JSON.parse(localStorage.piglets).heaps.find(it => it.level === level)
  return Object.fromEntries(piglets.map(piglet => [piglet.name, piglet]))
}

// Where the middle of a button is in the window, given its words, its label or its id.
export function middleOfButton(name) {
  const button = [...document.querySelectorAll("button")]
    .find(it => [it.textContent.trim(), it.ariaLabel, it.id].includes(name))
  button.scrollIntoView({ block: "nearest" })
  const { x, y, width, height } = button.getBoundingClientRect()
  return { x: x + width / 2, y: y + height / 2 }
}
