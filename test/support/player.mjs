// What the scripts share. These run inside the page.

export async function click(...labels) {
  for (const label of labels) {
    [...document.querySelectorAll("button")].find(it => it.textContent.trim() === label).click()
    await new Promise(requestAnimationFrame)
  }
}

export function saveHeap(level, piglets) {
  localStorage.piglets = JSON.stringify({ finished: [], heaps: [{ level, piglets }] })
}

export async function waitForMessage(...starts) {
  while (!starts.some(start => document.querySelector(".message").textContent.startsWith(start))) {
    await new Promise(resolve => setTimeout(resolve, 10))
  }
}
