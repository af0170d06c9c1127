// Reads screenshots, since a browser may not paint what its styles say.

// Gives [red, green, blue] at each point. This runs inside the page.
async function readColors(png, points) {
  const picture = await createImageBitmap(new Blob([Uint8Array.fromBase64(png)]))
  const canvas = new OffscreenCanvas(picture.width, picture.height).getContext("2d")
  canvas.drawImage(picture, 0, 0)
  return points.map(({ x, y }) => [...canvas.getImageData(x, y, 1, 1).data.slice(0, 3)])
}

export async function colorsAt({ run, screenshot }, points) {
  return run(readColors, await screenshot(), points)
}

// Paints each piglet in one flat color of its own, and hides what's drawn over it. Gives each
// color's piglet. This runs inside the page.
export function dyePiglets() {
  const sheet = new CSSStyleSheet(), names = {}
  sheet.insertRule(".marks, .wearing, .snore, .tag { visibility: hidden }")
  for (const [i, { id }] of [...document.querySelectorAll(".actor")].entries()) {
    // Any level but none and full would be rounded where two shapes meet.
    const color = [1, 2, 4].map(bit => i & bit ? 255 : 0), paint = `rgb(${color}) !important`
    sheet.insertRule(`#${id} .figure * { fill: ${paint}; stroke: ${paint} }`)
    names[color] = id.replace("piglet-", "")
  }

  document.adoptedStyleSheets = [sheet]
  return names
}
