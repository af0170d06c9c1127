// Serves the built site on the loopback address, and opens it in a headless Chromium.
import { spawn } from "node:child_process"
import { once } from "node:events"
import { mkdtemp, readFile, rm } from "node:fs/promises"
import { createServer } from "node:http"
import { tmpdir } from "node:os"
import { extname, join } from "node:path"
import { setTimeout as sleep } from "node:timers/promises"

const timeLimit = 300_000
const types = { ".html": "text/html", ".js": "text/javascript", ".mjs": "text/javascript", ".css": "text/css" }

// The files in this folder are served too, for the page to import.
async function serveFile(request, response) {
  const { pathname } = new URL(request.url, "http://127.0.0.1")
  const folder = pathname.startsWith("/support/") ? join(import.meta.dirname, "..") : process.env.SITE
  const file = join(folder, pathname === "/" ? "index.html" : pathname)
  const body = await readFile(file).catch(() => null)
  response.writeHead(body ? 200 : 404, { "content-type": types[extname(file)] ?? "text/plain" })
  response.end(body)
}

// Gives a function that sends one DevTools command. On this pipe, each message ends with a zero.
function connect(chromium) {
  const waiting = []
  let unread = ""
  chromium.stdio[4].setEncoding("utf8").on("data", text => {
    const messages = (unread + text).split("\0")
    unread = messages.pop()
    for (const reply of messages.map(message => JSON.parse(message))) waiting[reply.id]?.(reply)
  })
  chromium.on("exit", () => waiting.forEach(answer => answer({ error: "Chromium has stopped" })))
  return (method, params, sessionId) => new Promise((resolve, reject) => {
    const id = waiting.length
    waiting.push(({ result, error }) => error ? reject(Error(JSON.stringify(error))) : resolve(result))
    chromium.stdio[3].write(JSON.stringify({ id, method, params, sessionId }) + "\0")
  })
}

// `check` is given these:
// - `visit(address)`, `resize(width, height, hasTouch)` and `pressKey(key, code, text)`.
// - `setFontSize(pixels)` changes the browser's setting.
// - `run(f, ...args)` calls `f` inside the page.
// - `tap(point, ...gaps)` clicks there, or taps if the screen has touch, and does so again after each
//   gap of so many milliseconds. `tapAgain(point, gap, held)` adds one more.
// - `rightClick(point)` clicks there with the mouse's other button.
// - `workDone()` gives the milliseconds that have been spent on a processor: `inAll`, workers
//   included, and `byScripts` that hold up the page.
// - `screenshot()` gives a PNG of the window, in base64.
export async function withPage(check) {
  const server = createServer(serveFile).listen(0, "127.0.0.1").unref()
  await once(server, "listening")
  const profile = await mkdtemp(join(tmpdir(), "piglets-"))
  const flags = ["--headless", "--remote-debugging-pipe", `--user-data-dir=${profile}`]

  // Root can't have Chromium's sandbox.
  if (process.getuid?.() === 0) flags.push("--no-sandbox")
  const chromium = spawn(process.env.CHROME_PATH ?? "chromium", flags, {
    stdio: ["ignore", "ignore", "ignore", "pipe", "pipe"],
    timeout: timeLimit,
  })
  const stopped = once(chromium, "exit")
  try {
    const send = connect(chromium)
    const { targetId } = await send("Target.createTarget", { url: "about:blank" })
    const { sessionId } = await send("Target.attachToTarget", { targetId, flatten: true })

    async function run(f, ...args) {
      const expression = `(${f})(...${JSON.stringify(args)})`
      const options = { expression, awaitPromise: true, returnByValue: true, userGesture: true }
      const { result, exceptionDetails } = await send("Runtime.evaluate", options, sessionId)
      if (exceptionDetails) throw Error(result.description)
      return result.value
    }

    async function visit(address) {
      const url = `http://127.0.0.1:${server.address().port}${address}`
      await send("Page.navigate", { url }, sessionId)
      await run(async () => {
        while (!document.querySelector(".actor")) await new Promise(requestAnimationFrame)
        await new Promise(requestAnimationFrame)
      })
    }

    const settle = () => run(async () => {
      for (let frame = 0; frame < 2; frame++) await new Promise(requestAnimationFrame)
    })

    let usesFinger = false
    async function resize(width, height, hasTouch) {
      usesFinger = hasTouch
      const screen = { width, height, deviceScaleFactor: 1, mobile: hasTouch }
      await send("Emulation.setDeviceMetricsOverride", screen, sessionId)
      await send("Emulation.setTouchEmulationEnabled", { enabled: hasTouch }, sessionId)
      await settle()
    }

    const setFontSize = standard => send("Page.setFontSizes", { fontSizes: { standard } }, sessionId)

    function setPressed(isDown, point, clickCount, timestamp) {
      const touch = { type: isDown ? "touchStart" : "touchEnd", touchPoints: isDown ? [point] : [] }
      const mouse = { type: isDown ? "mousePressed" : "mouseReleased", button: "left", clickCount, ...point }
      const method = usesFinger ? "Input.dispatchTouchEvent" : "Input.dispatchMouseEvent"
      return send(method, { ...usesFinger ? touch : mouse, timestamp }, sessionId)
    }

    // Each event says when it happened, so the gaps are exact however slow the machine is.
    let clock = 0, clickCount = 0
    async function tapAgain(point, gap, held = 40) {
      clickCount++
      for (const [isDown, wait] of [[true, gap], [false, held]]) {
        clock += wait
        await sleep(Math.max(0, clock - Date.now()))
        await setPressed(isDown, point, clickCount, clock / 1000)
      }

      await settle()
    }

    async function tap(point, ...gaps) {
      [clock, clickCount] = [Date.now(), 0]
      for (const gap of [0, ...gaps]) await tapAgain(point, gap)
    }

    async function rightClick(point) {
      for (const type of ["mousePressed", "mouseReleased"]) {
        await send("Input.dispatchMouseEvent", { type, button: "right", clickCount: 1, ...point }, sessionId)
      }

      await settle()
    }

    async function pressKey(key, windowsVirtualKeyCode, text) {
      for (const type of ["keyDown", "keyUp"]) {
        await send("Input.dispatchKeyEvent", { type, key, windowsVirtualKeyCode, text }, sessionId)
      }

      await settle()
    }

    async function workDone() {
      const { metrics } = await send("Performance.getMetrics", {}, sessionId)
      const time = wanted => Math.round(1000 * metrics.find(({ name }) => name === wanted).value)
      return { inAll: time("ProcessTime"), byScripts: time("ScriptDuration") }
    }

    const screenshot = async () => (await send("Page.captureScreenshot", { optimizeForSpeed: true }, sessionId)).data

    await send("Performance.enable", { timeDomain: "threadTicks" }, sessionId)
    await check({ visit, run, resize, setFontSize, tap, tapAgain, rightClick, pressKey, workDone, screenshot })
  } finally {
    chromium.kill()
    await stopped
    await rm(profile, { recursive: true, force: true, maxRetries: 10 })
  }
}
