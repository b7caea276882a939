// Drives the built site in Chromium, in real time. Page tests can't, since their clock is simulated.
import { spawn } from "node:child_process"
import { once } from "node:events"
import { mkdtemp, readFile, rm } from "node:fs/promises"
import { createServer } from "node:http"
import { tmpdir } from "node:os"
import { extname, join } from "node:path"
import { setTimeout as sleep } from "node:timers/promises"

const site = process.env.SITE ?? "site/tmp/site"
const contentTypes = { ".html": "text/html", ".js": "text/javascript", ".css": "text/css" }

// The bits of a key's `modifiers`.
export const ctrl = 2
export const shift = 8

// Opens a song by its link, and gives the tab to `use`.
export async function withSong(song, use) {
  const server = await serve()
  const profile = await mkdtemp(join(tmpdir(), "same-tune-"))
  const chromium = launch(profile)
  const closed = once(chromium, "close")
  try {
    const tab = await openTab(connect(chromium))
    await tab.visit(`http://127.0.0.1:${server.address().port}/#song=${pack(song)}`)
    return await use(tab)
  } finally {
    chromium.kill()
    await closed
    server.close()
    await rm(profile, { recursive: true, maxRetries: 10 })
  }
}

function pack(song) {
  const usual = { title: "Test", home: 0, scale: "major", beats: 4, tempo: 120, chords: "" }
  const packed = { ...usual, method: "look_ahead", verses: [null], ...song }
  return Buffer.from(JSON.stringify(packed)).toString("base64url")
}

async function serve() {
  const server = createServer(async (request, response) => {
    const path = request.url === "/" ? "/index.html" : request.url
    const body = await readFile(join(site, join("/", path))).catch(() => null)
    response.writeHead(body ? 200 : 404, { "content-type": contentTypes[extname(path)] ?? "" })
    response.end(body)
  })

  await once(server.listen(0, "127.0.0.1"), "listening")
  return server
}

function launch(profile) {
  const flags = ["--headless", "--mute-audio", "--remote-debugging-pipe", `--user-data-dir=${profile}`]
  if (process.env.STET_NO_BROWSER_SANDBOX) flags.push("--no-sandbox")
  const stdio = ["ignore", "ignore", "ignore", "pipe", "pipe"]
  return spawn(process.env.CHROME_PATH ?? "chromium", flags, { stdio, timeout: 180_000 })
}

// Gives a function that makes one call of the DevTools protocol.
function connect(chromium) {
  const calls = []
  let unread = ""
  chromium.on("close", () => calls.forEach(call => call.reject(new Error("Chromium has gone"))))
  chromium.stdio[4].setEncoding("utf8").on("data", text => {
    const messages = (unread + text).split("\0")
    unread = messages.pop()
    for (const { id, result, error } of messages.map(message => JSON.parse(message))) {
      if (error) calls[id].reject(new Error(error.message))
      else calls[id]?.resolve(result)
    }
  })

  return (method, params, sessionId) =>
    new Promise((resolve, reject) => {
      const id = calls.push({ resolve, reject }) - 1
      chromium.stdio[3].write(`${JSON.stringify({ id, method, params, sessionId })}\0`)
    })
}

async function openTab(call) {
  const { targetId } = await call("Target.createTarget", { url: "about:blank" })
  const { sessionId } = await call("Target.attachToTarget", { targetId, flatten: true })
  const tab = new Tab((method, params) => call(method, params, sessionId))
  const size = { width: 1400, height: 900, deviceScaleFactor: 1, mobile: false }
  await tab.call("Emulation.setDeviceMetricsOverride", size)
  return tab
}

class Tab {
  constructor(call) {
    this.call = call
  }

  // The page takes the song out of its address once it's open.
  async visit(url) {
    await this.call("Page.navigate", { url })
    while (!(await this.run(() => location.hash === "" && !!document.querySelector(".roll")))) {
      await sleep(50)
    }

    await this.run(() => new Promise(drawn => requestIdleCallback(() => drawn(), { timeout: 2000 })))
  }

  // Runs a function in the page, and gives its result.
  async run(code, ...args) {
    const expression = `(${code})(...${JSON.stringify(args)})`
    const options = { expression, awaitPromise: true, returnByValue: true }
    const { result, exceptionDetails } = await this.call("Runtime.evaluate", options)
    if (exceptionDetails) throw new Error(exceptionDetails.exception.description)
    return result.value
  }

  // The middle of each element that matches.
  points(selector) {
    return this.run(selector => {
      const boxes = [...document.querySelectorAll(selector)].map(it => it.getBoundingClientRect())
      return boxes.map(box => ({ x: box.x + box.width / 2, y: box.y + box.height / 2 }))
    }, selector)
  }

  mouse(type, point) {
    return this.call("Input.dispatchMouseEvent", { type, ...point, button: "left", clickCount: 1 })
  }

  async click(point) {
    await this.mouse("mousePressed", point)
    await this.mouse("mouseReleased", point)
  }

  // `options` are those of Input.dispatchKeyEvent, such as `modifiers`, or the `text` that's typed.
  press(key, options = {}) {
    return this.call("Input.dispatchKeyEvent", { type: "keyDown", key, ...options })
  }

  // Waits for the page to be drawn.
  drawn() {
    return this.run(() => new Promise(done => requestAnimationFrame(() => setTimeout(done))))
  }

  async pressPlay() {
    const [button] = await this.points("button.play")
    await this.click(button)
  }
}
