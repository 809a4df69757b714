// Drives the built page in Chromium, for what a page test can't do: restart the browser's graphics,
// and read back the pixels of the whole window.
import { spawn } from "node:child_process"
import { mkdtempSync, readFileSync, rmSync } from "node:fs"
import { createServer } from "node:http"
import { tmpdir } from "node:os"
import { extname, join } from "node:path"
import { setTimeout as sleep } from "node:timers/promises"
import { inflateSync } from "node:zlib"

export { sleep }

// "The two couples" are Feng An and Feng Bao, and Jiang Chun and Jiang Dan.
export const couples = [[300, 400], [350, 400], [900, 400], [950, 400]]

const types = { ".html": "text/html", ".js": "text/javascript", ".css": "text/css", ".svg": "image/svg+xml" }

function serveSite() {
  const server = createServer((request, response) => {
    const path = request.url === "/" ? "/index.html" : request.url
    try {
      const body = readFileSync(join(process.env.SITE, path))
      response.writeHead(200, { "content-type": types[extname(path)] ?? "application/octet-stream" })
      response.end(body)
    } catch {
      response.writeHead(404).end()
    }
  })
  return new Promise(resolve => server.listen(0, "127.0.0.1", () => resolve(server)))
}

// Returns a function that sends a DevTools command, and waits for its answer.
function connect(browser) {
  const waiting = new Map()
  let lastId = 0, unread = ""
  browser.stdio[4].setEncoding("utf8").on("data", chunk => {
    const messages = (unread + chunk).split("\0")
    unread = messages.pop()
    for (const message of messages.map(text => JSON.parse(text))) waiting.get(message.id)?.(message)
  })
  return (method, params = {}, sessionId) => new Promise((resolve, reject) => {
    waiting.set(++lastId, ({ result, error }) => error ? reject(new Error(error.message)) : resolve(result))
    browser.stdio[3].write(JSON.stringify({ id: lastId, method, params, sessionId }) + "\0")
  })
}

// Gives `play` a tab, and closes the browser afterward.
export async function withTab(flags, play) {
  const server = await serveSite()
  const profile = mkdtempSync(join(tmpdir(), "nuwa-"))
  const browser = spawn(
    process.env.CHROME_PATH ?? process.env.CHROME ?? "chromium",
    ["--headless", "--no-sandbox", "--remote-debugging-pipe", `--user-data-dir=${profile}`, ...flags],
    { stdio: ["ignore", "ignore", "ignore", "pipe", "pipe"], timeout: 540_000 },
  )
  const exited = new Promise(resolve => browser.on("exit", resolve))
  const send = connect(browser)
  try {
    const { targetId } = await send("Target.createTarget", { url: "about:blank" })
    const { sessionId } = await send("Target.attachToTarget", { targetId, flatten: true })
    await Promise.race([
      play(new Tab(`http://127.0.0.1:${server.address().port}`, (method, params) => send(method, params, sessionId), send)),
      exited.then(() => { throw new Error("Chromium stopped") }),
    ])
  } finally {
    if (browser.exitCode === null && !browser.killed) send("Browser.close")
    await exited
    server.close()
    rmSync(profile, { recursive: true, force: true, maxRetries: 5 })
  }
}

class Tab {
  constructor(site, send, sendToBrowser) { Object.assign(this, { site, send, sendToBrowser }) }

  // Runs a function in the page.
  async run(code, ...values) {
    const { result, exceptionDetails } = await this.send("Runtime.evaluate", {
      expression: `(${code})(...${JSON.stringify(values)})`, awaitPromise: true, returnByValue: true,
    })
    if (exceptionDetails) throw new Error(result.description)
    return result.value
  }

  async until(code, ...values) {
    while (!await this.run(code, ...values)) await sleep(50)
  }

  async frames(count) {
    for (let i = 0; i < count; i++) await this.run(() => new Promise(requestAnimationFrame))
  }

  // As in the page tests, each person is a round drop of 100 grains, and the rope has another 100.
  // Nobody fidgets, so pictures can be compared.
  async open(places, width = 1280, height = 800) {
    await this.send("Emulation.setDeviceMetricsOverride", { width, height, deviceScaleFactor: 1, mobile: false })
    await this.send("Emulation.setEmulatedMedia", { features: [{ name: "prefers-reduced-motion", value: "reduce" }] })
    await this.send("Page.navigate", { url: `${this.site}/seal.svg` })
    const people = places.map(([x, y]) => ({ splash: { drops: [{ spot: { x, y }, mud: 100 }] }, specks: [] }))
    const save = JSON.stringify({ loads: [100, ...Array(11).fill(0)], people, loose: [] })
    await this.run(text => localStorage.setItem("scroll", text), save)
    await this.load()
  }

  async load() {
    await this.send("Page.navigate", { url: this.site })
    await this.until(() => /^[1-9]/.test(document.querySelector("#census")?.innerText.trim()))
    await this.frames(3)
  }

  text(selector) { return this.run(it => document.querySelector(it)?.textContent, selector) }

  box(selector) { return this.run(it => document.querySelector(it).getBoundingClientRect().toJSON(), selector) }

  // `x` and `y` are in the paper's units.
  async point(x, y, ...presses) {
    const stage = await this.box("#life")
    const at = { x: stage.x + x * stage.height / 800, y: stage.y + y * stage.height / 800 }
    await this.send("Input.dispatchMouseEvent", { type: "mouseMoved", ...at })
    for (const type of presses) await this.send("Input.dispatchMouseEvent", { type, ...at, button: "left", clickCount: 1 })
    await this.frames(2)
  }

  click(x, y) { return this.point(x, y, "mousePressed", "mouseReleased") }

  // Clicks the middle of whoever sits with their feet at a spot.
  choose(x, y) { return this.click(x, y - 18) }

  // Presses the button or the row that begins with these words.
  async press(words) {
    await this.run(words => {
      [...document.querySelectorAll("button, [role=treeitem]")]
        .find(it => (it.ariaLabel ?? it.textContent).trim().startsWith(words)).click()
    }, words)
    await this.frames(2)
  }

  async type(name) {
    await this.run(() => document.querySelector("#given-name").select())
    await this.send("Input.insertText", { text: name })
    await this.frames(2)
  }

  async rename(name) {
    await this.press("Rename")
    await this.type(name)
    await this.run(() => document.querySelector("aside form").requestSubmit())
    await this.frames(2)
  }

  async picture() {
    const { data } = await this.send("Page.captureScreenshot", { optimizeForSpeed: true })
    return readPng(Buffer.from(data, "base64"))
  }
}

// Reads a PNG as Chromium writes them, with a byte for each channel.
function readPng(png) {
  const [width, height, channels] = [png.readUInt32BE(16), png.readUInt32BE(20), png[25] === 6 ? 4 : 3]
  const chunks = []
  for (let at = 8; at < png.length; at += 12 + png.readUInt32BE(at)) {
    if (png.toString("latin1", at + 4, at + 8) === "IDAT") chunks.push(png.subarray(at + 8, at + 8 + png.readUInt32BE(at)))
  }
  const rows = inflateSync(Buffer.concat(chunks)), stride = width * channels
  const pixels = new Uint8Array(stride * height)
  for (let y = 0; y < height; y++) {
    const filter = rows[y * (stride + 1)]
    for (let x = 0; x < stride; x++) {
      const at = y * stride + x
      const left = x < channels ? 0 : pixels[at - channels]
      const up = y === 0 ? 0 : pixels[at - stride]
      const corner = x < channels || y === 0 ? 0 : pixels[at - stride - channels]
      pixels[at] = rows[at + y + 1] + predict(filter, left, up, corner)
    }
  }
  return { width, height, channels, pixels }
}

function predict(filter, left, up, corner) {
  if (filter < 4) return [0, left, up, (left + up) >> 1][filter]
  const miss = it => Math.abs(left + up - corner - it)
  return [left, up, corner].reduce((best, it) => miss(it) < miss(best) ? it : best)
}

// The pixels at which two pictures plainly differ.
export function differences(one, other) {
  const found = []
  for (let at = 0; at < one.width * one.height; at++) {
    const gap = it => Math.abs(one.pixels[at * one.channels + it] - other.pixels[at * other.channels + it])
    if (Math.max(gap(0), gap(1), gap(2)) > 24) found.push({ x: at % one.width, y: Math.floor(at / one.width) })
  }
  return found
}

export function isInside({ x, y }, box) {
  return box.left - 1 <= x && x <= box.right && box.top - 1 <= y && y <= box.bottom
}
