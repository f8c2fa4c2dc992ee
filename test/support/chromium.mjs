// Opens the built site in a Chromium whose canvases are on a GPU, which is drawn in software.
import { spawn } from "node:child_process"
import { mkdtempSync, readFileSync, rmSync } from "node:fs"
import { createServer } from "node:http"
import { tmpdir } from "node:os"
import { extname, join } from "node:path"
import { setTimeout as sleep } from "node:timers/promises"

const types = { ".html": "text/html", ".js": "text/javascript", ".css": "text/css" }

const flags = [
  "--headless", "--remote-debugging-pipe", "--enable-gpu", "--use-angle=swiftshader",
  "--enable-unsafe-swiftshader", "--ignore-gpu-blocklist", "--enable-gpu-rasterization",
  "--disable-gpu-process-crash-limit",
  // Root can't have Chromium's sandbox.
  ...(process.getuid?.() === 0 ? ["--no-sandbox"] : []),
]

async function serve(site) {
  const server = createServer((request, response) => {
    const path = new URL(request.url, "http://127.0.0.1").pathname.replace(/^\/$/, "/index.html")
    try {
      const body = readFileSync(join(site, path))
      response.writeHead(200, { "content-type": types[extname(path)] ?? "text/plain" }).end(body)
    } catch {
      response.writeHead(404).end()
    }
  })
  await new Promise(listening => server.listen(0, "127.0.0.1", listening))
  return server
}

// Returns a function that sends a DevTools command and awaits its result.
function connect(chromium) {
  const waiting = new Map()
  let count = 0, unread = ""
  chromium.stdio[4].setEncoding("utf8").on("data", text => {
    const messages = (unread + text).split("\0")
    unread = messages.pop()
    for (const message of messages.map(it => JSON.parse(it))) waiting.get(message.id)?.(message)
  })
  return (method, params = {}, sessionId) => new Promise((resolve, reject) => {
    waiting.set(++count, ({ result, error }) => error ? reject(Error(error.message)) : resolve(result))
    chromium.stdio[3].write(JSON.stringify({ id: count, method, params, sessionId }) + "\0")
  })
}

export async function withPage(address, steps) {
  const server = await serve(process.env.SITE)
  const profile = mkdtempSync(join(tmpdir(), "doormat-"))
  const program = process.env.CHROME_PATH ?? process.env.CHROME ?? "chromium"
  const stdio = ["ignore", "ignore", "ignore", "pipe", "pipe"]
  const chromium = spawn(program, [...flags, `--user-data-dir=${profile}`], { stdio })
  const exited = new Promise(resolve => chromium.on("exit", resolve))
  const send = connect(chromium)
  try {
    const { targetId } = await send("Target.createTarget", { url: "about:blank" })
    const { sessionId } = await send("Target.attachToTarget", { targetId, flatten: true })
    const page = pageOf((method, params) => send(method, params, sessionId), send)
    await page.open(`http://127.0.0.1:${server.address().port}${address}`)
    await steps(page)
  } finally {
    send("Browser.close").catch(() => {})
    await exited
    server.close()
    rmSync(profile, { recursive: true, force: true, maxRetries: 5 })
  }
}

function pageOf(send, sendToBrowser) {
  // Calls a function in the page.
  async function run(action, ...values) {
    const expression = `(${action})(...${JSON.stringify(values)})`
    const reply = await send("Runtime.evaluate", { expression, returnByValue: true, awaitPromise: true })
    if (reply.exceptionDetails) throw Error(reply.exceptionDetails.exception.description)
    return reply.result.value
  }

  async function until(what, isTrue) {
    for (let tries = 0; !await isTrue(); tries++) {
      if (tries === 1200) throw Error(`gave up waiting until ${what}`)
      await sleep(100)
    }
  }

  async function open(url) {
    const size = { width: 1280, height: 800, deviceScaleFactor: 1, mobile: false }
    await send("Emulation.setDeviceMetricsOverride", size)
    await send("Page.navigate", { url })
    await until("the page opens", () => run(() => document.querySelector("#mat") !== null))
  }

  async function clickAt([x, y]) {
    for (const type of ["mousePressed", "mouseReleased"]) {
      await send("Input.dispatchMouseEvent", { type, x, y, button: "left", clickCount: 1 })
    }

    await send("Input.dispatchMouseEvent", { type: "mouseMoved", x: 1, y: 1 })
  }

  // Returns once every canvas has been lost and given back.
  async function restartGraphics() {
    await run(() => {
      window.awaited = new Set(document.querySelectorAll("canvas"))
      for (const canvas of awaited) canvas.oncontextrestored = () => awaited.delete(canvas)
    })
    await sendToBrowser("Browser.crashGpuProcess")
    await until("the canvases are given back", () => run(() => awaited.size === 0))
  }

  return { run, until, open, clickAt, restartGraphics }
}
