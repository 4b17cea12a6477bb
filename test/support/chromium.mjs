// Opens the built site in Chromium, for the settings that Stet's page tests can't turn on.
import { spawn } from "node:child_process"
import { once } from "node:events"
import { mkdtemp, readFile, rm } from "node:fs/promises"
import { createServer } from "node:http"
import { tmpdir } from "node:os"
import { extname, join } from "node:path"
import { decodePng } from "./picture.mjs"

const timeLimit = 300_000
const contentTypes = { ".html": "text/html", ".css": "text/css", ".js": "text/javascript" }

async function serve(folder) {
  const server = createServer(async (request, response) => {
    const { pathname } = new URL(request.url, "http://site")
    const file = join(folder, pathname === "/" ? "index.html" : pathname)
    const body = await readFile(file).catch(() => null)
    response.writeHead(body ? 200 : 404, { "content-type": contentTypes[extname(file)] ?? "" })
    response.end(body)
  })
  await once(server.listen(0, "127.0.0.1"), "listening")
  return server
}

// Returns a function that sends one command of the DevTools protocol, and waits for its result.
function connect(browser) {
  const waiting = new Map()
  let lastId = 0
  let unread = ""
  browser.stdio[4].setEncoding("utf8").on("data", text => {
    const messages = (unread + text).split("\0")
    unread = messages.pop()
    for (const message of messages.map(it => JSON.parse(it))) waiting.get(message.id)?.(message)
  })
  browser.on("exit", () => waiting.forEach(answer => answer({ error: "Chromium has stopped" })))
  return async (method, params, sessionId) => {
    const id = ++lastId
    browser.stdio[3].write(JSON.stringify({ id, method, params, sessionId }) + "\0")
    const { result, error } = await new Promise(answer => waiting.set(id, answer))
    if (error) throw new Error(`${method}: ${JSON.stringify(error)}`)
    return result
  }
}

class Tab {
  constructor(send, address) {
    Object.assign(this, { send, address })
  }

  // Calls a function in the page, and waits until what it did has been drawn.
  async run(code, ...values) {
    const expression = `(async () => {
      const result = await (${code})(...${JSON.stringify(values)})
      for (let frame = 0; frame < 2; frame++) await new Promise(requestAnimationFrame)
      document.getAnimations().forEach(it => it.finish())
      return result
    })()`
    const { result, exceptionDetails } =
      await this.send("Runtime.evaluate", { expression, awaitPromise: true, returnByValue: true })
    if (exceptionDetails) throw new Error(result.description)
    return result.value
  }

  // The colors are "ordinary", or else forced, with a "dark" theme or a "light" one.
  async open(save, [width, height], colors) {
    const features = [
      { name: "prefers-reduced-motion", value: "reduce" },
      { name: "forced-colors", value: colors === "ordinary" ? "none" : "active" },
      { name: "prefers-color-scheme", value: colors === "light" ? "light" : "dark" },
    ]
    await this.send("Emulation.setEmulatedMedia", { features })
    await this.send("Emulation.setDeviceMetricsOverride", {
      width, height, deviceScaleFactor: 1, mobile: false,
    })
    await this.pointAt(0, 0)
    await this.send("Page.navigate", { url: this.address })
    await this.run(it => localStorage.setItem("season", JSON.stringify(it)), save)
    await this.send("Page.navigate", { url: this.address })
    await this.run(async () => {
      while (!document.querySelector("canvas[width]")) await new Promise(requestAnimationFrame)
    })
  }

  pointAt(x, y) {
    return this.send("Input.dispatchMouseEvent", { type: "mouseMoved", x, y })
  }

  async screenshot() {
    const { data } = await this.send("Page.captureScreenshot", { optimizeForSpeed: true })
    return decodePng(Buffer.from(data, "base64"))
  }
}

export async function withTab(use) {
  const server = await serve(process.env.SITE)
  const profile = await mkdtemp(join(tmpdir(), "bats-"))
  const flags = ["--headless", "--remote-debugging-pipe", "--hide-scrollbars", "--disable-gpu"]

  // Chromium's sandbox doesn't work for root.
  if (process.getuid?.() === 0) flags.push("--no-sandbox")
  const browser = spawn(
    process.env.CHROME ?? process.env.CHROME_PATH ?? "chromium",
    [...flags, `--user-data-dir=${profile}`],
    { stdio: ["ignore", "ignore", "ignore", "pipe", "pipe"], timeout: timeLimit },
  )
  const [send, stopped] = [connect(browser), once(browser, "exit")]
  try {
    const { targetId } = await send("Target.createTarget", { url: "about:blank" })
    const { sessionId } = await send("Target.attachToTarget", { targetId, flatten: true })
    const address = `http://127.0.0.1:${server.address().port}/`
    await use(new Tab((method, params) => send(method, params, sessionId), address))
  } finally {
    browser.kill()
    await stopped
    server.close()
    await rm(profile, { recursive: true, force: true, maxRetries: 10 })
  }
}
