// Opens the built site in Chromium, for what a page test can't ask about: colors, type, paper
// and a browser that's killed.
import { spawn, spawnSync } from "node:child_process"
import { once } from "node:events"
import { mkdir, mkdtemp, readFile, rm, writeFile } from "node:fs/promises"
import { createServer } from "node:http"
import { tmpdir } from "node:os"
import { extname, join } from "node:path"
import { until } from "./waiting.mjs"

const timeLimit = 10 * 60 * 1000
const types = { ".html": "text/html", ".js": "text/javascript", ".svg": "image/svg+xml" }

// Gives `use` a tab, and stops the browser and the server when it's done. `flags` are for Chromium,
// and `preferences` gives its settings for a profile's folder.
export async function withTab(use, { flags = ["--headless"], preferences = () => ({}) } = {}) {
  const server = await serve(process.env.SITE)
  const profile = await mkdtemp(join(tmpdir(), "handoff-"))
  const tab = new Tab(`http://127.0.0.1:${server.address().port}`, profile, flags)
  try {
    await mkdir(join(profile, "Default"))
    await writeFile(join(profile, "Default", "Preferences"), JSON.stringify(preferences(profile)))
    await tab.startBrowser()
    await use(tab)
  } finally {
    server.close()
    await tab.closeBrowser()
    await rm(profile, { recursive: true, force: true, maxRetries: 10 })
  }
}

async function serve(site) {
  const server = createServer(async (request, response) => {
    const path = new URL(request.url, "http://127.0.0.1").pathname.replace(/\/$/, "/index.html")
    const body = await readFile(join(site, path)).catch(() => null)
    response.writeHead(body ? 200 : 404, { "content-type": types[extname(path)] ?? "text/plain" })
    response.end(body)
  })
  await once(server.listen(0, "127.0.0.1"), "listening")
  return server
}

// Finds and starts Chromium by the same settings as `stet test`.
function launch(profile, ownFlags) {
  const names = ["chromium", "chromium-browser", "google-chrome"]
  const program = process.env.CHROME || process.env.CHROME_PATH
    || names.find(name => spawnSync(name, ["--version"]).status === 0)
  if (!program) throw new Error("Chromium isn't on the PATH, so set CHROME_PATH.")
  const flags = [
    ...ownFlags, "--remote-debugging-pipe", `--user-data-dir=${profile}`, "--hide-scrollbars",
    "--disable-background-networking", "--disable-component-update", "--disable-dev-shm-usage",
    // With these, the same page always gives the same pixels.
    "--disable-gpu", "--disable-lcd-text", "--disable-partial-raster", "--force-color-profile=srgb",
  ]
  if (process.env.STET_NO_BROWSER_SANDBOX) flags.push("--no-sandbox")
  const stdio = ["ignore", "ignore", "ignore", "pipe", "pipe"]
  return spawn(program, flags, { stdio, timeout: timeLimit })
}

// Speaks the DevTools protocol, in which each message is JSON that ends with a zero byte.
function connect(browser) {
  const waiting = new Map()
  let lastId = 0, unread = ""
  const giveUp = () => waiting.forEach(({ reject }) => reject(new Error("Chromium has stopped.")))
  browser.on("exit", giveUp)
  browser.stdio[3].on("error", giveUp)
  browser.stdio[4].on("error", giveUp).setEncoding("utf8").on("data", text => {
    const messages = (unread + text).split("\0")
    unread = messages.pop()
    for (const { id, result, error } of messages.map(message => JSON.parse(message))) {
      if (error) waiting.get(id)?.reject(new Error(error.message))
      else waiting.get(id)?.resolve(result)
      waiting.delete(id)
    }
  })

  return (method, params = {}, sessionId) => new Promise((resolve, reject) => {
    waiting.set(++lastId, { resolve, reject })
    browser.stdio[3].write(JSON.stringify({ id: lastId, method, params, sessionId }) + "\0")
  })
}

class Tab {
  constructor(origin, profile, flags) {
    Object.assign(this, { origin, profile, flags })
  }

  async startBrowser() {
    this.browser = launch(this.profile, this.flags)
    this.exit = once(this.browser, "close")
    const send = this.sendToBrowser = connect(this.browser)
    const { targetId } = await send("Target.createTarget", { url: "about:blank" })
    const { sessionId } = await send("Target.attachToTarget", { targetId, flatten: true })
    this.send = (method, params) => send(method, params, sessionId)
  }

  async closeBrowser() {
    this.sendToBrowser?.("Browser.close").catch(() => {})
    await this.exit
  }

  // It gets no chance to write out what it has only in memory.
  async killBrowser() {
    this.browser.kill("SIGKILL")
    await this.exit
  }

  // Runs a function in the page, so it can use only its arguments and the page's own globals.
  async run(code, ...args) {
    const expression = `(${code})(...${JSON.stringify(args)})`
    const { result, exceptionDetails } =
      await this.send("Runtime.evaluate", { expression, awaitPromise: true, returnByValue: true })
    if (exceptionDetails) throw new Error(exceptionDetails.exception.description)
    return result.value
  }

  // Loads the page with nothing in its storage but `saved`, which it takes for an earlier
  // version's data.
  async open({ width, height = 900, scheme = "light", typeSize = 16, saved = {} }) {
    await this.setTypeSize(typeSize)
    await this.resize(width, height)
    await this.setScheme(scheme)
    await this.visit("/tern.svg", "svg:root")
    await this.send("Storage.clearDataForOrigin", { origin: this.origin, storageTypes: "indexeddb" })
    await this.run(saved => {
      localStorage.clear()
      sessionStorage.clear()
      for (const key in saved) localStorage.setItem(key, JSON.stringify(saved[key]))
    }, saved)
    await this.visit("/", ".shape")
    await this.settle()
  }

  async resize(width, height) {
    const metrics = { width, height, deviceScaleFactor: 1, mobile: false }
    await this.send("Emulation.setDeviceMetricsOverride", metrics)
  }

  // This is the font size in the browser's settings.
  async setTypeSize(standard) {
    await this.send("Page.setFontSizes", { fontSizes: { standard } })
  }

  async setScheme(value) {
    const features = [{ name: "prefers-color-scheme", value }]
    await this.send("Emulation.setEmulatedMedia", { features })
  }

  // This is the browser's automatic dark mode, which recolors pages that have no dark colors.
  async setDarkening(enabled) {
    await this.send("Emulation.setAutoDarkModeOverride", { enabled })
    await this.settle()
  }

  async visit(path, awaited) {
    await this.send("Page.navigate", { url: this.origin + path })
    await until(() => this.run(selector => document.querySelector(selector) !== null, awaited))
  }

  // Presses each button in turn. One is named by its "#id", its label or its whole text.
  async press(...names) {
    for (const name of names) {
      await this.run(name => {
        const button = [...document.querySelectorAll("button")].findLast(it =>
          it.checkVisibility() && [`#${it.id}`, it.ariaLabel, it.textContent.trim()].includes(name))
        if (!button) throw new Error(`There's no button "${name}".`)
        button.click()
      }, name)
      await this.settle()
    }
  }

  // Scrolls to an element and clicks the point where it is, so whatever lies over it gets the click.
  async tap(selector) {
    const point = await this.run(selector => {
      const element = document.querySelector(selector)
      element.scrollIntoView({ block: "center", inline: "nearest" })
      const { left, top, width, height } = element.getBoundingClientRect()
      return { x: left + width / 2, y: top + height / 2 }
    }, selector)
    for (const type of ["mousePressed", "mouseReleased"]) {
      await this.send("Input.dispatchMouseEvent", { type, ...point, button: "left", clickCount: 1 })
    }
    await this.settle()
  }

  // Draws each of these elements as if the pointer were over it.
  async hover(selector) {
    const { root } = await this.send("DOM.getDocument")
    await this.send("CSS.enable")
    const { nodeIds } = await this.send("DOM.querySelectorAll", { nodeId: root.nodeId, selector })
    for (const nodeId of nodeIds) {
      await this.send("CSS.forcePseudoState", { nodeId, forcedPseudoClasses: ["hover"] })
    }
    await this.settle()
  }

  async settle() {
    await this.run(async () => {
      const frame = () => new Promise(requestAnimationFrame)
      await frame()
      await frame()
      await Promise.all([...document.images].map(image => image.decode()))
      for (const animation of document.getAnimations()) animation.finish()
      await frame()
    })
  }

  // A caret blinks, so it could differ between two pictures.
  async hideCaret() {
    await this.run(() => document.activeElement.style.caretColor = "transparent")
    await this.settle()
  }

  // A PNG of the window, in base64.
  async screenshot() {
    return (await this.send("Page.captureScreenshot", { optimizeForSpeed: true })).data
  }
}
