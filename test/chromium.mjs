// Drives the built page in Chromium, for what a page test can't have: real time, a slow processor,
// clicks that the browser counts as single ones, another default font, a clipboard that refuses and
// a script that can't be loaded.
import { spawn, spawnSync } from "node:child_process"
import { mkdtempSync, readFileSync } from "node:fs"
import { rm } from "node:fs/promises"
import { createServer } from "node:http"
import { tmpdir } from "node:os"
import { extname, join } from "node:path"
import { setTimeout as sleep } from "node:timers/promises"

export { sleep }

const types = { ".html": "text/html", ".js": "text/javascript", ".svg": "image/svg+xml" }
const keyCodes = { Enter: 13, Escape: 27, "?": 191, h: 72 }

function serveFile(request, response) {
  const path = request.url === "/" ? "index.html" : request.url
  try {
    const body = readFileSync(join(process.env.SITE, path))
    response.writeHead(200, { "content-type": types[extname(path)] ?? "text/plain" }).end(body)
  } catch {
    response.writeHead(404).end()
  }
}

function findChromium() {
  const names = [process.env.CHROME, process.env.CHROME_PATH, "chromium", "google-chrome"]
  const found = names.find(name => name && spawnSync(name, ["--version"]).status === 0)
  if (!found) throw new Error("Chromium isn't on PATH. Name it in CHROME_PATH.")
  return found
}

// Returns a function that sends a command of the DevTools protocol, and waits for its answer.
function connect(browser) {
  const waiting = new Map()
  let lastId = 0, unread = ""
  browser.stdio[4].setEncoding("utf8").on("data", text => {
    const messages = (unread + text).split("\0")
    unread = messages.pop()
    for (const message of messages.map(it => JSON.parse(it))) waiting.get(message.id)?.(message)
  })

  return (method, params = {}, sessionId) => new Promise((resolve, reject) => {
    waiting.set(++lastId, ({ result, error }) =>
      error ? reject(new Error(`${method}: ${error.message}`)) : resolve(result))
    browser.stdio[3].write(JSON.stringify({ id: lastId, method, params, sessionId }) + "\0")
  })
}

class Tab {
  constructor(send) { this.send = send }

  async open(url) {
    // A star would swell as it's measured, and the surf would keep the processor busy.
    const features = [{ name: "prefers-reduced-motion", value: "reduce" }]
    await this.send("Emulation.setEmulatedMedia", { features })
    await this.send("Page.navigate", { url })
    await this.until("Begin cutting")

    // A pick lasts until it's skipped, so that no check is in a race with it.
    await this.call(() => {
      const start = setTimeout
      window.setTimeout = (then, ms, ...rest) => start(then, ms > 1500 ? 1e6 : ms, ...rest)
    })
  }

  // Calls a function in the page.
  async call(code, ...args) {
    const expression = `(${code})(...${JSON.stringify(args)})`
    const { result, exceptionDetails } =
      await this.send("Runtime.evaluate", { expression, awaitPromise: true, returnByValue: true })
    if (exceptionDetails) throw new Error(exceptionDetails.exception.description)
    return result.value
  }

  texts(selector) {
    return this.call(it => [...document.querySelectorAll(it)].map(found => found.textContent), selector)
  }

  // The id of what has the focus, or else its tag.
  focused() { return this.call(() => document.activeElement.id || document.activeElement.localName) }

  // Waits until the page's present state is on the screen.
  drawn() {
    return this.call(async () => {
      for (const _ of [1, 2]) await new Promise(requestAnimationFrame)
    })
  }

  // Gives the time of day at which the page next adds or removes an element.
  nextChange() {
    return this.call(() => new Promise(resolve => {
      new MutationObserver(() => resolve(Date.now())).observe(document, { childList: true, subtree: true })
    }))
  }

  async until(button) {
    const deadline = Date.now() + 60_000
    while (!(await this.texts("button")).includes(button)) {
      if (Date.now() > deadline) throw new Error(`There's no "${button}".`)
      await sleep(10)
    }

    await this.drawn()
  }

  async resize(width, height, { isTouch = false } = {}) {
    const metrics = { width, height, deviceScaleFactor: 1, mobile: isTouch }
    await this.send("Emulation.setDeviceMetricsOverride", metrics)
    await this.send("Emulation.setTouchEmulationEnabled", { enabled: isTouch })
  }

  // This is the browser's setting, which isn't the same as zooming.
  setDefaultFont(px) { return this.send("Page.setFontSizes", { fontSizes: { standard: px } }) }

  slowDown(rate) { return this.send("Emulation.setCPUThrottlingRate", { rate }) }

  async press(key) {
    const event = { key, windowsVirtualKeyCode: keyCodes[key] }
    const text = key.length === 1 ? key : { Enter: "\r" }[key]
    await this.send("Input.dispatchKeyEvent", { type: "keyDown", text, ...event })
    await this.send("Input.dispatchKeyEvent", { type: "keyUp", ...event })
  }

  // Presses a button by the keyboard.
  async enter(button) {
    await this.until(button)
    await this.call(text => {
      [...document.querySelectorAll("button")].find(it => it.textContent === text).focus()
    }, button)
    await this.press("Enter")
  }

  // Scrolls a button into sight, and gives its middle.
  async find(button) {
    await this.until(button)
    return this.call(text => {
      const found = [...document.querySelectorAll("button")].find(it => it.textContent === text)
      found.scrollIntoView({ block: "nearest" })
      const box = found.getBoundingClientRect()
      return { x: box.x + box.width / 2, y: box.y + box.height / 2 }
    }, button)
  }

  // Makes each click or tap `after` so many milliseconds, whether or not the page is free to hear it.
  // It's stamped with that time, however late this script is.
  async point(presses, start = Date.now()) {
    const sent = []
    for (const { x, y, after = 0, isTouch = false, count = 1 } of presses) {
      await sleep(start + after - Date.now())
      const timestamp = (start + after) / 1000
      for (const isDown of [true, false]) {
        sent.push(isTouch
          ? this.send("Input.dispatchTouchEvent", {
            type: isDown ? "touchStart" : "touchEnd", touchPoints: isDown ? [{ x, y }] : [], timestamp,
          })
          : this.send("Input.dispatchMouseEvent", {
            type: isDown ? "mousePressed" : "mouseReleased", x, y, button: "left", clickCount: count, timestamp,
          }))
      }
    }

    await Promise.all(sent)
  }

  async cutAsItLies() {
    if ((await this.texts("button")).includes("Begin cutting")) await this.enter("Begin cutting")
    await this.enter("Cut, and let them choose")
    if ((await this.texts("button")).includes("Cut anyway")) await this.enter("Cut anyway")
  }

  // Plays by the keyboard, and stops at the last of these whales' verdicts.
  async playAsItLies(whales) {
    for (let whale = 0; whale < whales; whale++) {
      if (whale > 0) await this.enter("Next whale")
      await this.cutAsItLies()
      await this.enter("Skip")
    }
  }
}

// Runs each check in a fresh browser, or just those whose titles have the script's argument in them.
// The server answers "not found" for any path that `withholds` picks.
export async function run(checks, { withholds = () => false } = {}) {
  const program = findChromium()
  const server = createServer((request, response) =>
    withholds(request.url) ? response.writeHead(404).end() : serveFile(request, response))
  await new Promise(resolve => server.listen(0, "127.0.0.1", resolve))
  const profile = mkdtempSync(join(tmpdir(), "cutter-"))
  const flags = ["--headless", "--no-sandbox", "--remote-debugging-pipe", `--user-data-dir=${profile}`]
  const browser = spawn(program, flags, { stdio: ["ignore", "ignore", "ignore", "pipe", "pipe"] })
  const send = connect(browser)

  for (const [title, check] of Object.entries(checks)) {
    if (!title.includes(process.argv[2] ?? "")) continue
    const { browserContextId } = await send("Target.createBrowserContext")
    const { targetId } = await send("Target.createTarget", { url: "about:blank", browserContextId })
    const { sessionId } = await send("Target.attachToTarget", { targetId, flatten: true })
    const tab = new Tab((method, params) => send(method, params, sessionId))
    try {
      await tab.open(`http://127.0.0.1:${server.address().port}/`)
      await check(tab)
      console.log(`ok: ${title}`)
    } catch (error) {
      console.log(`FAILED: ${title}\n${error.message}`)
      process.exitCode = 1
    }

    await send("Target.disposeBrowserContext", { browserContextId })
  }

  await new Promise(resolve => browser.once("exit", resolve).kill())
  server.close()

  // Chromium's helpers can still be writing there. Unlike rmSync, this looks again as it retries.
  await rm(profile, { recursive: true, force: true, maxRetries: 10 })
}
