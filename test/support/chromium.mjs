// Drives the built site in Chromium. Page tests let each step finish, so only this can act on a tab
// that's busy. It serves the folder that SITE names, or the one that `stet build` writes.
import assert from "node:assert/strict"
import { spawn } from "node:child_process"
import { existsSync, mkdtempSync, readFileSync, rmSync } from "node:fs"
import { createServer } from "node:http"
import { tmpdir } from "node:os"
import { extname, join } from "node:path"
import { setTimeout as sleep } from "node:timers/promises"

export { sleep }

const site = process.env.SITE ?? "site/tmp/site"
const types = { ".html": "text/html", ".js": "text/javascript", ".svg": "image/svg+xml" }

// A request for /stall gets no answer until the script gives one.
let onStall
const server = createServer((request, response) => {
  const path = new URL(request.url, "http://127.0.0.1").pathname
  if (path === "/stall") return onStall(() => response.end())
  const file = join(site, extname(path) && existsSync(join(site, path)) ? path : "index.html")
  response.setHeader("content-type", types[extname(file)] ?? "text/plain")
  response.end(path === "/blank" ? "" : readFileSync(file))
})
await new Promise(resolve => server.listen(0, "127.0.0.1", resolve))
const origin = `http://127.0.0.1:${server.address().port}`

const profile = mkdtempSync(join(tmpdir(), "dam-board-"))
const chromium = spawn(
  process.env.CHROME_PATH ?? "chromium",
  ["--headless", "--remote-debugging-pipe", `--user-data-dir=${profile}`]
    .concat(process.env.STET_NO_BROWSER_SANDBOX ? ["--no-sandbox"] : []),
  { stdio: ["ignore", "ignore", "ignore", "pipe", "pipe"] },
)

const waiting = new Map()
let lastId = 0
let unread = ""
chromium.stdio[4].setEncoding("utf8").on("data", piece => {
  const messages = (unread + piece).split("\0")
  unread = messages.pop()
  for (const message of messages.map(text => JSON.parse(text))) waiting.get(message.id)?.(message)
})

async function send(method, params = {}, sessionId) {
  const id = ++lastId
  chromium.stdio[3].write(JSON.stringify({ id, method, params, sessionId }) + "\0")
  const { result, error } = await new Promise(resolve => waiting.set(id, resolve))
  waiting.delete(id)
  if (error) throw new Error(`${method}: ${error.message}`)
  return result
}

const keys = {
  enter: { key: "Enter", code: "Enter", windowsVirtualKeyCode: 13, text: "\r" },
  space: { key: " ", code: "Space", windowsVirtualKeyCode: 32, text: " " },
  tab: { key: "Tab", code: "Tab", windowsVirtualKeyCode: 9 },
  right: { key: "ArrowRight", code: "ArrowRight", windowsVirtualKeyCode: 39 },
  "ctrl+z": { key: "z", code: "KeyZ", windowsVirtualKeyCode: 90, modifiers: 2 },
}

// A target is a CSS selector, or the name of a button, a link or a field. The last match is the one
// in the topmost dialog.
function find(target) {
  if (/^[.#[]/.test(target)) return document.querySelector(target)
  const nameOf = it => (it.ariaLabel ?? it.labels?.[0]?.textContent ?? it.textContent).trim()
  const controls = [...document.querySelectorAll("a, button, input, [role=menuitem]")]
  return controls.findLast(it => nameOf(it) === target && it.checkVisibility())
}

class Tab {
  constructor(sessionId) { this.sessionId = sessionId }

  send(method, params) { return send(method, params, this.sessionId) }

  // Calls a function in the page, where it can use `find`.
  async run(code, ...values) {
    const expression = `{ const find = ${find}; (${code})(...${JSON.stringify(values)}) }`
    const { result, exceptionDetails } =
      await this.send("Runtime.evaluate", { expression, awaitPromise: true, returnByValue: true })
    if (exceptionDetails) throw new Error(`${result.description}, with ${JSON.stringify(values)}`)
    return result.value
  }

  // Waits until the tab has heard all the news, and has shown it.
  settle() {
    return this.run(async () => {
      for (let turn = 0; turn < 3; turn++) {
        await new Promise(resolve => requestAnimationFrame(() => setTimeout(resolve)))
      }
    })
  }

  async waitFor(target) {
    for (let tries = 0; !(await this.run(target => !!find(target), target)); tries++) {
      if (tries === 600) throw new Error(`“${target}” never appeared`)
      await sleep(50)
    }
  }

  async visit(address) {
    await this.send("Page.navigate", { url: origin + address })
    if (address !== "/blank") await this.waitFor(".shell h1")
    await this.settle()
  }

  // Scrolls to the target, and gives its middle.
  async pointOf(target) {
    await this.waitFor(target)
    const point = await this.run(target => {
      find(target).scrollIntoView({ block: "nearest", behavior: "instant" })
      const box = find(target).getBoundingClientRect()
      return { x: box.x + box.width / 2, y: box.y + box.height / 2 }
    }, target)
    await this.settle()
    return point
  }

  mouse(type, point) {
    return this.send("Input.dispatchMouseEvent", { type, ...point, button: "left", clickCount: 1 })
  }

  // These two send their input at once, and finish when the tab has taken it.
  clickAt(point) {
    return Promise.all([this.mouse("mousePressed", point), this.mouse("mouseReleased", point)])
  }

  press(...names) {
    return Promise.all(names.flatMap(name => ["keyDown", "keyUp"].map(type =>
      this.send("Input.dispatchKeyEvent", { type, ...keys[name] }))))
  }

  async click(...targets) {
    for (const target of targets) {
      await this.clickAt(await this.pointOf(target))
      await this.settle()
    }
  }

  async focus(target) {
    await this.waitFor(target)
    await this.run(target => { find(target).focus(); find(target).select?.() }, target)
  }

  async type(target, text) {
    await this.focus(target)
    await this.send("Input.insertText", { text })
    await this.settle()
  }

  // Keeps the tab busy while `steps` run, as a large board would. With an `event`, that begins once
  // the page has handled the one that `cause` brings about, and before it has shown the result.
  async whileBusy(steps, { event, cause } = {}) {
    const stalled = new Promise(resolve => onStall = resolve)
    await this.run(event => {
      const stall = () => {
        window.storedAtStall = localStorage.getItem("portfolio")
        const request = new XMLHttpRequest()
        request.open("GET", "/stall", false)
        request.send()
      }
      if (event) addEventListener(event, stall, { once: true })
      else setTimeout(stall)
    }, event ?? null)
    const pending = [cause?.()]
    const release = await stalled
    await steps(input => pending.push(input))

    // Nothing says when input has reached a busy tab.
    await sleep(150)
    release()
    await Promise.all(pending)
    await this.settle()
  }

  texts(selector) {
    return this.run(it => [...document.querySelectorAll(it)].map(e => e.textContent), selector)
  }

  async saysRefused() { return (await this.texts(".toast[data-kind=error]")).length > 0 }

  stored(key = "portfolio") { return this.run(key => localStorage.getItem(key), key) }

  async board() { return JSON.parse(await this.stored()) }

  async repair(name) {
    return (await this.board()).dams.flatMap(dam => dam.repairs).find(it => it.name === name)
  }
}

// Runs `steps` in a browser of its own, which starts with `stored` as its board, if that's given.
export async function test(title, steps, stored) {
  const { browserContextId } = await send("Target.createBrowserContext")
  const open = async address => {
    const { targetId } = await send("Target.createTarget",
      { url: "about:blank", browserContextId, newWindow: true, width: 1280, height: 1000 })
    const tab = new Tab((await send("Target.attachToTarget", { targetId, flatten: true })).sessionId)
    await tab.send("Emulation.setFocusEmulationEnabled", { enabled: true })

    // A row that's sliding would be a moving target.
    const features = [{ name: "prefers-reduced-motion", value: "reduce" }]
    await tab.send("Emulation.setEmulatedMedia", { features })
    await tab.visit(address)
    return tab
  }

  try {
    if (stored) await (await open("/blank")).run(it => localStorage.setItem("portfolio", it), stored)
    const limit = sleep(180_000, "It took too long.", { ref: false }).then(why => assert.fail(why))
    await Promise.race([steps(open), limit])
    console.log(`passed: ${title}`)
  } catch (error) {
    console.log(`FAILED: ${title}\n${error.message.slice(0, 1000)}`)
    process.exitCode = 1
  }

  await send("Target.disposeBrowserContext", { browserContextId })
}

export async function finish() {
  send("Browser.close")
  await new Promise(resolve => chromium.on("close", resolve))
  server.close()
  server.closeAllConnections()
  rmSync(profile, { recursive: true, force: true, maxRetries: 5 })
}
