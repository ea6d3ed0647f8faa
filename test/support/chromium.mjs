// Plays the built site in a real Chromium, which can be killed, and whose tabs run side by side.
import assert from "node:assert/strict"
import { spawn } from "node:child_process"
import { once } from "node:events"
import { mkdtempSync, rmSync } from "node:fs"
import { readFile } from "node:fs/promises"
import { createServer } from "node:http"
import { tmpdir } from "node:os"
import { extname, join } from "node:path"
import { setTimeout as sleep } from "node:timers/promises"
import { isDeepStrictEqual } from "node:util"

export { sleep }

const types = { ".html": "text/html", ".js": "text/javascript", ".svg": "image/svg+xml" }

let worker_released

// Stalls each download of the worker's script, until the function that it returns is called.
export function hold_worker() {
  let release
  worker_released = new Promise(resolve => (release = resolve))
  return release
}

const server = createServer(async (request, response) => {
  const path = new URL(request.url, "http://site").pathname.replace(/\/$/, "/index.html")
  if (path.includes("worker")) await worker_released
  const body = await readFile(join(process.env.SITE, path)).catch(() => null)
  response.writeHead(body ? 200 : 404, { "content-type": types[extname(path)] ?? "text/plain" })
  response.end(body)
})
await once(server.listen(0, "127.0.0.1"), "listening")

// Keeps all of the site's files locked, in every tab, until the function that it returns is called.
export async function hold_disk(tab) {
  await tab.run(async () => {
    window.is_held = true
    for (const { name } of await indexedDB.databases()) {
      const opened = await new Promise(resolve => (indexedDB.open(name).onsuccess = resolve))
      const stores = [...opened.target.result.objectStoreNames]
      const store = opened.target.result.transaction(stores, "readwrite").objectStore(stores[0])
      const keep_busy = () => window.is_held && (store.count().onsuccess = keep_busy)
      keep_busy()
    }
  })
  return () => tab.run(() => (window.is_held = false))
}

// A setup for `open`, which has the page's clock start at this local time.
export const clock_at = time => `() => {
  const [now, shift] = [Date.now, Date.parse("${time}") - Date.now()]
  Date.now = () => now() + shift
}`

// Runs a test in a browser that has never seen the site.
export async function test(title, steps) {
  const browser = new Browser()
  const limit = sleep(180_000, null, { ref: false }).then(() => assert.fail("it took too long"))
  try {
    await Promise.race([steps(browser), limit])
    console.log(`ok: ${title}`)
  } catch (error) {
    console.log(`FAILED: ${title}\n${error.message}`)
    process.exitCode = 1
  } finally {
    await browser.kill()
    worker_released = null
    rmSync(browser.profile, { recursive: true, force: true, maxRetries: 10 })
    server.unref()
  }
}

class Browser {
  profile = mkdtempSync(join(tmpdir(), "leaps-"))
  replies = new Map()
  calls = 0

  start() {
    const flags = ["--headless", "--remote-debugging-pipe", `--user-data-dir=${this.profile}`]
    if (process.getuid() === 0) flags.push("--no-sandbox") // As root, it won't start otherwise.
    this.process = spawn(process.env.CHROME_PATH ?? "chromium", flags, {
      detached: true,
      stdio: ["ignore", "ignore", "ignore", "pipe", "pipe"],
    })

    let unread = ""
    for (const pipe of this.process.stdio.slice(3)) pipe.on("error", () => {}) // A kill resets it.
    this.process.stdio[4].setEncoding("utf8").on("data", chunk => {
      const messages = (unread + chunk).split("\0")
      unread = messages.pop()
      for (const message of messages.map(JSON.parse)) this.replies.get(message.id)?.(message)
    })
  }

  // Ends all of its processes at once, with no chance to write anything. `open` starts it again.
  async kill() {
    if (!this.process) return
    process.kill(-this.process.pid, "SIGKILL")
    await once(this.process, "exit")
    this.process = null
  }

  async send(method, params, sessionId) {
    if (!this.process) this.start()
    const id = ++this.calls
    this.process.stdio[3].write(JSON.stringify({ id, method, params, sessionId }) + "\0")
    const reply = await new Promise(resolve => this.replies.set(id, resolve))
    if (reply.error) throw new Error(`${method}: ${reply.error.message}`)
    return reply.result
  }

  // Each tab has a window of its own, so that they all draw. `setups` run before the page does.
  async open(day, course, ...setups) {
    const { targetId } = await this.send("Target.createTarget", { url: "about:blank", newWindow: true })
    const { sessionId } = await this.send("Target.attachToTarget", { targetId, flatten: true })
    const tab = new Tab((method, params) => this.send(method, params, sessionId))
    await tab.send("Page.enable")
    for (const setup of setups) await tab.send("Page.addScriptToEvaluateOnNewDocument", { source: `(${setup})()` })
    tab.address = `http://127.0.0.1:${server.address().port}/?day=${day}&course=${course}`
    await tab.load()
    return tab
  }
}

class Tab {
  constructor(send) {
    this.send = send
  }

  async run(code, ...args) {
    const expression = `(${code})(...${JSON.stringify(args)})`
    const reply = await this.send("Runtime.evaluate", { expression, awaitPromise: true, returnByValue: true })
    if (reply.exceptionDetails) throw new Error(reply.exceptionDetails.exception.description)
    return reply.result.value
  }

  async load() {
    await this.send("Page.navigate", { url: this.address })
    await this.expect("[role=tab] b", ["Hop", "Vault", "Moonshot"])
  }

  async resize(width, height, { mobile = false } = {}) {
    await this.send("Emulation.setDeviceMetricsOverride", { width, height, deviceScaleFactor: 1, mobile })
  }

  // Opens a link to this tab's puzzle. `load` then opens the puzzle without it.
  async open_link(words) {
    await this.send("Page.navigate", { url: `${this.address}&words=${words}` })
    await this.expect("[role=tab] b", ["Hop", "Vault", "Moonshot"])
  }

  // Waits until these are the texts of the elements that match.
  async expect(selector, texts) {
    const read = selector => [...document.querySelectorAll(selector)].map(it => it.textContent)
    const deadline = Date.now() + 15_000
    for (;;) {
      const shown = await this.run(read, selector)
      if (isDeepStrictEqual(shown, texts)) return
      if (Date.now() > deadline) assert.fail(`${selector} shows [${shown}], and not [${texts}]`)
      await sleep(25)
    }
  }

  // The log has to lead through just these words, of which the first is home.
  async expect_trip(words) {
    const stops = words.map(word => word.toUpperCase())
    await this.expect(".logbook li:last-child :is(.ahead small, .made b)", [
      stops.length > 1 && stops.at(-1) === stops[0] ? `${stops.at(-2)} → ${stops[0]}` : `back to ${stops[0]}`,
    ])
    await this.expect(".made b", stops.slice(1).map((word, i) => `${stops[i]} → ${word}`))
  }

  // Waits for the frog to land, and then types.
  async type(word) {
    await this.expect("form button:not([aria-disabled=true])", [word ? "Leap" : "Leap home"])
    await this.run(word => {
      const field = document.getElementById("word")
      if (word) field.value = word
      if (word) field.dispatchEvent(new Event("input", { bubbles: true }))
    }, word)
  }

  // Presses each button in turn, with no pause. Until the time `at`, the tab is too busy to hear
  // anything, as it is in a hint search.
  async press(labels, at = 0) {
    await this.run((labels, at) => {
      while (Date.now() < at);
      const buttons = [...document.querySelectorAll("button")]
      for (const label of labels) buttons.find(it => (it.ariaLabel ?? it.textContent).startsWith(label)).click()
    }, [labels].flat(), at)
  }

  // An empty word is the leap home.
  async leap_to(...words) {
    for (const word of words) {
      await this.type(word)
      const made = await this.run(() => document.querySelectorAll(".made").length)
      await this.press("Leap")
      while ((await this.run(() => document.querySelectorAll(".made").length)) === made) await sleep(25)
    }
  }
}
