// Drives the built site in Chromium through DevTools, for what a page test can't do or see.
import { spawn } from "node:child_process"
import { once } from "node:events"
import { mkdtempSync, readFileSync } from "node:fs"
import { rm } from "node:fs/promises"
import { createServer } from "node:http"
import { tmpdir } from "node:os"
import { extname, join } from "node:path"

const types = { ".html": "text/html", ".js": "text/javascript", ".css": "text/css" }

function serve(request, response) {
  const path = request.url === "/" ? "index.html" : request.url
  try {
    const body = readFileSync(join(process.env.SITE, path))
    response.writeHead(200, { "content-type": types[extname(path)] ?? "text/plain" }).end(body)
  } catch {
    response.writeHead(404).end()
  }
}

// Returns a function that sends a DevTools command, and waits for its result.
function connect(browser) {
  const waiting = []
  let unread = ""
  browser.stdio[4].setEncoding("utf8").on("data", text => {
    const messages = (unread + text).split("\0")
    unread = messages.pop()
    for (const message of messages.map(it => JSON.parse(it))) waiting[message.id]?.(message)
  })

  return (method, params = {}, sessionId) => new Promise((resolve, reject) => {
    const id = waiting.push(({ result, error }) => error ? reject(error) : resolve(result)) - 1
    browser.stdio[3].write(JSON.stringify({ id, method, params, sessionId }) + "\0")
  })
}

// This runs in the page, and gives it the steps that the scripts share.
function addSteps() {
  window.frame = () => new Promise(requestAnimationFrame)
  window.pause = ms => new Promise(resolve => setTimeout(resolve, ms))
  window.texts = selector => [...document.querySelectorAll(selector)].map(it => it.textContent)
  window.until = async condition => { while (!condition()) await frame() }

  window.click = async label => {
    [...document.querySelectorAll("button")].find(it => it.textContent.includes(label)).click()
    await frame()
  }

  window.setSliders = async (...aim) => {
    for (const [index, slider] of document.querySelectorAll("input").entries()) {
      slider.value = aim[index]
      for (const name of ["input", "change"]) {
        slider.dispatchEvent(new Event(name, { bubbles: true }))
      }

      await frame()
    }
  }

  window.shove = async (bearing, strength) => {
    await setSliders(bearing, strength)
    await click("Push!")
    await until(() => !texts(".bale span").includes("Rolling"))
  }
}

// Opens the game with nothing saved, and with the ducks kept still. `steps` is given `inPage`,
// which runs a function in the page, and `send`, which sends a DevTools command to its tab.
export async function withGame(width, height, steps) {
  const server = createServer(serve).listen(0, "127.0.0.1")
  const profile = mkdtempSync(join(tmpdir(), "hay-bale-"))
  const browser = spawn(
    process.env.CHROME ?? process.env.CHROME_PATH ?? "chromium",
    ["--headless", "--no-sandbox", "--remote-debugging-pipe", "--force-prefers-reduced-motion",
      `--user-data-dir=${profile}`],
    { stdio: ["ignore", "ignore", "ignore", "pipe", "pipe"], timeout: 180_000 },
  )

  const [send, closed] = [connect(browser), once(browser, "close")]
  async function play() {
    const { targetId } = await send("Target.createTarget", { url: "about:blank" })
    const { sessionId } = await send("Target.attachToTarget", { targetId, flatten: true })
    async function inPage(code, ...values) {
      const call = { expression: `(${code})(...${JSON.stringify(values)})`, awaitPromise: true }
      const reply = await send("Runtime.evaluate", { ...call, returnByValue: true }, sessionId)
      if (reply.exceptionDetails) throw new Error(reply.result.description)
      return reply.result.value
    }

    const size = { width, height, deviceScaleFactor: 1, mobile: false }
    await send("Emulation.setDeviceMetricsOverride", size, sessionId)
    await send("Page.navigate", { url: `http://127.0.0.1:${server.address().port}/` }, sessionId)
    await inPage(addSteps)
    await inPage(() => until(() => document.querySelector("#land[width]")))
    await steps({ inPage, send: (method, params) => send(method, params, sessionId) })
  }

  try {
    await Promise.race([play(), closed.then(() => { throw new Error("Chromium has stopped") })])
  } finally {
    // If it's killed, its helpers go on writing in the profile for a while.
    if (browser.stdio[3].writable) send("Browser.close")
    await closed
    server.close()
    await rm(profile, { recursive: true, force: true, maxRetries: 10 })
  }
}
