// Opens the built site in Chromium, for the scripts that need what a page test can't do or see.
import { spawn } from "node:child_process"
import fs from "node:fs"
import http from "node:http"
import os from "node:os"
import path from "node:path"

const types = { ".html": "text/html", ".js": "text/javascript", ".svg": "image/svg+xml" }
const longestRun = 240_000

function serveSite() {
  const server = http.createServer((request, response) => {
    const file = path.join(process.env.SITE, request.url === "/" ? "index.html" : request.url)
    if (!fs.existsSync(file)) return response.writeHead(404).end()
    response.writeHead(200, { "content-type": types[path.extname(file)] ?? "text/plain" })
    response.end(fs.readFileSync(file))
  })
  return new Promise(resolve => server.listen(0, "127.0.0.1", () => resolve(server)))
}

// Returns a function that sends a DevTools command, and gives its result.
function connect(chromium) {
  const waiting = new Map()
  let sent = 0, unread = ""
  chromium.stdio[4].setEncoding("utf8").on("data", text => {
    const messages = (unread + text).split("\0")
    unread = messages.pop()
    for (const message of messages.map(JSON.parse)) waiting.get(message.id)?.(message)
  })
  return (method, params, sessionId) => new Promise((resolve, reject) => {
    waiting.set(++sent, ({ result, error }) => error ? reject(Error(error.message)) : resolve(result))
    chromium.stdio[3].write(JSON.stringify({ id: sent, method, params, sessionId }) + "\0")
  })
}

// Runs `steps` on a new game in fast forward, in a window of 1280 by 800.
export async function withGame(steps) {
  const server = await serveSite()
  const profile = fs.mkdtempSync(path.join(os.tmpdir(), "misses-"))
  const chromium = spawn(
    process.env.CHROME_PATH ?? process.env.CHROME ?? "chromium",
    ["--headless", "--no-sandbox", "--remote-debugging-pipe", `--user-data-dir=${profile}`],
    { stdio: ["ignore", "ignore", "ignore", "pipe", "pipe"] },
  )
  const closed = new Promise(resolve => chromium.on("close", resolve))
  const overdue = new Promise((_, reject) => setTimeout(reject, longestRun, Error("timed out")).unref())
  try {
    const address = `http://127.0.0.1:${server.address().port}/`
    await Promise.race([openGame(connect(chromium), address).then(steps), overdue])
  } finally {
    chromium.kill()
    await closed
    server.close()
    fs.rmSync(profile, { recursive: true, force: true, maxRetries: 10 })
  }
}

async function openGame(browser, address) {
  const { targetId } = await browser("Target.createTarget", { url: "about:blank" })
  const { sessionId } = await browser("Target.attachToTarget", { targetId, flatten: true })
  const page = {
    browser,
    send: (method, params) => browser(method, params, sessionId),

    // Calls a function inside the page.
    async run(action, ...values) {
      const expression = `(${action})(...${JSON.stringify(values)})`
      const { result, exceptionDetails } =
        await page.send("Runtime.evaluate", { expression, awaitPromise: true, returnByValue: true })
      if (exceptionDetails) throw Error(exceptionDetails.exception.description)
      return result.value
    },

    // Counts time as the game does, by its frames, so that a slow machine just takes longer.
    wait: seconds => page.run(async seconds => {
      let last = await new Promise(requestAnimationFrame)
      while (seconds > 0) {
        const now = await new Promise(requestAnimationFrame)
        seconds -= Math.min((now - last) / 1000, 0.25)
        last = now
      }
    }, seconds),

    async waitFor(selector) {
      while (!await page.run(selector => !!document.querySelector(selector), selector)) await page.wait(0.1)
    },

    click: label => page.run(label => [...document.querySelectorAll("button")]
      .find(button => (button.ariaLabel ?? button.textContent) === label).click(), label),

    tally: () => page.run(() => Object.fromEntries([...document.querySelectorAll(".tally div")]
      .map(part => [part.className, parseInt(part.querySelector("dd").textContent)]))),

    // Launches a volley, and waits long enough for the bridge to come to rest.
    async launch(...aim) {
      await page.run(aim => document.querySelectorAll("input").forEach((slider, index) => {
        slider.value = aim[index]
        slider.dispatchEvent(new Event("input", { bubbles: true }))
      }), aim)
      await page.click("Launch")
      await page.wait(4)
    },
  }

  await page.send("Emulation.setDeviceMetricsOverride", { width: 1280, height: 800, deviceScaleFactor: 1, mobile: false })
  await page.send("Page.navigate", { url: address })
  await page.waitFor("canvas")
  await page.click("Fast forward")
  await page.wait(1)
  return page
}
