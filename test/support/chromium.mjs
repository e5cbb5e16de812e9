// Drives the built site in Chromium, for what a page test can't set or see.
import { spawn } from "node:child_process"
import { mkdtemp, readFile, rm } from "node:fs/promises"
import { createServer } from "node:http"
import { tmpdir } from "node:os"
import { extname, join } from "node:path"
import { once } from "node:events"
import { setTimeout as sleep } from "node:timers/promises"

const types = { ".html": "text/html", ".js": "text/javascript", ".css": "text/css" }

async function serve(request, response) {
  const path = request.url === "/" ? "/index.html" : request.url
  const body = await readFile(join(process.env.SITE, path)).catch(() => null)
  response.writeHead(body ? 200 : 404, { "content-type": types[extname(path)] ?? "" }).end(body)
}

// Returns a function that sends one command of the DevTools protocol, and gives its result.
function connect(browser) {
  const waiting = []
  let unread = ""
  browser.stdio[4].setEncoding("utf8").on("data", text => {
    const messages = (unread + text).split("\0")
    unread = messages.pop()
    for (const message of messages.map(it => JSON.parse(it))) waiting[message.id]?.(message)
  })

  return async (method, params = {}, sessionId) => {
    const reply = await new Promise(resolve => {
      const id = waiting.push(resolve) - 1
      browser.stdio[3].write(JSON.stringify({ id, method, params, sessionId }) + "\0")
    })
    if (reply.error) throw new Error(`${method}: ${reply.error.message}`)
    return reply.result
  }
}

// `setup` has the commands to send before the page loads. Each tab has an empty logbook.
async function openTab(call, url, setup) {
  const context = await call("Target.createBrowserContext")
  const { targetId } = await call("Target.createTarget", { url: "about:blank", ...context })
  const { sessionId } = await call("Target.attachToTarget", { targetId, flatten: true })
  const tab = {
    send: (method, params) => call(method, params, sessionId),
    close: () => call("Target.disposeBrowserContext", context),

    // Calls a function in the page.
    async run(code, ...values) {
      const expression = `(${code})(...${JSON.stringify(values)})`
      const options = { expression, awaitPromise: true, returnByValue: true }
      const { result, exceptionDetails } = await tab.send("Runtime.evaluate", options)
      if (exceptionDetails) throw new Error(result.description)
      return result.value
    },

    async frames(count) {
      for (let i = 0; i < count; i++) await tab.run(() => new Promise(requestAnimationFrame))
    },

    async click(label) {
      await tab.run(label => [...document.querySelectorAll("button")]
        .find(it => (it.ariaLabel ?? it.textContent) === label).click(), label)
      await tab.frames(3)
    },

    boxes: selector => tab.run(selector =>
      [...document.querySelectorAll(selector)].map(it => it.getBoundingClientRect().toJSON()),
      selector),
  }

  for (const [method, params] of Object.entries(setup)) await tab.send(method, params)
  await tab.send("Page.navigate", { url })
  while ((await tab.boxes("#river")).length === 0) await sleep(20)
  return tab
}

// Gives `steps` a function that opens a tab. The browser is ended after five minutes at most.
export async function withChromium(steps) {
  const server = createServer(serve).listen(0, "127.0.0.1").unref()
  const profile = await mkdtemp(join(tmpdir(), "rowers-"))
  const browser = spawn(
    process.env.CHROME ?? process.env.CHROME_PATH ?? "chromium",
    ["--headless", "--no-sandbox", "--remote-debugging-pipe", `--user-data-dir=${profile}`],
    { stdio: ["ignore", "ignore", "ignore", "pipe", "pipe"], timeout: 300_000 },
  )
  const exit = once(browser, "exit")
  const call = connect(browser)
  try {
    await steps(setup => openTab(call, `http://127.0.0.1:${server.address().port}/`, setup))
  } finally {
    browser.kill()
    await exit
    await rm(profile, { recursive: true, force: true, maxRetries: 10 })
  }
}
