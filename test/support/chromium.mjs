// Drives the built site in Chromium, for what a page test can't set: the browser's font size, its
// scroll bars, forced colors, storage or a clipboard that refuses, and a drag with the right button.
import { spawn } from "node:child_process"
import { once } from "node:events"
import { mkdtemp, readFile, rm } from "node:fs/promises"
import { createServer } from "node:http"
import { tmpdir } from "node:os"
import { join } from "node:path"
import { setTimeout as sleep } from "node:timers/promises"

async function serve(site) {
  const server = createServer(async (request, response) => {
    const path = new URL(request.url, "http://site").pathname
    const body = await readFile(join(site, path === "/" ? "index.html" : path)).catch(() => null)
    const type = path.endsWith(".js") ? "text/javascript" : "text/html"
    response.writeHead(body ? 200 : 404, { "content-type": type }).end(body)
  })
  await once(server.listen(0, "127.0.0.1"), "listening")
  return server
}

// Gives a function that sends a DevTools command. Each message on the pipe ends with a NUL.
function connect(chromium) {
  const waiting = new Map()
  let lastId = 0, unread = ""
  chromium.stdio[4].setEncoding("utf8").on("data", text => {
    const messages = (unread + text).split("\0")
    unread = messages.pop()
    for (const message of messages.map(JSON.parse)) waiting.get(message.id)?.(message)
  })
  return async (method, params = {}, sessionId) => {
    const id = ++lastId
    chromium.stdio[3].write(JSON.stringify({ id, method, params, sessionId }) + "\0")
    const { result, error } = await new Promise(resolve => waiting.set(id, resolve))
    if (error) throw new Error(`${method}: ${error.message}`)
    return result
  }
}

// Runs `steps` in a fresh browser, and passes it a function that opens a tab.
export async function inBrowser(steps) {
  const server = await serve(process.env.SITE)
  const profile = await mkdtemp(join(tmpdir(), "envy-"))
  const flags = ["--headless", "--remote-debugging-pipe", `--user-data-dir=${profile}`]

  // Chromium has no sandbox for root.
  if (process.getuid() === 0) flags.push("--no-sandbox")
  const stdio = ["ignore", "ignore", "ignore", "pipe", "pipe"]
  const chromium = spawn(process.env.CHROME_PATH ?? "chromium", flags, { stdio })
  const [send, exited] = [connect(chromium), once(chromium, "exit")]
  try {
    await steps(async () => {
      const { targetId } = await send("Target.createTarget", { url: "about:blank", newWindow: true })
      const { sessionId } = await send("Target.attachToTarget", { targetId, flatten: true })
      await send("Page.enable", {}, sessionId)
      const origin = `http://127.0.0.1:${server.address().port}`
      return new Tab(origin, (method, params) => send(method, params, sessionId))
    })
  } finally {
    send("Browser.close")
    await exited
    server.close()
    await rm(profile, { recursive: true, maxRetries: 10 })
  }
}

class Tab {
  constructor(origin, send) { Object.assign(this, { origin, send }) }

  // Calls a function in the page. It can't use anything from the script but its arguments.
  async run(code, ...values) {
    const expression = `(${code})(...${JSON.stringify(values)})`
    const { result, exceptionDetails } =
      await this.send("Runtime.evaluate", { expression, awaitPromise: true, returnByValue: true })
    if (exceptionDetails) throw new Error(result.description)
    return result.value
  }

  runBeforeEachPage(code) {
    return this.send("Page.addScriptToEvaluateOnNewDocument", { source: `(${code})()` })
  }

  async until(condition, ...values) {
    for (const start = Date.now(); Date.now() - start < 30_000; await sleep(20)) {
      if (await this.run(condition, ...values)) return
    }

    const shown = await this.run(() => document.body.innerText.replace(/\s+/g, " "))
    throw new Error(`gave up waiting for ${values.join(", ") || condition}. The page shows: ${shown}`)
  }

  untilShown(selector, text = "") {
    return this.until((selector, text) =>
      [...document.querySelectorAll(selector)].some(it => it.textContent.includes(text)), selector, text)
  }

  async visit(address) {
    await this.send("Page.navigate", { url: this.origin + address })
    await this.untilShown("main")
  }

  resize(width, height) {
    return this.send("Emulation.setDeviceMetricsOverride", { width, height, deviceScaleFactor: 1, mobile: false })
  }

  texts(selector) {
    return this.run(selector =>
      [...document.querySelectorAll(selector)].map(it => it.textContent), selector)
  }

  // Presses the button or link with this label, in the dialog that's on top if there is one.
  click(label) {
    return this.until(label => {
      const within = [...document.querySelectorAll("dialog[open]")].at(-1) ?? document
      const control = [...within.querySelectorAll("a, button:enabled")]
        .find(it => (it.ariaLabel ?? it.textContent) === label)
      control?.click()
      return Boolean(control)
    }, label)
  }

  type(label, value) {
    return this.until((label, value) => {
      const field = [...document.querySelectorAll("input:enabled, textarea")]
        .find(it => it.labels[0]?.textContent.startsWith(label))
      if (field) field.value = value
      return field?.dispatchEvent(new Event("input", { bubbles: true }))
    }, label, value)
  }
}
