// Serves the built site, and drives one tab of Chromium through its DevTools pipe.
import { spawn, spawnSync } from "node:child_process"
import { once } from "node:events"
import { mkdtempSync, readFileSync, rmSync } from "node:fs"
import { createServer } from "node:http"
import { tmpdir } from "node:os"
import { extname, join } from "node:path"

const contentTypes = { ".html": "text/html", ".js": "text/javascript", ".svg": "image/svg+xml" }

function serve(folder) {
  return createServer((request, response) => {
    const { pathname } = new URL(request.url, "http://127.0.0.1")
    const file = join(folder, pathname === "/" ? "index.html" : pathname)
    try {
      const body = readFileSync(file)
      response.writeHead(200, { "content-type": contentTypes[extname(file)] ?? "text/plain" })
      response.end(body)
    } catch {
      response.writeHead(404).end()
    }
  }).listen(0, "127.0.0.1")
}

function findChromium() {
  const { CHROME, CHROME_PATH } = process.env
  const names = [CHROME, CHROME_PATH, "chromium", "chromium-browser", "google-chrome"]
  const found = names.find(name => name && spawnSync(name, ["--version"]).status === 0)
  if (!found) throw new Error("Chromium isn't on PATH, or at CHROME or CHROME_PATH")
  return found
}

// Returns a function that sends one DevTools command, and gives its result.
function connect(chromium) {
  const waiting = new Map()
  let lastId = 0
  let unread = ""
  chromium.stdio[4].setEncoding("utf8").on("data", text => {
    const messages = (unread + text).split("\0")
    unread = messages.pop()
    for (const message of messages.map(JSON.parse)) waiting.get(message.id)?.(message)
  })

  return async (method, params, sessionId) => {
    const id = ++lastId
    chromium.stdio[3].write(JSON.stringify({ id, method, params, sessionId }) + "\0")
    const { error, result } = await new Promise(resolve => waiting.set(id, resolve))
    if (error) throw new Error(`${method}: ${error.message}`)
    return result
  }
}

// Chromium ends by itself when the pipe closes, so it can't outlive this process.
export async function openBrowser() {
  const server = serve(process.env.SITE)
  await once(server, "listening")
  const profile = mkdtempSync(join(tmpdir(), "coils-"))
  const flags = ["--headless", "--remote-debugging-pipe", "--window-size=1280,900"]
  flags.push("--disable-background-networking", `--user-data-dir=${profile}`)

  // Chromium has no sandbox for root. It only loads this project's page.
  if (process.getuid?.() === 0) flags.push("--no-sandbox")
  const stdio = ["ignore", "ignore", "ignore", "pipe", "pipe"]
  const chromium = spawn(findChromium(), flags, { stdio })
  const send = connect(chromium)

  return {
    // `prepare` is JavaScript that runs before the page's own.
    async openTab(prepare) {
      const { targetId } = await send("Target.createTarget", { url: "about:blank" })
      const { sessionId } = await send("Target.attachToTarget", { targetId, flatten: true })
      const tab = new Tab((method, params) => send(method, params, sessionId))
      await tab.send("Page.enable")
      await tab.send("Page.addScriptToEvaluateOnNewDocument", { source: prepare })
      await tab.send("Page.navigate", { url: `http://127.0.0.1:${server.address().port}/` })
      while (!(await tab.run(() => !!document.querySelector("main")))) await tab.settle()
      return tab
    },

    async close() {
      send("Browser.close")
      await once(chromium, "exit")
      server.close()
      rmSync(profile, { recursive: true, force: true, maxRetries: 10 })
    },
  }
}

class Tab {
  constructor(send) {
    this.send = send
  }

  // Calls the function in the page.
  async run(work, ...values) {
    const expression = `(${work})(...${JSON.stringify(values)})`
    const options = { expression, awaitPromise: true, returnByValue: true }
    const { exceptionDetails, result } = await this.send("Runtime.evaluate", options)
    if (exceptionDetails) throw new Error(exceptionDetails.exception.description)
    return result.value
  }

  // This waits on the page's own clock, so its shorter timers fire first, however busy it is.
  settle() {
    return this.run(() => new Promise(done => requestAnimationFrame(() => setTimeout(done, 150))))
  }

  resize(width, height, { mobile = false } = {}) {
    return this.send("Emulation.setDeviceMetricsOverride", { width, height, deviceScaleFactor: 1, mobile })
  }

  texts(selector) {
    return this.run(selector => [...document.querySelectorAll(selector)].map(it => it.textContent), selector)
  }

  middleOf(selector) {
    return this.run(async selector => {
      const element = document.querySelector(selector)

      // The harp's strings spread out as they appear, and would slide from under the mouse.
      const row = [...(element.closest("ol")?.children ?? [])]
      await Promise.all(row.flatMap(item => item.getAnimations()).map(animation => animation.finished))
      const box = element.getBoundingClientRect()
      return { x: box.x + box.width / 2, y: box.y + box.height / 2 }
    }, selector)
  }

  async mouse(selector, types) {
    const { x, y } = await this.middleOf(selector)
    for (const type of types) {
      const button = type === "mouseMoved" ? {} : { button: "left", clickCount: 1 }
      await this.send("Input.dispatchMouseEvent", { type, x, y, ...button })
    }

    await this.settle()
  }

  hover(selector) {
    return this.mouse(selector, ["mouseMoved"])
  }

  click(selector) {
    return this.mouse(selector, ["mouseMoved", "mousePressed", "mouseReleased"])
  }

  // The key is named as a keydown names it, such as "Enter" or "Alt".
  async press(key) {
    const code = { Enter: 13, Shift: 16, Control: 17, Alt: 18, Escape: 27, ArrowDown: 40, Meta: 91 }[key]
    const windowsVirtualKeyCode = code ?? key.toUpperCase().charCodeAt(0)
    for (const type of ["rawKeyDown", "keyUp"]) {
      await this.send("Input.dispatchKeyEvent", { type, key, windowsVirtualKeyCode })
    }

    await this.settle()
  }

  close() {
    return this.send("Page.close")
  }
}
