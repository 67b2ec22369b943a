// Serves the built site on the loopback address, and drives a headless Chromium through its pipe.
import { spawn } from "node:child_process"
import { EventEmitter, once } from "node:events"
import { existsSync, mkdtempSync, readFileSync, rmSync } from "node:fs"
import { createServer } from "node:http"
import { tmpdir } from "node:os"
import { delimiter, extname, join } from "node:path"

const timeLimitMs = 120_000
const types = { ".html": "text/html", ".js": "text/javascript", ".css": "text/css" }

async function serve(folder) {
  const server = createServer((request, response) => {
    const path = new URL(request.url, "http://127.0.0.1").pathname
    const file = join(folder, path === "/" ? "index.html" : path)
    if (!existsSync(file)) return response.writeHead(404).end()
    response.writeHead(200, { "content-type": types[extname(file)] ?? "application/octet-stream" })
    response.end(readFileSync(file))
  })

  await once(server.listen(0, "127.0.0.1"), "listening")
  return server
}

function findChromium() {
  const names = ["chrome-headless-shell", "chromium", "chromium-browser", "google-chrome"]
  const folders = process.env.PATH.split(delimiter)
  const onPath = names.flatMap(name => folders.map(folder => join(folder, name)))
  const found = process.env.CHROME_PATH ?? process.env.CHROME ?? onPath.find(existsSync)
  if (!found) throw new Error("Chromium isn't on PATH, and CHROME_PATH isn't set.")
  return found
}

function launch(profile) {
  const flags = [
    "--headless",
    "--remote-debugging-pipe",
    "--disable-background-networking",
    "--window-size=1280,900",
    `--user-data-dir=${profile}`,
  ]

  // This is the setting that Stet's own page tests go by.
  if (process.env.STET_NO_BROWSER_SANDBOX) flags.push("--no-sandbox")

  // Its helpers go on writing to the profile after it exits. They share its standard error, so with
  // a pipe for that, "close" comes only when the last of them has gone.
  const stdio = ["ignore", "ignore", "pipe", "pipe", "pipe"]
  const chromium = spawn(findChromium(), flags, { stdio })
  chromium.stderr.resume()
  return chromium
}

// Gives a function that sends one DevTools command, and waits for its result.
function connect(chromium) {
  const replies = new EventEmitter()
  let unread = "", lastId = 0
  chromium.on("exit", () => {
    if (replies.listenerCount("error") > 0) replies.emit("error", new Error("Chromium stopped."))
  })

  chromium.stdio[4].setEncoding("utf8").on("data", text => {
    const messages = (unread + text).split("\0")
    unread = messages.pop()
    for (const reply of messages.map(json => JSON.parse(json))) replies.emit(`${reply.id}`, reply)
  })

  return async (method, params = {}, sessionId) => {
    const id = ++lastId
    chromium.stdio[3].write(JSON.stringify({ id, method, params, sessionId }) + "\0")
    const [reply] = await once(replies, `${id}`)
    if (reply.error) throw new Error(`${method}: ${reply.error.message}`)
    return reply.result
  }
}

export async function until(what, condition) {
  const deadline = Date.now() + 30_000
  while (!(await condition())) {
    if (Date.now() > deadline) throw new Error(`Gave up waiting for ${what}.`)
    await new Promise(resolve => setTimeout(resolve, 50))
  }
}

// Opens the site in a tab, runs `steps` with it, and then stops everything that it started. Given
// `afterCrash` too, it kills the browser, opens the site again at `fragment` and runs those.
export async function withPage(site, steps, afterCrash, fragment = "") {
  const server = await serve(site)
  const profile = mkdtempSync(join(tmpdir(), "card-"))
  const url = `http://127.0.0.1:${server.address().port}/`
  try {
    await visit(url, profile, steps, afterCrash ? "SIGKILL" : "SIGTERM")
    if (afterCrash) await visit(url + fragment, profile, afterCrash, "SIGTERM")
  } finally {
    server.close()
    rmSync(profile, { recursive: true, force: true })
  }
}

async function visit(url, profile, steps, endingSignal) {
  const chromium = launch(profile)
  const stopped = once(chromium, "close")
  const watchdog = setTimeout(() => chromium.kill("SIGKILL"), timeLimitMs)
  try {
    const command = connect(chromium)
    const { targetId } = await command("Target.createTarget", { url: "about:blank" })
    const { sessionId } = await command("Target.attachToTarget", { targetId, flatten: true })
    const send = (method, params) => command(method, params, sessionId)

    // Calls a function in the page.
    const run = async (action, ...args) => {
      const expression = `(${action})(...${JSON.stringify(args)})`
      const options = { expression, returnByValue: true, awaitPromise: true }
      const reply = await send("Runtime.evaluate", options)
      if (reply.exceptionDetails) throw new Error(reply.result.description)
      return reply.result.value
    }

    const waitFor = (what, condition) => until(what, () => run(condition))
    const downloads = join(profile, "downloads")
    await command("Browser.setDownloadBehavior", { behavior: "allow", downloadPath: downloads })
    await send("Page.navigate", { url })
    await steps({ send, run, waitFor, downloads })
  } finally {
    chromium.kill(endingSignal)
    await stopped
    clearTimeout(watchdog)
  }
}
