// Serves the built site and drives Chromium, for the scripts in test/.
import { spawn } from "node:child_process"
import { mkdtempSync, readFileSync, rmSync } from "node:fs"
import { createServer } from "node:http"
import { tmpdir } from "node:os"
import { setTimeout as sleep } from "node:timers/promises"

const site = process.env.SITE
const keyCodes = { ArrowLeft: 37, ArrowUp: 38, ArrowRight: 39, ArrowDown: 40, s: 83 }

const server = createServer((request, response) => {
  const path = new URL(request.url, "http://localhost").pathname
  const isScript = path.endsWith(".js")
  response.setHeader("content-type", isScript ? "text/javascript" : "text/html")
  response.end(readFileSync(site + (isScript ? path : "/index.html")))
}).listen(0, "127.0.0.1")

const profile = mkdtempSync(`${tmpdir()}/belt-test-`)
const flags = ["--headless", "--remote-debugging-pipe", "--window-size=1366,900"]

// Root can't have Chromium's sandbox.
if (process.getuid() == 0) flags.push("--no-sandbox")
const chromium = spawn(process.env.CHROME_PATH ?? "chromium", [...flags, `--user-data-dir=${profile}`], {
  stdio: ["ignore", "ignore", "ignore", "pipe", "pipe"],
  timeout: 480_000,
})

// It stays 1 unless every case is tried, and passes.
process.exitCode = 1
chromium.on("close", () => {
  server.close()
  rmSync(profile, { recursive: true, force: true, maxRetries: 5 })
})

const awaitingReply = []
let unread = "", sessionId
chromium.stdio[4].setEncoding("utf8").on("data", text => {
  const messages = (unread + text).split("\0")
  unread = messages.pop()
  for (const { id, result } of messages.map(message => JSON.parse(message))) awaitingReply[id]?.(result)
})

function send(method, params = {}) {
  return new Promise(resolve => {
    const id = awaitingReply.push(resolve) - 1
    chromium.stdio[3].write(JSON.stringify({ id, method, params, sessionId }) + "\0")
  })
}

export async function inPage(work, ...given) {
  const expression = `(${work})(...${JSON.stringify(given)})`
  const reply = await send("Runtime.evaluate", { expression, awaitPromise: true, returnByValue: true })
  if (reply.exceptionDetails) throw new Error(reply.exceptionDetails.exception.description)
  return reply.result.value
}

export function sendKey(type, key, autoRepeat = false) {
  return send("Input.dispatchKeyEvent", { type, key, autoRepeat, windowsVirtualKeyCode: keyCodes[key] })
}

export async function openSliced(query) {
  await send("Page.navigate", { url: `http://127.0.0.1:${server.address().port}/?${query}` })
  do await sleep(200)
  while (!(await inPage(() => document.querySelector("#belt") != null)))
  await sendKey("keyDown", "s")
  await sendKey("keyUp", "s")
}

// Tries the cases in turn in one tab, and then closes Chromium. `attempt` says whether one passed.
export async function tryEach(cases, attempt) {
  try {
    const { targetId } = await send("Target.createTarget", { url: "about:blank" })
    sessionId = (await send("Target.attachToTarget", { targetId, flatten: true })).sessionId
    await send("Emulation.setFocusEmulationEnabled", { enabled: true })
    const outcomes = []
    for (const each of cases) outcomes.push(await attempt(each))
    if (outcomes.every(passed => passed)) process.exitCode = 0
  } finally {
    chromium.kill()
  }
}
