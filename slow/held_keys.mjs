#!/usr/bin/env node
// Holds keys down on the largest belts, in Chromium and in real time. A page test can't, since its
// clock stands still while the page works. Run `stet build` first, from the project's top.
import { spawn } from "node:child_process"
import { mkdtempSync, readFileSync, rmSync } from "node:fs"
import { createServer } from "node:http"
import { tmpdir } from "node:os"
import { setTimeout as sleep } from "node:timers/promises"

const site = process.env.SITE ?? "site/tmp/site"
const [repeats, repeatsPerSecond, longestWait] = [200, 30, 2000]
const keyCodes = { ArrowLeft: 37, ArrowUp: 38, ArrowRight: 39, ArrowDown: 40, s: 83 }
const backgroundSlider = '[aria-label="Slide the background"]'

// Each is an experiment in steps of 0.01, what has the focus, the key, and any result to expect.
const holds = [
  ["background=0&top=50", backgroundSlider, "ArrowRight", "20: 0.00 ≤ μ ≤ 0.98"],
]

const server = createServer((request, response) => {
  const path = new URL(request.url, "http://localhost").pathname
  const isScript = path.endsWith(".js")
  response.setHeader("content-type", isScript ? "text/javascript" : "text/html")
  response.end(readFileSync(site + (isScript ? path : "/index.html")))
}).listen(0, "127.0.0.1")

const profile = mkdtempSync(`${tmpdir()}/held-keys-`)
const flags = ["--headless", "--remote-debugging-pipe", "--window-size=1366,900"]
if (process.env.STET_NO_BROWSER_SANDBOX) flags.push("--no-sandbox")
const chromium = spawn(process.env.CHROME_PATH ?? "chromium", [...flags, `--user-data-dir=${profile}`], {
  stdio: ["ignore", "ignore", "ignore", "pipe", "pipe"],
  timeout: 480_000,
})

// It stays 1 unless every hold is tried, and passes.
process.exitCode = 1
chromium.on("close", () => {
  server.close()
  rmSync(profile, { recursive: true, force: true, maxRetries: 5 })
})

const awaitingReply = []
let unread = "", sessionId
chromium.stdio[4].setEncoding("utf8").on("data", text => {
  const messages = (unread + text).split("\0")
  unread = messages.pop()
  for (const { id, result } of messages.map(message => JSON.parse(message))) awaitingReply[id]?.(result)
})

function send(method, params = {}) {
  return new Promise(resolve => {
    const id = awaitingReply.push(resolve) - 1
    chromium.stdio[3].write(JSON.stringify({ id, method, params, sessionId }) + "\0")
  })
}

async function inPage(work, ...given) {
  const expression = `(${work})(...${JSON.stringify(given)})`
  const reply = await send("Runtime.evaluate", { expression, awaitPromise: true, returnByValue: true })
  if (reply.exceptionDetails) throw new Error(reply.exceptionDetails.exception.description)
  return reply.result.value
}

function sendKey(type, key, autoRepeat = false) {
  return send("Input.dispatchKeyEvent", { type, key, autoRepeat, windowsVirtualKeyCode: keyCodes[key] })
}

// Notes what the page shows just after each frame is drawn.
function watchFrames(focused) {
  document.querySelector(focused).focus()
  window.drawn = []
  const note = () => {
    const [field, slider] = document.querySelectorAll("#background, #background + input")
    const [limits, row] = ["#limits", "#row-title"].map(id => document.querySelector(id).textContent)
    const count = document.querySelector("#observed").value
    drawn.push({ at: Date.now(), result: `${field.value}: ${limits}`, slider: slider.value, row, count })
  }
  const watch = () => {
    setTimeout(note)
    requestAnimationFrame(watch)
  }
  watch()
}

async function hold([query, focused, key, expected]) {
  await send("Page.navigate", { url: `http://127.0.0.1:${server.address().port}/?step=hundredth&${query}` })
  do await sleep(200)
  while (!(await inPage(() => document.querySelector("#belt") != null)))
  await sendKey("keyDown", "s")
  await sendKey("keyUp", "s")
  await inPage(watchFrames, focused)

  // A keyboard doesn't wait for the page.
  const pressed = Date.now()
  for (let sent = 0; sent <= repeats; sent++) {
    sendKey("keyDown", key, sent > 0)
    await sleep(Math.max(pressed + ((sent + 1) * 1000) / repeatsPerSecond - Date.now(), 0))
  }

  const released = Date.now()
  await sendKey("keyUp", key)
  await sleep(longestWait)
  const frames = await inPage(() => new Promise(done => setTimeout(() => done(drawn), 200)))
  const shows = ({ at, ...shown }) => JSON.stringify(shown)
  const changes = frames.filter((frame, at) => at > 0 && shows(frame) != shows(frames[at - 1]))
  const moves = changes.filter(frame => frame.at < released).length
  const longestGap = Math.max(...frames.slice(1).map((frame, at) => frame.at - frames[at].at))
  const settled = Math.max((changes.at(-1)?.at ?? released) - released, 0)
  const { result } = frames.at(-1)
  const passed =
    moves >= 2 && Math.max(longestGap, settled) <= longestWait && result == (expected ?? result)
  console.log(
    `${passed ? "ok" : "FAILED"}: ${key} in ${focused} with ${query} moved ${moves} times, drew ` +
      `nothing for ${longestGap} ms, and settled ${settled} ms after its release on "${result}"`,
  )
  return passed
}

try {
  const { targetId } = await send("Target.createTarget", { url: "about:blank" })
  sessionId = (await send("Target.attachToTarget", { targetId, flatten: true })).sessionId
  await send("Emulation.setFocusEmulationEnabled", { enabled: true })
  const outcomes = []
  for (const each of holds) outcomes.push(await hold(each))
  if (outcomes.every(passed => passed)) process.exitCode = 0
} finally {
  chromium.kill()
}
