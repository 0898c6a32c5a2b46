#!/usr/bin/env node
// Holds keys down on the largest belts, in Chromium and in real time. A page test can't, since its
// browser draws a frame after every key, and its clock stands still while the page works.
//
// The page may do no more work than it can draw, which holds on a machine of any speed. With
// --timed, the holds are longer, and the page has to keep up with the clock too.
import { spawn } from "node:child_process"
import { mkdtempSync, readFileSync, rmSync } from "node:fs"
import { createServer } from "node:http"
import { tmpdir } from "node:os"
import { setTimeout as sleep } from "node:timers/promises"

const site = process.env.SITE
const isTimed = process.argv.includes("--timed")
const [repeats, repeatsPerSecond, longestWait] = [isTimed ? 200 : 10, 30, 2000]
const keyCodes = { ArrowLeft: 37, ArrowUp: 38, ArrowRight: 39, ArrowDown: 40, s: 83 }
const backgroundSlider = '[aria-label="Slide the background"]'
const heaviest = "background=20&confidence=cl99&top=50"

// Each is an experiment in steps of 0.01, what has the focus, the key, and any result that a
// long hold ends on.
const holds = [
  ["background=0&top=50", backgroundSlider, "ArrowRight", "20: 0.00 ≤ μ ≤ 0.98"],
  [heaviest, backgroundSlider, "ArrowLeft"],
  ["background=0&top=1&confidence=cl99&observed=30", backgroundSlider, "ArrowRight"],
  [`${heaviest}&observed=0`, '[aria-label="Slide the observation"]', "ArrowRight", "20: 0.00 ≤ μ ≤ 26.83"],
  [heaviest, "#belt", "ArrowUp"],
  [heaviest, "#belt", "ArrowDown"],
  [heaviest, "#result", "ArrowRight"],
]

const server = createServer((request, response) => {
  const path = new URL(request.url, "http://localhost").pathname
  const isScript = path.endsWith(".js")
  response.setHeader("content-type", isScript ? "text/javascript" : "text/html")
  response.end(readFileSync(site + (isScript ? path : "/index.html")))
}).listen(0, "127.0.0.1")

const profile = mkdtempSync(`${tmpdir()}/held-keys-`)
const flags = ["--headless", "--remote-debugging-pipe", "--window-size=1366,900"]

// Root can't have Chromium's sandbox.
if (process.getuid() == 0) flags.push("--no-sandbox")
const chromium = spawn(process.env.CHROME_PATH ?? "chromium", [...flags, `--user-data-dir=${profile}`], {
  stdio: ["ignore", "ignore", "ignore", "pipe", "pipe"],
  timeout: 480_000,
})

// It stays 1 unless every hold is tried, and passes.
process.exitCode = 1
chromium.on("close", () => {
  server.close()
  rmSync(profile, { recursive: true, force: true, maxRetries: 5 })
})

const awaitingReply = []
let unread = "", sessionId
chromium.stdio[4].setEncoding("utf8").on("data", text => {
  const messages = (unread + text).split("\0")
  unread = messages.pop()
  for (const { id, result } of messages.map(message => JSON.parse(message))) awaitingReply[id]?.(result)
})

function send(method, params = {}) {
  return new Promise(resolve => {
    const id = awaitingReply.push(resolve) - 1
    chromium.stdio[3].write(JSON.stringify({ id, method, params, sessionId }) + "\0")
  })
}

async function inPage(work, ...given) {
  const expression = `(${work})(...${JSON.stringify(given)})`
  const reply = await send("Runtime.evaluate", { expression, awaitPromise: true, returnByValue: true })
  if (reply.exceptionDetails) throw new Error(reply.exceptionDetails.exception.description)
  return reply.result.value
}

function sendKey(type, key, autoRepeat = false) {
  return send("Input.dispatchKeyEvent", { type, key, autoRepeat, windowsVirtualKeyCode: keyCodes[key] })
}

// Notes what each frame shows, and how many rankings were worked out for it.
function watchFrames(focused) {
  const find = selector => document.querySelector(selector)
  let ranking = find("tbody").textContent, rankings = 0
  new MutationObserver(() => {
    if (find("tbody").textContent != ranking) rankings += 1
    ranking = find("tbody").textContent
  }).observe(find("#ranking"), { subtree: true, childList: true, characterData: true })

  window.drawn = []
  const note = () => {
    const background = find("#background").value
    drawn.push({
      at: Date.now(),
      rankings,
      isInStep: Number(background) == Number(find("#background + input").value),
      result: `${background}: ${find("#limits").textContent}`,
      shows: `${background} ${find("#observed").value} ${ranking}`,
    })
    rankings = 0
  }

  // A new observer is called just before the frame is painted.
  const watch = () => {
    const observer = new ResizeObserver(() => {
      observer.disconnect()
      note()
    })
    observer.observe(document.body)
    requestAnimationFrame(watch)
  }

  find(focused).focus()
  note()
  watch()
}

async function hold([query, focused, key, expected]) {
  await send("Page.navigate", { url: `http://127.0.0.1:${server.address().port}/?step=hundredth&${query}` })
  do await sleep(200)
  while (!(await inPage(() => document.querySelector("#belt") != null)))
  await sendKey("keyDown", "s")
  await sendKey("keyUp", "s")
  await inPage(watchFrames, focused)

  // A keyboard doesn't wait for the page.
  const pressed = Date.now()
  for (let sent = 0; sent <= repeats; sent++) {
    sendKey("keyDown", key, sent > 0)
    await sleep(Math.max(pressed + ((sent + 1) * 1000) / repeatsPerSecond - Date.now(), 0))
  }

  const released = Date.now()
  await sendKey("keyUp", key)
  if (isTimed) await sleep(longestWait)
  const frames = await inPage(async () => {
    for (let waited = 0; waited < 3; waited++) await new Promise(requestAnimationFrame)
    return drawn
  })

  const changes = frames.filter((frame, at) => at > 0 && frame.shows != frames[at - 1].shows)
  const mostRankings = Math.max(...frames.map(frame => frame.rankings))
  const longestGap = Math.max(...frames.slice(1).map((frame, at) => frame.at - frames[at].at))
  const settled = Math.max((changes.at(-1)?.at ?? released) - released, 0)
  const { result } = frames.at(-1)
  const isInStep = changes.length > 0 && mostRankings <= 1 && frames.every(frame => frame.isInStep)
  const isInTime = Math.max(longestGap, settled) <= longestWait && result == (expected ?? result)
  const passed = isInStep && (isInTime || !isTimed)
  console.log(
    `${passed ? "ok" : "FAILED"}: ${key} in ${focused} with ${query}\n` +
      `  ${changes.length} changes were drawn, with up to ${mostRankings} rankings for one frame ` +
      `and ${longestGap} ms between two.\n  It settled in ${settled} ms, on "${result}".`,
  )
  return passed
}

try {
  const { targetId } = await send("Target.createTarget", { url: "about:blank" })
  sessionId = (await send("Target.attachToTarget", { targetId, flatten: true })).sessionId
  await send("Emulation.setFocusEmulationEnabled", { enabled: true })
  const outcomes = []
  for (const each of holds) outcomes.push(await hold(each))
  if (outcomes.every(passed => passed)) process.exitCode = 0
} finally {
  chromium.kill()
}
