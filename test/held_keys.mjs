#!/usr/bin/env node
// Holds keys down on the largest belts, in Chromium and in real time. A page test can't, since its
// browser draws a frame after every key, and its clock stands still while the page works.
//
// The page may do no more work than it can draw, which holds on a machine of any speed. With
// --timed, the holds are longer, and the page has to keep up with the clock too.
import { setTimeout as sleep } from "node:timers/promises"
import { inPage, openSliced, sendKey, tryEach } from "./support/chromium.mjs"

const isTimed = process.argv.includes("--timed")
const [repeats, repeatsPerSecond, longestWait] = [isTimed ? 200 : 10, 30, 2000]
const backgroundSlider = '[aria-label="Slide the background"]'
const heaviest = "background=20&confidence=cl99&top=50"

// Each is an experiment in steps of 0.01, what has the focus, the key, and any result that a
// long hold ends on.
const holds = [
  ["background=0&top=50", backgroundSlider, "ArrowRight", "20: 0.00 ≤ μ ≤ 0.98"],
  [heaviest, backgroundSlider, "ArrowLeft"],
  ["background=0&top=1&confidence=cl99&observed=30", backgroundSlider, "ArrowRight"],
  [`${heaviest}&observed=0`, '[aria-label="Slide the observation"]', "ArrowRight", "20: 0.00 ≤ μ ≤ 26.83"],
  [heaviest, "#belt", "ArrowUp"],
  [heaviest, "#belt", "ArrowDown"],
  [heaviest, "#result", "ArrowRight"],
]

// Notes what each frame shows, and how many rankings were worked out for it.
function watchFrames(focused) {
  const find = selector => document.querySelector(selector)
  let ranking = find("tbody").textContent, rankings = 0
  new MutationObserver(() => {
    if (find("tbody").textContent != ranking) rankings += 1
    ranking = find("tbody").textContent
  }).observe(find("#ranking"), { subtree: true, childList: true, characterData: true })

  window.drawn = []
  const note = () => {
    const background = find("#background").value
    drawn.push({
      at: Date.now(),
      rankings,
      isInStep: Number(background) == Number(find("#background + input").value),
      result: `${background}: ${find("#limits").textContent}`,
      shows: `${background} ${find("#observed").value} ${ranking}`,
    })
    rankings = 0
  }

  // A new observer is called just before the frame is painted.
  const watch = () => {
    const observer = new ResizeObserver(() => {
      observer.disconnect()
      note()
    })
    observer.observe(document.body)
    requestAnimationFrame(watch)
  }

  find(focused).focus()
  note()
  watch()
}

async function hold([query, focused, key, expected]) {
  await openSliced(`step=hundredth&${query}`)
  await inPage(watchFrames, focused)

  // A keyboard doesn't wait for the page.
  const pressed = Date.now()
  for (let sent = 0; sent <= repeats; sent++) {
    sendKey("keyDown", key, sent > 0)
    await sleep(Math.max(pressed + ((sent + 1) * 1000) / repeatsPerSecond - Date.now(), 0))
  }

  const released = Date.now()
  await sendKey("keyUp", key)
  if (isTimed) await sleep(longestWait)
  const frames = await inPage(async () => {
    for (let waited = 0; waited < 3; waited++) await new Promise(requestAnimationFrame)
    return drawn
  })

  const changes = frames.filter((frame, at) => at > 0 && frame.shows != frames[at - 1].shows)
  const mostRankings = Math.max(...frames.map(frame => frame.rankings))
  const longestGap = Math.max(...frames.slice(1).map((frame, at) => frame.at - frames[at].at))
  const settled = Math.max((changes.at(-1)?.at ?? released) - released, 0)
  const { result } = frames.at(-1)
  const isInStep = changes.length > 0 && mostRankings <= 1 && frames.every(frame => frame.isInStep)
  const isInTime = Math.max(longestGap, settled) <= longestWait && result == (expected ?? result)
  const passed = isInStep && (isInTime || !isTimed)
  console.log(
    `${passed ? "ok" : "FAILED"}: ${key} in ${focused} with ${query}\n` +
      `  ${changes.length} changes were drawn, with up to ${mostRankings} rankings for one frame ` +
      `and ${longestGap} ms between two.\n  It settled in ${settled} ms, on "${result}".`,
  )
  return passed
}

await tryEach(holds, hold)
