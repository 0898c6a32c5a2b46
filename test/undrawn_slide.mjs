#!/usr/bin/env node
// Slides the background to 10, and makes another change before a frame is drawn. A page test can't,
// since its browser draws a frame after every step.
import { inPage, openSliced, tryEach } from "./support/chromium.mjs"

// Each is the other change, and the background and the result that the page ends on.
const changes = [
  [{ entry: "7" }, "7", "0.00 to 2.50 on this grid"],
  [{ button: "An empty detector" }, "0", "0.00 ≤ μ ≤ 2.43"],
  [{ button: "95%" }, "10", "0.00 to 2.25 on this grid"],

  // These two ask for the background that the slide began from.
  [{ entry: "3.0" }, "3", "0.00 to 5.50 on this grid"],
  [{ button: "Fewer than expected" }, "3", "0.00 to 0.95 on this grid"],
]

// Returns what the field, the slider and the result show after the slide, and then in the end.
async function slideAndChange({ entry, button }) {
  const [field, slider] = document.querySelectorAll("#background, #background + input")
  const shown = () => [field.value, slider.value, document.querySelector("#limits").textContent]
  const set = (input, value, ...events) => {
    input.value = value
    for (const event of events) input.dispatchEvent(new Event(event, { bubbles: true }))
  }

  // The page gets time to hear each event, but no frame until both are over.
  const requestFrame = requestAnimationFrame, heldBack = []
  window.requestAnimationFrame = callback => heldBack.push(callback)
  set(slider, "10", "input", "change")
  await new Promise(resolve => setTimeout(resolve))
  const slid = shown()
  if (entry) set(field, entry, "input", "change")
  else [...document.querySelectorAll("button")].find(each => each.textContent.startsWith(button)).click()
  await new Promise(resolve => setTimeout(resolve))

  window.requestAnimationFrame = requestFrame
  for (const callback of heldBack) requestAnimationFrame(callback)
  for (let waited = 0; waited < 3; waited++) await new Promise(requestAnimationFrame)
  return [slid, shown()]
}

await tryEach(changes, async ([change, background, limits]) => {
  await openSliced("")
  const seen = JSON.stringify(await inPage(slideAndChange, change))
  const expected = JSON.stringify([["3", "10", "0.00 to 5.50 on this grid"], [background, background, limits]])
  console.log(`${seen == expected ? "ok" : "FAILED"}: a slide and then ${JSON.stringify(change)} showed ${seen}`)
  return seen == expected
})
