#!/usr/bin/env node
// A slow phone that's painting a field hears of a press well after it was made. A page test has no
// such delay, so here a press is sent late, with the time at which it began.
import assert from "node:assert/strict"
import { withGame } from "./chromium.mjs"

function middleOf(label) {
  const buttons = [...document.querySelectorAll("dialog button")]
  const box = buttons.find(it => it.textContent.includes(label)).getBoundingClientRect()
  return { x: box.x + box.width / 2, y: box.y + box.height / 2 }
}

await withGame(1280, 800, async ({ inPage, send }) => {
  async function press(spot, began) {
    for (const type of ["mousePressed", "mouseReleased"]) {
      const event = { type, ...spot, button: "left", clickCount: 1, timestamp: began / 1000 }
      await send("Input.dispatchMouseEvent", event)
    }
  }

  async function pressLate(spot, began) {
    await inPage(() => pause(1000))
    await press(spot, began)
    await inPage(() => frame())
  }

  const shown = () => inPage(() => texts("h2, .setting b"))
  const opened = await inPage(async () => {
    const opening = new Promise(resolve => {
      new MutationObserver(() => document.querySelector("dialog") && resolve(Date.now()))
        .observe(document.body, { childList: true, subtree: true })
    })

    for (const _ of [1, 2, 3]) await shove(90, 100)
    return opening
  })

  const spot = await inPage(middleOf, "Next field")
  await pressLate(spot, opened + 100)
  assert.deepEqual(await shown(), ["Home Paddock", "90° E", "100%", "Evening report"])

  const clicked = Date.now()
  await press(spot, clicked)
  await pressLate(spot, clicked + 300)
  assert.deepEqual(await shown(), ["Sidelong", "106° E", "50%"])

  await press(spot, Date.now())
  await inPage(() => frame())
  assert.deepEqual(await shown(), ["Sidelong", "123° SE", "100%"])
})
