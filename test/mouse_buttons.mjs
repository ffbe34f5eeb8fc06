#!/usr/bin/env node
// Only the mouse's left button aims. A page test has no middle button to try.
import assert from "node:assert/strict"
import { withGame } from "./chromium.mjs"

// The first bale is at (24, 25), in a field that's 80 meters wide.
function twelveMetersSouthOfBale() {
  const box = document.querySelector("#map").getBoundingClientRect()
  return { x: box.x + box.width * 24 / 80, y: box.y + box.width * 37 / 80 }
}

await withGame(1280, 800, async ({ inPage, send }) => {
  await inPage(() => setSliders(87, 70))
  const spot = await inPage(twelveMetersSouthOfBale)
  async function aimAfterClick(button) {
    for (const type of ["mousePressed", "mouseReleased"]) {
      await send("Input.dispatchMouseEvent", { type, ...spot, button, clickCount: 1 })
    }

    await inPage(() => frame())
    return inPage(() => texts(".setting b"))
  }

  assert.deepEqual(await aimAfterClick("right"), ["87° E", "70%"])
  assert.deepEqual(await aimAfterClick("middle"), ["87° E", "70%"])
  assert.deepEqual(await aimAfterClick("left"), ["180° S", "75%"])
})
