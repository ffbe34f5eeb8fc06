#!/usr/bin/env node
// When the browser's graphics process restarts, it wipes every canvas. The pictures have to return.
import assert from "node:assert/strict"
import { withGame } from "./chromium.mjs"

// A hash of each canvas's pixels. They're read from a copy, since Chromium takes a canvas that's
// read away from the graphics process.
function pictures() {
  return [...document.querySelectorAll("canvas")].map(canvas => {
    const copy = new OffscreenCanvas(canvas.width, canvas.height).getContext("2d")
    copy.drawImage(canvas, 0, 0)
    const pixels = copy.getImageData(0, 0, canvas.width, canvas.height).data
    const hash = pixels.reduce((sum, byte) => (Math.imul(sum, 31) + byte) | 0, 0)
    return `${canvas.id || canvas.parentElement.textContent}: ${hash || "blank"}`
  })
}

// Waits for two seconds, and on a busy machine for the frames that those should have had.
async function settle() {
  const seconds = pause(2000)
  for (let count = 0; count < 20; count++) await frame()
  await seconds
}

// `meanwhile` runs in the page while its canvases are lost.
async function restartGraphics({ inPage, send }, meanwhile = () => {}) {
  await inPage(() => {
    const next = name => new Promise(resolve => addEventListener(name, resolve, true))
    Object.assign(window, { lost: next("contextlost"), restored: next("contextrestored") })
  })

  await send("Browser.crashGpuProcess")
  await inPage(async () => { await lost })
  await inPage(meanwhile)
  await inPage(async () => { await restored })
  await inPage(settle)
}

await withGame(1280, 800, async game => {
  const { inPage } = game
  await inPage(() => shove(90, 100))
  await inPage(settle)
  const before = await inPage(pictures)
  assert.ok(before.every(picture => !picture.endsWith("blank")))

  await restartGraphics(game)
  assert.deepEqual(await inPage(pictures), before)
  assert.deepEqual(await inPage(() => texts(".tally dd")), ["1/3", "0", "0", "£40"])
  await inPage(() => click("Take back"))
  assert.deepEqual(await inPage(() => texts(".bale span")), ["Waiting", "Waiting", "Waiting"])
})

// The canvases are read from the page, so one that's added later is checked too.
await withGame(390, 800, async game => {
  const { inPage } = game
  await inPage(() => click("Fields"))
  await inPage(settle)
  const before = await inPage(pictures)
  assert.deepEqual(before.filter(picture => picture.endsWith("blank")), ["tracks: blank"])

  await restartGraphics(game)
  assert.deepEqual(await inPage(pictures), before)

  // It happens again, and this time the map and Fields are asked for while nothing can be drawn.
  await inPage(async () => { for (const label of ["Sidelong", "Fields"]) await click(label) })
  await inPage(settle)
  await restartGraphics(game, async () => {
    for (const label of ["Home Paddock", "Fields"]) await click(label)
  })

  assert.deepEqual(await inPage(pictures), before)
})
