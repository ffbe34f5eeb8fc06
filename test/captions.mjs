#!/usr/bin/env node
// Watches where the captions' letters really land, in every frame of a roll.
import assert from "node:assert/strict"
import { withGame } from "./chromium.mjs"

// Keeps a list for each frame, of each caption's words and the pixels that they and their halo span.
function watchCaptions() {
  const pen = document.querySelector("#action").getContext("2d")
  const { clearRect, fillText } = pen
  window.drawn = [[]]
  pen.clearRect = (...area) => {
    drawn.push([])
    clearRect.apply(pen, area)
  }

  pen.fillText = (text, x, y) => {
    fillText.call(pen, text, x, y)

    // Bales' numbers and tries' letters are written on this canvas too.
    if (text.length < 2) return
    const [ink, halo, scale] = [pen.measureText(text), pen.lineWidth / 2, pen.getTransform()]
    const { x: left, y: top } = scale.transformPoint({
      x: x - ink.actualBoundingBoxLeft - halo,
      y: y - ink.actualBoundingBoxAscent - halo,
    })

    const { x: right, y: bottom } = scale.transformPoint({
      x: x + ink.actualBoundingBoxRight + halo,
      y: y + ink.actualBoundingBoxDescent + halo,
    })

    drawn.at(-1).push({ text, left, top, right, bottom })
  }
}

// Returns the frames from a push until its captions have gone.
async function framesOfPush(bearing, strength) {
  window.drawn = [[]]
  await shove(bearing, strength)
  await frame()
  await until(() => drawn.at(-1).length === 0)
  return drawn
}

function overlap(a, b) {
  return a.left < b.right && b.left < a.right && a.top < b.bottom && b.top < a.bottom
}

function expectTwoApart(frames, text) {
  assert.equal(Math.max(...frames.map(frame => frame.filter(it => it.text === text).length)), 2)
  for (const frame of frames) {
    assert.deepEqual(frame.filter(a => frame.some(b => a !== b && overlap(a, b))), [])
  }
}

for (const width of [1280, 390]) {
  await withGame(width, 800, async ({ inPage }) => {
    await inPage(async () => { for (const label of ["Fields", "Skittle Alley"]) await click(label) })
    await inPage(watchCaptions)
    expectTwoApart(await inPage(framesOfPush, 45, 70), "−£15")
    await inPage(() => click("Mend fences"))
    expectTwoApart(await inPage(framesOfPush, 43, 80), "No charge")
    const [, fences, , takings] = await inPage(() => texts(".tally dd"))
    assert.deepEqual([fences, takings], ["2", "£50"])
  })
}

// A soggy delivery has two captions, and each floats up from where it happened.
await withGame(1280, 800, async ({ inPage }) => {
  await inPage(async () => {
    for (const label of ["Fields", "Duck Bottom", "Bale 4"]) await click(label)
  })

  await inPage(watchCaptions)
  const captions = (await inPage(framesOfPush, 59, 100)).flat()
  assert.deepEqual([...new Set(captions.map(it => it.text))], ["Quack!", "+£20"])

  // The field is 80 meters wide. Duck Pond is 14 by 10, and the barn's door is 10 across.
  const meter = await inPage(() => document.querySelector("#action").width / 80)
  for (const [text, x, y, reach] of [["Quack!", 42, 25, 10], ["+£20", 70, 25, 8]]) {
    const path = captions.filter(it => it.text === text)
    const { left, top, right, bottom } = path[0]
    assert.ok(Math.hypot((left + right) / 2 / meter - x, (top + bottom) / 2 / meter - y) < reach)
    assert.ok(path.at(-1).top < top - meter)
  }
})
