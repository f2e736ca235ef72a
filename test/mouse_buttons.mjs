#!/usr/bin/env node
// Checks that only the mouse's main button plays. A page test can't do this, since it has no middle
// button, and can't drag with the right one.
import assert from "node:assert/strict"
import { test } from "node:test"
import { socket, startBrowser } from "./support/page.mjs"

const openDuel = await startBrowser(120)

async function press(tab, button, from, to = from) {
  const [start, end] = [await tab.middleOf(from), await tab.middleOf(to)]
  await tab.send("Input.dispatchMouseEvent", { type: "mousePressed", ...start, button, clickCount: 1 })
  if (to !== from) await tab.send("Input.dispatchMouseEvent", { type: "mouseMoved", ...end, button })
  await tab.settle()
  assert.deepEqual(await tab.texts(".lifted"), [])
  await tab.send("Input.dispatchMouseEvent", { type: "mouseReleased", ...end, button, clickCount: 1 })
  await tab.settle()
}

test("a click with the right or the middle button plays nothing, and leaves the preview", async () => {
  const tab = await openDuel()
  await tab.hover(socket(83))
  for (const button of ["right", "middle"]) {
    await press(tab, button, socket(83))
    assert.deepEqual(await tab.texts(".turn"), [])
    assert.deepEqual(await tab.texts(".prompt"), ["Plant at 83: Blue scores 0, and Amber’s arcs are worth 8."])
  }

  await tab.close()
})

for (const button of ["right", "middle"]) {
  test(`a drag with the ${button} button lifts nothing and plays nothing`, async () => {
    const tab = await openDuel()
    await tab.hover(socket(30))
    await press(tab, button, socket(30), socket(59))
    assert.deepEqual(await tab.texts(".lifted, .turn"), [])
    await tab.close()
  })
}
