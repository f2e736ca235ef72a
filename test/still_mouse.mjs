#!/usr/bin/env node
// Checks the preview and the click of a mouse that stays still while the page or the aim moves. A
// page test can't do this, since it moves the mouse to wherever it turns the wheel.
import assert from "node:assert/strict"
import { test } from "node:test"
import { dice } from "./support/dice.mjs"
import { socket, startBrowser } from "./support/page.mjs"

const openDuel = await startBrowser(300)

// Friends have a person to move at every turn.
async function openShortWindow() {
  const tab = await openDuel({}, { isMuted: true })
  await tab.resize(1366, 500)
  await tab.settle()
  return tab
}

async function sendMouse(tab, point, type, details = { button: "left", clickCount: 1 }) {
  await tab.send("Input.dispatchMouseEvent", { type, ...point, ...details })
  await tab.settle()
}

const turnWheel = (tab, point, deltaY) => sendMouse(tab, point, "mouseWheel", { deltaX: 0, deltaY })

// Moves are written as the page saves them, such as {"shift":[55,33]}.
function moveOf(lifted, target) {
  return JSON.stringify(lifted ? { shift: [Number(lifted), Number(target)] } : { plant: Number(target) })
}

async function previewed(tab) {
  const [[lifted], [ghost]] = [await tab.texts(".lifted"), await tab.texts(".ghost.coil")]
  return ghost ? moveOf(lifted, ghost) : null
}

// The move that could be made at this point, or null if there's none.
async function moveAt(tab, point) {
  const label = await tab.run(({ x, y }) => document.elementFromPoint(x, y)?.ariaLabel, point)
  const target = label?.match(/^Socket (\d+)$/)?.[1]
  const [[lifted], [spare]] = [await tab.texts(".lifted"), await tab.texts(".to-move .spare")]
  return target && (lifted || !spare.startsWith("0")) ? moveOf(lifted, target) : null
}

const played = tab => tab.run(() => JSON.parse(sessionStorage.duel).moves.map(move => JSON.stringify(move)))

// A click plays its own move, unless another is previewed as it begins or ends. Then it previews.
async function checkClick(tab, point, meanwhile) {
  const [before, atStart] = [await played(tab), await previewed(tab)]
  await sendMouse(tab, point, "mousePressed")
  await meanwhile?.()
  const [atEnd, own] = [await previewed(tab), await moveAt(tab, point)]
  await sendMouse(tab, point, "mouseReleased")
  if (own && [atStart, atEnd].every(move => move === null || move === own)) {
    assert.deepEqual(await played(tab), [...before, own])
  } else {
    assert.deepEqual(await played(tab), before, `${atStart} and then ${atEnd} were previewed`)
    if (own) assert.equal(await previewed(tab), own)
  }
}

for (let seed = 1; seed <= 4; seed++) {
  test(`the preview follows the mouse only while it aims, and a click keeps to it (${seed})`, async () => {
    const below = dice(seed)
    const tab = await openShortWindow()
    let point = await tab.middleOf(socket(33))
    let isMouseAiming = true
    await sendMouse(tab, point, "mouseMoved", {})
    for (let step = 0; step < 24; step++) {
      const kind = below(8)
      if (kind === 0) {
        point = await tab.middleOf(socket([15, 24, 35, 46, 57, 68][below(6)]))
        point = { x: point.x + below(9) - 4, y: Math.max(point.y, 5) }
        await sendMouse(tab, point, "mouseMoved", {})
        isMouseAiming ||= await tab.run(({ x, y }) => !!document.elementFromPoint(x, y).closest(".arena button"), point)
      } else if (kind <= 3) {
        const [before, top] = [await previewed(tab), await tab.run(() => scrollY)]
        await turnWheel(tab, point, (top > 0 && below(2) ? -1 : 1) * (40 + below(120)))
        const hasScrolled = (await tab.run(() => scrollY)) !== top
        assert.equal(await previewed(tab), isMouseAiming && hasScrolled ? await moveAt(tab, point) : before)
      } else if (kind === 4) {
        await tab.press("h")
        if (below(2)) await tab.press("ArrowDown")
        isMouseAiming = false
      } else if (await moveAt(tab, point)) {
        await checkClick(tab, point, kind === 5 ? () => tab.press("Escape") : null)
        isMouseAiming = true
      }
    }

    await tab.close()
  })
}

test("a scroll takes the stage from under the mouse, and brings it back", async () => {
  const tab = await openShortWindow()
  const point = await tab.middleOf(socket(88))
  await sendMouse(tab, point, "mouseMoved", {})
  await turnWheel(tab, point, 100)
  assert.equal(await previewed(tab), null)
  await turnWheel(tab, point, -100)
  assert.equal(await previewed(tab), moveOf(null, 88))
  await tab.close()
})

test("the preview follows a dragged coil through a scroll, and a still mouse through a resize", async () => {
  const tab = await openShortWindow()
  const point = await tab.middleOf(socket(14))
  await sendMouse(tab, point, "mouseMoved", {})
  await sendMouse(tab, point, "mousePressed")
  await sendMouse(tab, { x: point.x + 2, y: point.y }, "mouseMoved", { button: "left", buttons: 1 })
  await turnWheel(tab, point, 70)
  assert.equal(await previewed(tab), moveOf(14, 32))
  await tab.press("Escape")
  await sendMouse(tab, point, "mouseReleased")

  await sendMouse(tab, { x: point.x + 1, y: point.y }, "mouseMoved", {})
  assert.equal(await previewed(tab), moveOf(null, 32))
  await tab.resize(1200, 500)
  await tab.settle()
  assert.equal(await previewed(tab), moveOf(null, 34))
  await tab.close()
})

test("a hint that comes during a click isn't played, and nor is the click's move", async () => {
  const tab = await openShortWindow()
  const point = await tab.middleOf(socket(33))
  await sendMouse(tab, point, "mouseMoved", {})
  await checkClick(tab, point, () => tab.press("h"))
  assert.deepEqual(await played(tab), [])
  await tab.close()
})

test("a click that the page is scrolled under plays nothing", async () => {
  const tab = await openShortWindow()
  const point = await tab.middleOf(socket(33))
  await sendMouse(tab, point, "mouseMoved", {})
  await checkClick(tab, point, () => turnWheel(tab, point, 70))
  assert.deepEqual(await played(tab), [])
  await tab.close()
})
