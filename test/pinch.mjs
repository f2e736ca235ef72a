#!/usr/bin/env node
// Checks that a pinch zooms, and never plays. A page test can't do this, since it can't read the
// zoom, or put a finger where the zoom has moved things from.
import assert from "node:assert/strict"
import { test } from "node:test"
import { dice } from "./support/dice.mjs"
import { socket, startBrowser } from "./support/page.mjs"

const openDuel = await startBrowser(300)

async function openTouchScreen(width, height) {
  const tab = await openDuel({}, { isMuted: true })
  await tab.resize(width, height, { mobile: true })
  await tab.send("Emulation.setTouchEmulationEnabled", { enabled: true, maxTouchPoints: 5 })

  // A swipe would otherwise go back to the blank page.
  await tab.send("Page.resetNavigationHistory")
  await tab.settle()
  return tab
}

class Fingers {
  down = new Map()

  constructor(tab) {
    this.tab = tab
  }

  #send(type, touchPoints) {
    return this.tab.send("Input.dispatchTouchEvent", { type, touchPoints })
  }

  put(id, point) {
    this.down.set(id, { ...point, id })
    return this.#send("touchStart", [...this.down.values()])
  }

  async slide(id, to) {
    const from = this.down.get(id)
    for (const share of [0.25, 0.5, 0.75, 1]) {
      this.down.set(id, { x: from.x + share * (to.x - from.x), y: from.y + share * (to.y - from.y), id })
      await this.#send("touchMove", [...this.down.values()])
    }
  }

  lift(id) {
    const finger = this.down.get(id)
    this.down.delete(id)
    return this.#send("touchEnd", [finger])
  }

  async tap(point) {
    await this.put(0, point)
    await this.lift(0)
    await this.tab.settle()
  }
}

// The first press may only preview the move.
async function playByKey(tab, number) {
  await tab.run(selector => document.querySelector(selector).focus({ preventScroll: true }), socket(number))
  await tab.press("Enter")
  await tab.press("Enter")
}

test("a pinch that touches none of the player's coils zooms the page", async () => {
  const tab = await openTouchScreen(390, 844)
  const [lower, upper] = [await tab.middleOf(socket(66)), await tab.middleOf(socket(45))]
  const fingers = new Fingers(tab)
  await fingers.put(0, lower)
  await fingers.put(1, upper)
  await fingers.slide(0, { ...lower, y: lower.y + 60 })
  await fingers.slide(1, { ...upper, y: upper.y - 60 })
  await fingers.lift(0)
  await fingers.lift(1)
  await tab.settle()
  assert.ok((await tab.run(() => visualViewport.scale)) > 1.5)
  assert.deepEqual(await tab.texts(".turn, .lifted"), [])
  await tab.close()
})

// Amber's coils, one of Blue's, empty sockets, words, and a button that keeps its events to itself.
const targets = [30, 55, 14, 37, 6, 59].map(socket)
targets.push(".prompt", ".toolbar [aria-pressed]")
const besideThePage = { x: 20, y: 500 }

// With seed 23, Chromium goes on listing a finger that has lifted.
for (const seed of [1, 2, 3, 4, 5, 6, 7, 8, 9, 10, 11, 23]) {
  test(`from a second finger's touch until the last lifts, nothing is played (${seed})`, async () => {
    const below = dice(seed)
    const tab = await openTouchScreen(820, 1180)
    const places = [besideThePage]
    for (const target of targets) places.push(await tab.middleOf(target))
    const drawPlace = () => places[below(places.length)]

    // Taps may have previewed a move, with or without lifting a coil.
    const fingers = new Fingers(tab)
    for (const number of [[], [6], [30, 6]][seed % 3]) await fingers.tap(await tab.middleOf(socket(number)))
    const held = await tab.texts(".lifted")

    await fingers.put(0, drawPlace())
    if (below(2)) await fingers.slide(0, await tab.middleOf(socket(58)))
    await fingers.put(1, drawPlace())
    while (fingers.down.size > 0) {
      const [id, step] = [below(3), below(6)]
      if (!fingers.down.has(id)) await fingers.put(id, drawPlace())
      else if (step < 2) await fingers.slide(id, drawPlace())
      else if (step === 2) await playByKey(tab, 1)
      else await fingers.lift(id)
    }

    await tab.settle()
    assert.deepEqual(await tab.texts(".turn"), [])
    for (const coil of await tab.texts(".lifted")) assert.ok(held.includes(coil), `${coil} is in the air`)

    // Play then goes on. A finger can only reach a socket that a zoom hasn't moved.
    await tab.press("Escape")
    if (seed % 2 || (await tab.run(() => visualViewport.scale)) > 1) {
      await playByKey(tab, 91)
    } else {
      for (let i = 0; i < 2; i++) await fingers.tap(await tab.middleOf(socket(91)))
    }

    assert.match((await tab.texts(".turn")).join(), /^Amber planted at 91/)
    await tab.close()
  })
}
