#!/usr/bin/env node
// Checks that the stage stays put when a preview brings a scroll bar. A page test can't do this,
// since its scroll bars take no room.
import assert from "node:assert/strict"
import { test } from "node:test"
import { movesIn, socket, startBrowser } from "./support/page.mjs"

const openDuel = await startBrowser(120)

// Planting at 46 would close this ring of coils, and make many ties.
const moves = movesIn("47 36 35 45 56 57")

const measure = () => ({
  stage: document.querySelector(".arena").getBoundingClientRect().toJSON(),
  scrolls: document.documentElement.scrollHeight > innerHeight,
  hasScrollBar: document.documentElement.clientWidth < innerWidth,
})

for (const width of [360, 430, 700, 900, 1280, 1920]) {
  test(`a scroll bar doesn't shift the stage in a window ${width} wide`, async () => {
    const tab = await openDuel({ moves })

    // The window is made just high enough for the page, which can grow with it.
    await tab.resize(width, 600)
    while ((await tab.run(measure)).scrolls) {
      await tab.resize(width, await tab.run(() => document.documentElement.scrollHeight + 1))
    }

    const before = await tab.run(measure)
    await tab.hover(socket(46))

    // A narrow window keeps its scroll bar.
    assert.equal(before.hasScrollBar, width <= 860)
    assert.deepEqual(await tab.run(measure), { stage: before.stage, scrolls: true, hasScrollBar: true })
    await tab.close()
  })
}
