#!/usr/bin/env node
// Checks that the stage stays put when a preview brings a scroll bar. A page test can't do this,
// since its scroll bars take no room.
import assert from "node:assert/strict"
import { after, test } from "node:test"
import { openBrowser } from "./support/chromium.mjs"

setTimeout(() => assert.fail("the script is stuck"), 120_000).unref()
const browser = await openBrowser()
after(() => browser.close())

// Planting at 46 would close this ring of coils, and make many ties.
const moves = [47, 36, 35, 45, 56, 57].map(plant => ({ plant }))

const measure = () => ({
  stage: document.querySelector(".arena").getBoundingClientRect().toJSON(),
  hasScrollBar: document.documentElement.clientWidth < innerWidth,
})

for (const width of [360, 430, 700, 900, 1280, 1920]) {
  test(`a scroll bar doesn't shift the stage in a window ${width} wide`, async () => {
    const saved = JSON.stringify({ rival: "friend", moves })
    const tab = await browser.openTab(`localStorage.duel = '${saved}'`)
    const resize = height =>
      tab.send("Emulation.setDeviceMetricsOverride", { width, height, deviceScaleFactor: 1, mobile: false })

    // The window is made just high enough for the page, which can grow with it. A scroll bar is
    // kept out meanwhile, since it would make a narrow page shorter.
    await resize(600)
    await tab.run(() => (document.documentElement.style.overflow = "hidden"))
    while (await tab.run(() => document.documentElement.scrollHeight > innerHeight)) {
      await resize(await tab.run(() => document.documentElement.scrollHeight + 1))
    }

    await tab.run(() => (document.documentElement.style.overflow = ""))
    const before = await tab.run(measure)
    await tab.hover("#socket-46")
    assert.equal(before.hasScrollBar, false)
    assert.deepEqual(await tab.run(measure), { stage: before.stage, hasScrollBar: true })
    await tab.close()
  })
}
