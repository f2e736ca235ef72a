#!/usr/bin/env node
// Checks that nothing is saved up while the browser holds the sound back.
import assert from "node:assert/strict"
import { after, test } from "node:test"
import { openBrowser } from "./support/chromium.mjs"

setTimeout(() => assert.fail("the script is stuck"), 300_000).unref()
const browser = await openBrowser()
after(() => browser.close())

// This runs in the page. It notes the pitch of each oscillator that's started.
function watchVoices() {
  window.voices = []
  const { start } = OscillatorNode.prototype
  OscillatorNode.prototype.start = function (...when) {
    window.audio = this.context
    voices.push(Math.round(this.frequency.value))
    return start.apply(this, when)
  }
}

const growlHertz = 66

// Planting at 6 would make an arc that sings D4, which no other here does.
const pluckHertz = 294

async function untilRunning(tab) {
  while (!(await tab.run(() => audio.state === "running"))) await tab.settle()
  await tab.settle()
}

// These keys reach the page, but Chromium's live audio stays suspended until a click.
for (const key of ["Alt", "Control", "Shift", "Meta", "Escape"]) {
  test(`after ${key}, a click on a safe move brings no growl or pluck from an earlier preview`, async () => {
    const tab = await browser.openTab(`localStorage.duel = '{"rival":"friend"}'; (${watchVoices})()`)
    await tab.press(key)
    await tab.hover("#socket-6")
    assert.deepEqual(await tab.texts(".risky"), [" Risky!"])
    await tab.hover("#socket-83")
    assert.equal(await tab.run(() => audio.state), "suspended")
    await tab.click("#socket-83")
    await untilRunning(tab)
    assert.match((await tab.texts(".turn"))[0], /^Amber planted at 83/)
    const heard = await tab.run(() => voices)
    assert.deepEqual(heard.filter(hertz => [growlHertz, pluckHertz].includes(hertz)), [])
    assert.ok(heard.length > 6, "the chord isn't heard")
    await tab.close()
  })
}
