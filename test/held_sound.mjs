#!/usr/bin/env node
// Checks that nothing is saved up while the browser holds the sound back.
import assert from "node:assert/strict"
import { test } from "node:test"
import { dice } from "./support/dice.mjs"
import { socket, startBrowser } from "./support/page.mjs"
import { Clip, installTape, sampleRate } from "./support/tape.mjs"

const openDuel = await startBrowser(300)

// This runs in the page. It notes the pitch of each oscillator that's started.
function watchVoices() {
  window.voices = []
  const { start } = OscillatorNode.prototype
  OscillatorNode.prototype.start = function (...when) {
    window.audio = this.context
    voices.push(Math.round(this.frequency.value))
    return start.apply(this, when)
  }
}

const growlHertz = 66

// Planting at 6 would make an arc that sings D4, which no other here does.
const pluckHertz = 294

async function untilRunning(tab) {
  while (!(await tab.run(() => audio.state === "running"))) await tab.settle()
  await tab.settle()
}

// These keys reach the page, but Chromium's live audio stays suspended until a click.
for (const key of ["Alt", "Control", "Shift", "Meta", "Escape"]) {
  test(`after ${key}, a click on a safe move brings no growl or pluck from an earlier preview`, async () => {
    const tab = await openDuel({}, { prepare: `(${watchVoices})()` })
    await tab.press(key)
    await tab.hover(socket(6))
    assert.deepEqual(await tab.texts(".risky"), [" Risky!"])
    await tab.hover(socket(83))
    assert.equal(await tab.run(() => audio.state), "suspended")
    await tab.click(socket(83))
    await untilRunning(tab)
    assert.match((await tab.texts(".turn"))[0], /^Amber planted at 83/)
    const heard = await tab.run(() => voices)
    assert.deepEqual(heard.filter(hertz => [growlHertz, pluckHertz].includes(hertz)), [])
    assert.ok(heard.length > 6, "the chord isn't heard")
    await tab.close()
  })
}

test("a risky move that's still previewed when the sound is let through growls then, once", async () => {
  const tab = await openDuel({}, { prepare: `(${watchVoices})()` })
  await tab.press("Alt")
  await tab.hover(socket(59))
  await tab.hover(socket(6))
  await tab.press("x")
  await untilRunning(tab)
  const heard = await tab.run(() => voices.sort((a, b) => a - b))
  assert.deepEqual(heard.filter(hertz => [growlHertz, pluckHertz].includes(hertz)), [growlHertz, pluckHertz])
  await tab.close()
})

// Aims at `before` just as the sound is held back, and at each of `during` while it is. Returns
// what's heard from when it's let through.
async function tapeHold(before, during) {
  const tab = await openDuel({}, { prepare: `(${installTape})(${sampleRate}, 2)` })
  await tab.click("h1")
  await tab.run(() => tape.advance(1))
  if (before) await tab.hover(before)
  await tab.run(() => tape.hold(true))
  for (const target of during) await tab.hover(target)
  await tab.run(() => tape.hold(false))
  await tab.settle()
  const clip = new Clip(await tab.run(() => tape.finish()))
  await tab.close()
  return clip.cut(1, 1)
}

// Two risky moves, two safe ones, a string of the harp, and nothing.
const targets = [socket(6), socket(59), socket(83), socket(33), ".string", "h1"]

for (const [i, last] of targets.entries()) {
  test(`once a hold ends on ${last}, what's heard owes nothing to any earlier aim`, async () => {
    const below = dice(i + 1)
    const others = targets.filter(target => target !== last)
    const drawn = Array.from({ length: 3 }, () => others[below(others.length)])
    const plain = await tapeHold(null, [last])
    const busy = await tapeHold(i === 0 ? targets[1] : targets[0], [...drawn, last])
    assert.ok(plain.peak() > 0.05, "the sound didn't come back")
    assert.ok(busy.minus(plain).peak() < 0.0001, `they differ by ${busy.minus(plain).peak()}`)
  })
}
