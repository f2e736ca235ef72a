#!/usr/bin/env node
// Checks that trying every reply doesn't hold up the page, even with fourteen coils. A page test
// can't do this, since its clock stands still while the page works.
import assert from "node:assert/strict"
import { test } from "node:test"
import { movesIn, socket, startBrowser } from "./support/page.mjs"

const openDuel = await startBrowser(120)

const moves = movesIn("1 91 6 86 41 51 88 4")

// This runs in the page. It notes the longest that the page is busy as each aim settles.
function watchPauses() {
  window.pauses = []
  addEventListener("pointermove", async () => {
    const start = performance.now()
    let [last, longest] = [start, 0]
    while (last < start + 120) {
      await new Promise(done => setTimeout(done))
      const now = performance.now()
      if (now > start + 70) longest = Math.max(longest, now - last)
      last = now
    }

    pauses.push(longest)
  })
}

test("a safe move, whose every reply is tried, holds the page up for less than two frames", async () => {
  const tab = await openDuel({ moves })
  await tab.click(socket(1))
  await tab.run(watchPauses)
  for (let i = 0; i < 20; i++) {
    await tab.hover(i % 2 ? socket(2) : socket(7))
    assert.match(await tab.run(() => document.querySelector(".prompt").innerText), /worth [1-9]\d*\.$/)
  }

  // The machine's other work can only add to a pause, so the shortest is the page's own.
  const pauses = await tab.run(() => pauses)
  assert.ok(Math.min(...pauses) < 33, `it paused for ${pauses.map(Math.round)} ms`)
  await tab.close()
})
