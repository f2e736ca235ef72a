#!/usr/bin/env node
// Finishes a match on top of about the longest record that a browser's storage can hold.
import assert from "node:assert/strict"
import { after, test } from "node:test"
import { openBrowser } from "./support/chromium.mjs"

setTimeout(() => assert.fail("the script is stuck"), 120_000).unref()
const browser = await openBrowser()
after(() => browser.close())

const fourTimes = (...moves) => Array(4).fill(moves.map(shift => ({ shift }))).flat()

// Amber wins this by planting at 59.
const saved = JSON.stringify({
  rival: "surge",
  match_id: "the last",
  moves: fourTimes([30, 21], [78, 85], [21, 30], [85, 78]),
  second_moves: fourTimes([62, 71], [14, 7], [71, 62], [7, 14]).slice(0, 15),
})

function fillRecord() {
  const finished = {}
  for (let i = 0; i < 70_000; i++) finished[crypto.randomUUID()] = { counted: ["surge", "lost"] }
  localStorage.record = JSON.stringify({ finished })
}

test("a match counts after 70,000 others", async () => {
  const tab = await browser.openTab(`localStorage.duel = '${saved}'; (${fillRecord})()`)
  await tab.click("#socket-59")
  const shown = await tab.run(() => document.querySelector(".verdict .record").innerText)
  assert.equal(shown, "Your record against Surge: 1 won, 0 drawn, 70000 lost")
  assert.deepEqual(await tab.run(() => JSON.parse(localStorage.record).finished["the last"]), {
    counted: ["surge", "won"],
  })
  await tab.close()
})
