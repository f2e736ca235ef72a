#!/usr/bin/env node
// Finishes a match on top of about the longest record that a browser's storage can hold.
import assert from "node:assert/strict"
import { test } from "node:test"
import { returnDuel, sampleDuel, socket, startBrowser } from "./support/page.mjs"

const openDuel = await startBrowser(120)

// Amber wins this by planting at 59.
const saved = { rival: "surge", match_id: "the last", moves: sampleDuel, second_moves: returnDuel.slice(0, 15) }

function fillRecord() {
  const finished = {}
  for (let i = 0; i < 70_000; i++) finished[crypto.randomUUID()] = { counted: ["surge", "lost"] }
  localStorage.record = JSON.stringify({ finished })
}

test("a match counts after 70,000 others", async () => {
  const tab = await openDuel(saved, { prepare: `(${fillRecord})()` })
  await tab.click(socket(59))
  const shown = await tab.run(() => document.querySelector(".verdict .record").innerText)
  assert.equal(shown, "Your record against Surge: 1 won, 0 drawn, 70000 lost")
  assert.deepEqual(await tab.run(() => JSON.parse(localStorage.record).finished["the last"]), {
    counted: ["surge", "won"],
  })
  await tab.close()
})
