#!/usr/bin/env node
// Checks that the rival still replies, and as well as ever, when no worker can be started. A page
// test can't do this, since its worker always starts.
import assert from "node:assert/strict"
import { test } from "node:test"
import { socket, startBrowser } from "./support/page.mjs"

const openDuel = await startBrowser(120)

const faults = {
  "the browser has no workers": "delete window.Worker",
  "the worker's script is missing": `
    window.Worker = class extends Worker {
      constructor(_address, options) { super("/missing.js", options) }
    }
  `,
}

for (const [fault, prepare] of Object.entries(faults)) {
  test(`Tempest finds the safest reply when ${fault}`, async () => {
    const tab = await openDuel({ rival: "tempest" }, { prepare })
    const turns = () => tab.run(() => [...document.querySelectorAll(".turn")].map(p => p.innerText))
    await tab.click(socket(11))
    while ((await turns()).length < 2) await tab.settle()
    assert.equal((await turns())[1], "Tempest planted at 44, breaking 14–55. You scored 0.")
    await tab.close()
  })
}
