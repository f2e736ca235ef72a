// How every script starts: with a browser, and the page open on a saved duel.
import assert from "node:assert/strict"
import { after } from "node:test"
import { openBrowser } from "./chromium.mjs"

// Returns the function that opens the page in a new tab. The script fails if it takes more than
// `seconds`, and the browser closes after its last test.
export async function startBrowser(seconds) {
  setTimeout(() => assert.fail("the script is stuck"), seconds * 1000).unref()
  const browser = await openBrowser()
  after(() => browser.close())

  // `saved` has the fields of saved.stet, and its rival is a friend unless it names one. `prepare`
  // is JavaScript that runs before the page's own.
  return (saved = {}, { isMuted = false, prepare = "" } = {}) =>
    browser.openTab(`
      localStorage.clear()
      localStorage.duel = ${JSON.stringify(JSON.stringify({ rival: "friend", ...saved }))}
      if (${isMuted}) localStorage.muted = true
      ;${prepare}
    `)
}

export const socket = number => `#socket-${number}`

// Gives moves as the page saves them. A number alone is a planting, and 62>58 moves 62 to 58.
export function movesIn(text) {
  return text.split(" ").map(word => {
    const sockets = word.split(">").map(Number)
    return sockets.length === 1 ? { plant: sockets[0] } : { shift: sockets }
  })
}

const fourTimes = moves => Array(4).fill(moves).flat()

// These are the same as in helpers.tests.
export const sampleDuel = fourTimes(movesIn("30>21 78>85 21>30 85>78"))
export const returnDuel = fourTimes(movesIn("62>71 14>7 71>62 7>14"))
