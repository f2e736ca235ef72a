#!/usr/bin/env node
// Plays the built page in Chromium, and measures the sound that it makes. A page test can't do
// this, since its own lines can't reach Web Audio.
import assert from "node:assert/strict"
import { test } from "node:test"
import { movesIn, sampleDuel, socket, startBrowser } from "./support/page.mjs"
import { Clip, installTape, sampleRate } from "./support/tape.mjs"

const openDuel = await startBrowser(300)

// Opens a duel between friends after these moves, and wakes its sound.
async function openOnTape(moves, seconds) {
  const tab = await openDuel({ moves }, { prepare: `(${installTape})(${sampleRate}, ${seconds})` })
  const played = await tab.run(() => document.querySelectorAll(".points b").length)
  assert.equal(played, moves.length)
  await tab.click("h1")
  return tab
}

const advance = (tab, seconds) => tab.run(seconds => tape.advance(seconds), seconds)
const isRisky = tab => tab.run(() => !!document.querySelector(".risky"))

async function finish(tab) {
  const clip = new Clip(await tab.run(() => tape.finish()))
  await tab.close()
  return clip
}

// Each string's note and length, as the harp gives them.
async function readHarp(tab) {
  const tips = await tab.run(() => [...document.querySelectorAll(".string")].map(s => s.dataset.tip))
  return tips.map(tip => {
    const [, note, length] = tip.match(/: (\w+), length ([\d.]+)/)
    return { note, length: Number(length) }
  })
}

function hertzOf(note) {
  const semitonesAboveA = { C: -9, D: -7, E: -5, F: -4, G: -2, A: 0, B: 2 }[note[0]]
  return 440 * 2 ** (note[1] - 4 + semitonesAboveA / 12)
}

// A semitone is 100 cents.
const centsApart = (a, b) => Math.abs(1200 * Math.log2(a / b))

// Each note sounds, and nothing does loudly but those notes and their overtones.
function assertChord(clip, notes) {
  const tones = clip.tones()
  const loud = tones.filter(tone => tone.level > tones[0].level / 5).map(tone => tone.hertz)
  assert.ok(tones[0].level > 0.003, "the chord is too quiet to hear")
  for (const note of notes) {
    assert.ok(loud.some(hertz => centsApart(hertz, hertzOf(note)) < 20), `${note} isn't heard`)
  }

  const overtones = notes.flatMap(note => [1, 2, 3, 4, 5].map(n => n * hertzOf(note)))
  const strays = loud.filter(hertz => overtones.every(overtone => centsApart(hertz, overtone) >= 20))
  assert.deepEqual(strays, [], `more than ${notes} is heard`)
}

const soundButton = ".toolbar [aria-pressed]"
const undoButton = ".toolbar button:nth-child(2)"
const newDuelButton = ".toolbar button:last-child"
const openingChord = ["E4", "C4", "A3"]

// These leave arcs from one step long to over seven.
const farApart = movesIn("14>1 78>91 30>2 62>89 55>15 37>78")

test("each string sounds the harp's note, which is that of a string so long", async () => {
  for (const moves of [[], farApart]) {
    const tab = await openOnTape(moves, 20)
    const strings = await readHarp(tab)
    await advance(tab, 4)
    for (const [i, string] of strings.entries()) {
      await tab.hover(`li:nth-child(${i + 1}) > .string`)
      string.start = await advance(tab, 2.5)
    }

    const clip = await finish(tab)
    assert.equal(strings.length, 5)
    for (const { note, length, start } of strings) {
      const heard = clip.cut(start, 0.3).tones()[0].hertz
      assert.ok(centsApart(heard, hertzOf(note)) < 20, `${note} sounds at ${heard} Hz`)
      assert.ok(centsApart(heard, 880 / length) < 120, `${length} steps sound at ${heard} Hz`)
    }
  }
})

test("the web hums its chord, and a move drops the notes of the arcs that it breaks", async () => {
  const tab = await openOnTape([], 9)
  await advance(tab, 4)
  await tab.click(socket(46))
  await advance(tab, 4)
  const notes = (await readHarp(tab)).map(string => string.note)
  const clip = await finish(tab)
  assertChord(clip.cut(3, 1), openingChord)
  assert.deepEqual(notes, ["C5", "C5", "E4", "E4", "A3", "A3"])
  assertChord(clip.cut(7, 1), notes)
})

test("an arc that stays in place but changes hands takes its new owner's voice", async () => {
  // Arc 22–55 is shared here, and is Amber's in the next opening. It sings B3, and only Amber's
  // brassy voice has an overtone an octave up.
  const tab = await openOnTape(movesIn("30>21 62>22"), 9)
  await advance(tab, 4)
  await tab.click(newDuelButton)
  await tab.click("[aria-label='A friend']")
  await advance(tab, 4)
  const clip = await finish(tab)
  const brassiness = part => part.level(hertzOf("B4")) / part.level(hertzOf("B3"))

  // It's never quite nothing, since the flutter spreads the other notes' overtones.
  assert.ok(brassiness(clip.cut(3, 0.25)) < 0.1, "the shared arc isn't soft")
  assert.ok(brassiness(clip.cut(7, 0.25)) > 0.1, "Amber's arc isn't brassy")
})

test("muting ends all sound, whatever is done next, and unmuting brings the chord back", async () => {
  const tab = await openOnTape([], 12)
  await advance(tab, 1)
  await tab.click(soundButton)
  await advance(tab, 3)
  await tab.hover(socket(59))
  await tab.hover(".string")
  await tab.click(socket(59))
  await advance(tab, 1)
  await tab.click(undoButton)
  await advance(tab, 2)
  await tab.click(soundButton)
  await advance(tab, 4)
  const clip = await finish(tab)
  assert.ok(clip.cut(0, 1).peak() > 0.05, "it was silent before it was muted")
  assert.ok(clip.cut(1.1, 5.8).peak() < 0.0001, "it sounds while it's muted")
  assertChord(clip.cut(10, 1), openingChord)
})

test("muting cuts off the chord at once", async () => {
  const tab = await openOnTape([], 3)
  await advance(tab, 0.5)
  await tab.click(soundButton)
  const peak = (await finish(tab)).cut(0.6, 2).peak()
  assert.ok(peak < 0.0001, `the peak is ${peak}`)
})

const sounds = {
  "a strum": tab => tab.click(socket(59)),
  "a preview": tab => tab.hover(socket(83)),
  "a preview that growls": tab => tab.hover(socket(59)),
  "a harp string": tab => tab.hover(".string"),
}

for (const [sound, make] of Object.entries(sounds)) {
  test(`muting cuts off ${sound} and its echo, however far it has got`, async () => {
    for (const seconds of [0.05, 0.4]) {
      const tab = await openOnTape([], 7)
      await advance(tab, 4)
      await make(tab)
      const start = await advance(tab, seconds)
      await tab.click(soundButton)
      const clip = await finish(tab)
      assert.ok(clip.cut(start, seconds).peak() > clip.cut(3.5, 0.5).peak(), "it never sounded")
      const peak = clip.cut(start + seconds + 0.1, 2).peak()
      assert.ok(peak < 0.0001, `the peak is ${peak}`)
    }
  })
}

test("the fullest chord doesn't clip, even with its strings plucked", async () => {
  const tab = await openOnTape(movesIn("1 91 6 86 41 51 46 3"), 4)
  assert.equal((await readHarp(tab)).length, 13)
  for (let i = 1; i <= 13; i++) {
    await tab.hover(`li:nth-child(${i}) > .string`)
    await advance(tab, 0.05)
  }

  const peak = (await finish(tab)).peak()
  assert.ok(peak > 0.05 && peak < 1, `the peak is ${peak}`)
})

test("the fullest chord doesn't clip with a growl and its plucks", async () => {
  const tab = await openOnTape(movesIn("1 91 6 86 41 51 88 4"), 2)
  await tab.click(socket(1))
  await advance(tab, 0.4)
  await tab.hover(socket(3))
  assert.ok(await isRisky(tab))
  const peak = (await finish(tab)).peak()
  assert.ok(peak > 0.05 && peak < 1, `the peak is ${peak}`)
})

// Aims Blue's 85 at each socket in turn, from the fourth second. The web is the same in rounds 2
// and 8, where it's the last move, so the two tapes differ by just the growls.
async function tapeGrowls(sockets) {
  const clips = []
  for (const turns of [3, 15]) {
    const tab = await openOnTape(sampleDuel.slice(0, turns), 7)
    await tab.click(socket(85))
    await advance(tab, 4)
    for (const number of sockets) {
      await tab.hover(socket(number))
      assert.equal(await isRisky(tab), turns === 3)
      await advance(tab, 0.08)
    }

    clips.push(await finish(tab))
  }

  return { growls: clips[0].minus(clips[1]), rest: clips[1] }
}

test("a growl is short and low, holds no note, and doesn't drown the chord or the plucks", async () => {
  const { growls, rest } = await tapeGrowls([78])
  assert.ok(growls.cut(0, 4).peak() < 0.0001 && growls.cut(4.6, 2).peak() < 0.0001, "it isn't short")

  const pitchAt = start => growls.cut(start, 0.15).tones(30)[0].hertz
  const [early, late] = [pitchAt(4), pitchAt(4.15)]
  assert.ok(early < hertzOf("C2"), `it's at ${early} Hz, and the lowest arc sings F2`)
  assert.ok(late < early && centsApart(early, late) > 100, `it goes from ${early} to ${late} Hz`)

  const [growl, others] = [growls.cut(4, 0.3), rest.cut(4, 0.3)]
  const share = growl.loudness() / others.loudness()
  assert.ok(share > 0.5 && share < 1, `it's ${share} times as loud as the rest`)
  for (const hertz of openingChord.map(hertzOf)) {
    assert.ok(growl.level(hertz) < others.level(hertz) / 2, `it covers the note at ${hertz} Hz`)
  }
})

test("growls don't pile up as the aim goes from one risky move to the next", async () => {
  const one = (await tapeGrowls([78])).growls
  const many = (await tapeGrowls([78, 86, 78, 86, 78, 86, 78, 86])).growls
  assert.ok(many.cut(4.6, 0.2).peak() > one.peak() / 2, "the last one never sounded")
  assert.ok(many.peak() < 1.1 * one.peak(), `they peak at ${many.peak()}, and one at ${one.peak()}`)
  assert.ok(many.cut(4.3, 0.3).loudness() < one.cut(4, 0.25).loudness())
})
