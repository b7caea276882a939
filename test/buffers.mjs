#!/usr/bin/env node
// Plays in real time through a large output buffer, and times every note on the audio clock.
import assert from "node:assert/strict"
import { test } from "node:test"
import { setTimeout as sleep } from "node:timers/promises"
import { withSong } from "./support/chromium.mjs"

const melody = "C4:1/2 D4:1/2 E4:1/2 F4:1/2 G4:1/2 A4:1/2 B4:1/2 G4:1/2"
const pitches = [60, 62, 64, 65, 67, 69, 71, 67]

// This runs in the page. A tone that's started late is heard late, whatever time it asks for.
function watch(latencyHint, msToOpen = 0) {
  window.AudioContext = class extends AudioContext {
    constructor() {
      super({ latencyHint })
      for (const end = performance.now() + msToOpen; performance.now() < end; );
      window.heard = { buffer: this.baseLatency, notes: [] }
    }
  }

  const start = OscillatorNode.prototype.start
  OscillatorNode.prototype.start = function (time) {
    const pitch = Math.round(69 + 12 * Math.log2(this.frequency.value / 440))
    const wait = Math.max(time - this.context.currentTime, 0)
    heard.notes.push({ pitch, wait, ms: 1000 * Math.max(time, this.context.currentTime) })
    start.call(this, time)
  }
}

async function play(report, { latencyHint, seconds, msToOpen = 0 }) {
  const { buffer, notes } = await withSong({ melody }, async tab => {
    await tab.run(watch, latencyHint, msToOpen)
    await tab.pressPlay()
    await sleep(seconds * 1000 + 500)
    return tab.run(() => heard)
  })

  const worst = Math.max(...notes.map((note, i) => Math.abs(note.ms - notes[0].ms - 250 * i)))
  report.diagnostic(`a buffer of ${(buffer * 1000).toFixed()} ms: worst note ${worst.toFixed()} ms out`)
  assert(buffer >= latencyHint, "the browser didn't take the hint")
  assert(notes.length >= seconds * 4, `only ${notes.length} notes were heard`)
  notes.forEach((note, i) => assert.equal(note.pitch, pitches[i % 8]))
  assert(worst <= 20, `a note was ${worst.toFixed()} ms off the beat`)
}

test("every note is heard, on a steady beat", { concurrency: true }, async all => {
  const withHint = latencyHint =>
    all.test(`with a hint of ${latencyHint} s`, report => play(report, { latencyHint, seconds: 20 }))
  await Promise.all([0.06, 0.085, 0.17].map(withHint))
})

// It takes longer than tones are sent ahead, as it does on a busy machine.
test("the first note isn't late when the sound is slow to open", report =>
  play(report, { latencyHint: 0.085, seconds: 2, msToOpen: 500 }))

test("a note that's tried out after a pause doesn't wait for the buffer", () =>
  withSong({ melody }, async tab => {
    await tab.run(watch, 0.17)
    await tab.pressPlay()
    await sleep(500)
    await tab.pressPlay()
    await tab.click((await tab.points("#played-6"))[0])
    const { pitch, wait } = await tab.run(() => heard.notes.at(-1))
    assert.deepEqual({ pitch, wait }, { pitch: 71, wait: 0 })
  }))
