#!/usr/bin/env node
// Listens to the synthesizer: each tone comes out at its pitch, at its time and for its length.
import assert from "node:assert/strict"
import { test } from "node:test"
import { record } from "./support/recording.mjs"

// The pitch is MIDI's, and the times are in seconds from the first sound.
function expectTone(recording, pitch, start, end) {
  const hertz = 440 * 2 ** ((pitch - 69) / 12)
  const tone = recording.tone(hertz, start - 0.3, end + 0.3)
  const found = `wanted ${hertz.toFixed(1)} Hz from ${start} to ${end}, found ${JSON.stringify(tone)}`
  assert(tone.peak > 0.03, `too quiet: ${found}`)
  assert(Math.abs(tone.centsOff) <= 10, `out of tune: ${found}`)
  assert(recording.level(hertz / 2, start + 0.1, 0.2) < tone.peak / 10, `an octave low: ${found}`)
  assert(Math.abs(tone.start - start) <= 0.01, `starts at the wrong time: ${found}`)
  assert(Math.abs(tone.end - end) <= 0.02, `ends at the wrong time: ${found}`)
  assert(recording.level(hertz, end + 0.3) < tone.peak / 10, `doesn't die away: ${found}`)
}

test("an A is held for a second at 440 Hz, dies away, and comes again after two", async () => {
  const recording = await record({ melody: "A4:2 -:2" }, 3.5)
  expectTone(recording, 69, 0, 1)
  expectTone(recording, 69, 2, 3)
  assert(recording.loudest(1.5, 1.99) < 0.01)
})

test("notes of every length, from the lowest to the highest, are heard as written", async () => {
  const melody = "C3 F#5:1/4 Bb4:1/2 -:1/4 C7:3/4 E4:1.5 -:3/4 Ab6:1/4 D4:3"
  const recording = await record({ melody }, 4.5)
  expectTone(recording, 48, 0, 0.5)
  expectTone(recording, 78, 0.5, 0.625)
  expectTone(recording, 70, 0.625, 0.875)
  expectTone(recording, 96, 1, 1.375)
  expectTone(recording, 64, 1.375, 2.125)
  expectTone(recording, 92, 2.5, 2.625)
  expectTone(recording, 62, 2.625, 4.125)
})
