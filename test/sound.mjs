#!/usr/bin/env node
// Listens to the synthesizer: each tone comes out at its pitch, at its time and for its length.
import assert from "node:assert/strict"
import { test } from "node:test"
import { record } from "./support/recording.mjs"

const hertzOf = pitch => 440 * 2 ** ((pitch - 69) / 12)

// The pitch is MIDI's, and the times are in seconds from the first sound.
function expectTone(recording, pitch, start, end) {
  const hertz = hertzOf(pitch)
  const tone = recording.tone(hertz, start - 0.3, end + 0.3)
  const found = `wanted ${hertz.toFixed(1)} Hz from ${start} to ${end}, found ${JSON.stringify(tone)}`
  assert(tone.peak > 0.03, `too quiet: ${found}`)
  assert(Math.abs(tone.centsOff) <= 10, `out of tune: ${found}`)
  assert(recording.level(hertz / 2, start + 0.1, 0.2) < tone.peak / 10, `an octave low: ${found}`)
  assert(Math.abs(tone.start - start) <= 0.01, `starts at the wrong time: ${found}`)
  assert(Math.abs(tone.end - end) <= 0.02, `ends at the wrong time: ${found}`)
  assert(recording.level(hertz, end + 0.3) < tone.peak / 10, `doesn't die away: ${found}`)
}

test("an A is held for a second at 440 Hz, dies away, and comes again after two", async () => {
  const recording = await record({ melody: "A4:2 -:2" }, 3.5)
  expectTone(recording, 69, 0, 1)
  expectTone(recording, 69, 2, 3)
  assert(recording.loudest(1.5, 1.99) < 0.01)
})

test("notes of every length, from the lowest to the highest, are heard as written", async () => {
  const melody = "C3 F#5:1/4 Bb4:1/2 -:1/4 C7:3/4 E4:1.5 -:3/4 Ab6:1/4 D4:3"
  const recording = await record({ melody }, 4.5)
  expectTone(recording, 48, 0, 0.5)
  expectTone(recording, 78, 0.5, 0.625)
  expectTone(recording, 70, 0.625, 0.875)
  expectTone(recording, 96, 1, 1.375)
  expectTone(recording, 64, 1.375, 2.125)
  expectTone(recording, 92, 2.5, 2.625)
  expectTone(recording, 62, 2.625, 4.125)
})

// Tones that start together can't be timed if their frequencies are close. So this ring has only C,
// E and G, which leaves the chord's E4 clear of the other voices.
test("a refitted chord is heard in the bass and above it, along with the melody", async () => {
  const song = { melody: "E6 - C7", chords: "Cmaj7:1 -:1 Cmaj7:1", verses: [[0, 4, 7]] }
  const recording = await record(song, 1.8)
  for (const pitch of [48, 64, 88]) expectTone(recording, pitch, 0, 0.5)
  for (const pitch of [48, 64, 96]) expectTone(recording, pitch, 1, 1.5)
  assert(recording.loudest(0, 1.8) < 1, "it clips")
})

// Eighth notes that are far enough apart in pitch to be told from their neighbors.
const leaps = "C5 F#5 D5 G#5 E5 A#5 C#5 G5 D#5 A5 F5 B5".replaceAll(/\d/g, "$&:1/2")
const leapPitches = [72, 78, 74, 80, 76, 82, 73, 79, 75, 81, 77, 83]

// Each stall starts 50 ms later in its note than the one before, so they meet every part of one.
test("no note moves when the page is busy for a tenth of a second, whenever that is", async () => {
  const stalls = Array.from({ length: 9 }, (_, i) => ({ from: i * 0.3, to: i * 0.3 + 0.1 }))
  const recording = await record({ melody: leaps }, 3.2, stalls)
  leapPitches.forEach((pitch, i) => expectTone(recording, pitch, i / 4, (i + 1) / 4))
})

// Together, the two take longer than tones are sent ahead. Each change comes at the worst moment,
// just before a note is sent. These scales differ only in the tune's last note.
test("no note moves when a new scale is slow to refit and then slow to draw", async () => {
  const stalls = ["Mixolydian", "Dorian", "Major", "Minor"].map((scale, i) => {
    const from = 0.28 + i * 0.5
    return { from, to: from + 0.13, scale, drawnAt: from + 0.26 }
  })

  const melody = "C5 F5 D5 G5 C5 F5 D5 G5 C5 F5 D5 A5".replaceAll(/\d/g, "$&:1/2")
  const recording = await record({ melody }, 3.2, stalls)
  const pitches = [72, 77, 74, 79, 72, 77, 74, 79, 72, 77, 74, 80]
  pitches.forEach((pitch, i) => expectTone(recording, pitch, i / 4, (i + 1) / 4))
})

for (const to of [0.67, 1.17, 1.92]) {
  test(`a page that's busy from 0.3 s to ${to} comes back on the beat, and doesn't rush`, async () => {
    const recording = await record({ melody: leaps }, 3.2, [{ from: 0.3, to }])
    leapPitches.forEach((pitch, i) => {
      if (i / 4 < 0.3 || i / 4 > to) expectTone(recording, pitch, i / 4, (i + 1) / 4)
      else assert(recording.level(hertzOf(pitch), to + 0.1, 0.2) < 0.03, `note ${i} came late`)
    })
  })
}
