#!/usr/bin/env node
// Plays long songs in real time while their scales are changed, and times every tone on the audio
// clock. Run it from the project's top after `stet build`, on a machine that's otherwise idle.
import assert from "node:assert/strict"
import { test } from "node:test"
import { setTimeout as sleep } from "node:timers/promises"
import { withSong } from "../test/support/chromium.mjs"

const seconds = Number(process.env.PLAY_SECONDS ?? 40)

const hirajoshi = [0, 2, 3, 7, 8]
const minor = [0, 2, 3, 5, 7, 8, 10]
const hijaz = [0, 1, 4, 5, 7, 8, 10]
const blues = [0, 3, 5, 6, 7, 10]

function eighths(bars) {
  return {
    melody: "C4:1/2 D:1/2 E:1/2 F:1/2 G:1/2 A:1/2 B:1/2 G:1/2 ".repeat(bars),
    chords: "C F G7 C ".repeat(bars / 4),
    verses: [hirajoshi, minor, hijaz, blues],
  }
}

// Its notes fall between the quarters of a beat, so the page is drawn twice as often.
const triplets = { ...eighths(60), tempo: 200, melody: "C4:1/3 E:1/3 G:1/3 A:1/3 F:1/3 D:1/3 ".repeat(120) }

// This is `fullest_song`, from sketch.tests.
function fullest() {
  const names = ["C", "C#", "D", "D#", "E", "F", "F#", "G", "G#", "A", "A#", "B"]
  const kinds = ["", "m", "7", "m7", "maj7", "dim", "m7b5", "aug", "sus4", "sus2"]
  const note = step => `${names[step % 12]}${3 + Math.floor(step / 12)}:1/4`
  return {
    home: 1,
    scale: "minor",
    beats: 5,
    tempo: 200,
    method: "bend",
    melody: Array.from({ length: 960 }, (_, i) => note((i * i) % 49)).join(" "),
    chords: Array.from({ length: 240 }, (_, i) => `${names[(i * 7) % 12]}${kinds[i % 10]}:1`).join(" "),
    verses: [[0], null, [2, 4, 6, 8, 10], blues, [2, 4, 7, 9], [3, 5, 7, 10], hirajoshi, [4, 7]],
  }
}

// It's as full, and every note of every verse is nudged.
const allNudged = {
  ...fullest(),
  home: 0,
  melody: "F4:1/4 A4:1/4 ".repeat(480),
  verses: Array(8).fill(blues),
  nudges: Array(8).fill(Array.from({ length: 960 }, (_, note) => [note, note % 2 ? 75 : 67])),
  stet_version: 2,
}

async function pickScales(tab) {
  const scales = (await tab.points(".choice")).slice(1, -1)
  for (let i = 0; i < seconds / 2; i++) {
    await sleep(1900 + ((i * 37) % 200))
    await tab.click(scales[(i * 5) % scales.length])
  }
}

// It goes once round the ring every second.
async function dragPeg(tab) {
  const places = await tab.points(".socket")
  await tab.click((await tab.points(".choice"))[5])
  await tab.mouse("mousePressed", places[7])
  for (let i = 0, end = Date.now() + seconds * 1000; Date.now() < end; i++) {
    await Promise.all([tab.mouse("mouseMoved", places[(8 + i) % 12]), sleep(1000 / 12)])
  }

  await tab.mouse("mouseReleased", places[7])
  await sleep(1000)
}

// Two keys a second, which pick each note in turn and nudge it both ways.
async function nudgeNotes(tab) {
  await tab.run(() => document.querySelector(".played").focus())
  const marks = new Set()
  for (let i = 0, end = Date.now() + seconds * 1000; Date.now() < end; i++) {
    const key = ["ArrowRight", "ArrowUp", "ArrowDown", "ArrowDown"][i % 4]
    await Promise.all([tab.press(key), sleep(500)])
    marks.add(await tab.run(() => [...document.querySelectorAll(".nudged")].map(it => it.textContent).join()))
  }

  assert(marks.size > 1, "no note was nudged")
}

const leaveAlone = () => sleep(seconds * 1000)

// This runs in the page. A tone that's started late is heard late, whatever time it asks for.
function watch() {
  window.seen = { starts: [], frames: [] }
  let context
  const start = OscillatorNode.prototype.start
  OscillatorNode.prototype.start = function (time) {
    context = this.context
    seen.starts.push(1000 * Math.max(time, context.currentTime))
    start.call(this, time)
  }

  const look = () => {
    const { left, width } = document.querySelector(".playhead").style
    const tick = Math.round(parseFloat(left) / parseFloat(width))
    const ring = document.querySelector(".peg-ring .shape").getAttribute("points")
    const note = document.querySelector("#nudge-status")?.textContent
    if (context) seen.frames.push({ time: 1000 * context.currentTime, tick, ring, note })
  }

  // Resizes are reported just before a frame is painted, after the page's own code for that frame.
  const probe = document.body.appendChild(document.createElement("div"))
  new ResizeObserver(look).observe(probe)
  requestAnimationFrame(function resize() {
    probe.style.width = probe.style.width === "1px" ? "2px" : "1px"
    requestAnimationFrame(resize)
  })
}

// It starts four bars from the end, so that a verse turns.
async function play(song, act) {
  return withSong(song, async tab => {
    await tab.run(() => [...document.querySelectorAll(".ruler button")].at(-4).click())
    await tab.run(watch)
    await tab.pressPlay()
    await tab.run(() => document.querySelector(".scales").scrollIntoView({ block: "nearest" }))
    await act(tab)
    return tab.run(() => seen)
  })
}

for (const { name, song, ticks, tickMs, pulseMs } of [
  { name: "32 bars", song: eighths(32), ticks: 512, tickMs: 125, pulseMs: 250 },
  { name: "60 bars", song: eighths(60), ticks: 960, tickMs: 125, pulseMs: 250 },
  { name: "triplets", song: triplets, ticks: 960, tickMs: 75, pulseMs: 100 },
  { name: "the fullest song", song: fullest(), ticks: 960, tickMs: 75, pulseMs: 75 },
  { name: "all nudged", song: allNudged, ticks: 960, tickMs: 75, pulseMs: 75 },
]) {
  for (const act of [pickScales, dragPeg, nudgeNotes, leaveAlone]) {
    test(`${name}: ${act.name}`, async report => {
      const { starts, frames } = await play(song, act)
      const pulses = starts.map(start => Math.round((start - starts[0]) / pulseMs))
      const errors = starts.map((start, i) => Math.abs(start - starts[0] - pulses[i] * pulseMs))
      const offBeat = errors.filter(error => error > 20).length
      const pulsesDue = Math.floor((frames.at(-1).time - starts[0]) / pulseMs)
      const missing = pulsesDue - new Set(pulses.filter(pulse => pulse < pulsesDue)).size

      // How far a frame's time is outside the tick that its playhead is on.
      const gap = frame => {
        const ahead = frame.tick + 0.5 - frames[0].tick - (frame.time - starts[0]) / tickMs
        return (Math.abs(ahead - ticks * Math.round(ahead / ticks)) - 0.5) * tickMs
      }

      // A frame with a new ring or nudge in it is behind by as long as that takes to draw.
      const heard = frames.filter(frame => frame.time > starts[0])
      const plain = heard.slice(1).filter((frame, i) => frame.ring === heard[i].ring && frame.note === heard[i].note)
      const changes = heard.length - 1 - plain.length
      const astray = plain.filter(frame => gap(frame) > 50).length
      const widestGap = Math.max(...heard.map(gap))

      report.diagnostic(
        `${changes} changes; ${offBeat} of ${starts.length} tones off the beat, ${missing} missing, ` +
          `worst ${Math.max(...errors).toFixed()} ms; ` +
          `playhead over 50 ms out in ${astray} of ${plain.length} other frames, ` +
          `worst of all ${widestGap.toFixed()} ms`,
      )
      assert(act === leaveAlone || changes > seconds / 3, "nothing was changed")
      assert.deepEqual({ offBeat, missing }, { offBeat: 0, missing: 0 })
      assert(astray < plain.length / 100 && widestGap < 250, "the playhead strays from the sound")
    })
  }
}
