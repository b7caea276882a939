// Records what the page's synthesizer puts out, and finds tones in it. Times are in seconds.
import { setTimeout as sleep } from "node:timers/promises"
import { withSong } from "./chromium.mjs"

const sampleRate = 44_100

// Plays a song, and gives the sound from its first audible sample on. Each of `stalls` keeps the
// page busy `from` one time `to` another, counted from its first tone. One with a `scale` ends by
// picking that, and the browser then takes until `drawnAt` to draw it.
export function record(song, seconds, stalls = []) {
  return withSong(song, async tab => {
    await tab.run(replaceSoundCard, sampleRate, seconds + 1)
    await tab.run(planStalls, stalls)
    await tab.pressPlay()
    await sleep(seconds * 1000)
    const samples = await tab.run(async () => [...(await tape.startRendering()).getChannelData(0)])
    const first = samples.findIndex(sample => Math.abs(sample) > 0.001)
    if (first < 0) throw new Error("the page made no sound")
    return new Recording(samples.slice(first))
  })
}

// This runs in the page, which then builds its own nodes in a context that renders to memory.
function replaceSoundCard(sampleRate, seconds) {
  window.AudioContext = function () {
    const began = performance.now()
    window.tape = new OfflineAudioContext(1, sampleRate * seconds, sampleRate)
    return Object.defineProperties(tape, {
      state: { value: "running" },
      currentTime: { get: () => (performance.now() - began) / 1000 },
    })
  }
}

// This runs in the page too.
function planStalls(stalls) {
  const start = OscillatorNode.prototype.start
  OscillatorNode.prototype.start = function (time) {
    start.call(this, time)
    const workUntil = end => {
      while (tape.currentTime < time + end);
    }

    // No timer runs between the callbacks of one frame.
    const stall = ({ to, scale, drawnAt }) => {
      if (!scale) return workUntil(to)
      const choice = [...document.querySelectorAll(".choice")].find(it => it.textContent === scale)
      requestAnimationFrame(() => workUntil(to))
      requestAnimationFrame(() => choice.click())
      requestAnimationFrame(() => workUntil(drawnAt))
    }

    for (const planned of stalls.splice(0)) {
      setTimeout(stall, (time + planned.from - tape.currentTime) * 1000, planned)
    }
  }
}

class Recording {
  constructor(samples) {
    this.samples = samples
  }

  // The amplitude of one frequency, in a Hann window around a time.
  level(hertz, time, width = 0.04) {
    const size = Math.round(width * sampleRate)
    const first = Math.round(time * sampleRate - size / 2)
    let real = 0
    let imaginary = 0
    for (let i = 0; i < size; i++) {
      const sample = (this.samples[first + i] ?? 0) * Math.sin((Math.PI * i) / size) ** 2
      real += sample * Math.cos((2 * Math.PI * hertz * i) / sampleRate)
      imaginary += sample * Math.sin((2 * Math.PI * hertz * i) / sampleRate)
    }

    return (4 * Math.hypot(real, imaginary)) / size
  }

  // The one tone of about this frequency between two times. It starts as it swells, and it ends
  // where its slow decay gives way to a quick one.
  tone(hertz, from, to) {
    const level = time => this.level(hertz, time)
    const times = steps(from, to, 0.002)
    const peak = Math.max(...times.map(level))
    const start = times.find(time => level(time) > 0.3 * peak)
    const end = times.find(time => time > start && level(time + 0.02) < 0.8 * level(time))

    const offsets = steps(-100, 100, 2)
    const levels = offsets.map(cents => this.level(hertz * 2 ** (cents / 1200), start + 0.1, 0.2))
    return { start, end, peak, centsOff: offsets[levels.indexOf(Math.max(...levels))] }
  }

  // The largest sample between two times.
  loudest(from, to) {
    const samples = this.samples.slice(from * sampleRate, to * sampleRate)
    return samples.reduce((most, sample) => Math.max(most, Math.abs(sample)), 0)
  }
}

function steps(from, to, step) {
  return Array.from({ length: (to - from) / step + 1 }, (_, i) => from + i * step)
}
