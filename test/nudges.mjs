#!/usr/bin/env node
// Opens links with the most nudges that a song can have, in the built page.
import assert from "node:assert/strict"
import { test } from "node:test"
import { ctrl, shift, withSong } from "./support/chromium.mjs"

// In eight Blues verses, the first `count` of 960 Fs are nudged to G♭.
function repeatedNotes(count) {
  return {
    melody: "F4:1/4 ".repeat(960),
    verses: Array(8).fill([0, 3, 5, 6, 7, 10]),
    nudges: Array(8).fill(Array.from({ length: count }, (_, note) => [note, 66])),
    stet_version: 2,
  }
}

async function marked(tab) {
  await tab.drawn()
  return tab.run(() => [...document.querySelectorAll(".nudged")].map(note => note.textContent))
}

test("every note of every verse can be nudged, and one key moves 960", async report => {
  await withSong(repeatedNotes(960), async tab => {
    assert.deepEqual(await marked(tab), Array(960).fill("G♭"))
    await tab.run(() => document.querySelector(".played").focus())
    await tab.press("ArrowRight")
    await tab.drawn()
    const began = Date.now()
    await tab.press("ArrowUp")
    assert.deepEqual(await marked(tab), Array(960).fill("G"))
    report.diagnostic(`the nudge took ${Date.now() - began} ms`)
  })
})

test("if the last repeat isn't nudged, the link opens without any, and says why", async () => {
  await withSong(repeatedNotes(959), async tab => {
    assert.deepEqual(await marked(tab), [])
    assert.match(await tab.run(() => document.body.innerText), /Verse 8 can't keep 959 nudges/)
  })
})

test("typing keeps them all or clears them all, and Ctrl+Z brings them all back", async report => {
  await withSong(repeatedNotes(960), async tab => {
    const saved = () => tab.run(() => localStorage.library)
    const says = words => tab.run(words => document.body.innerText.includes(words), words)
    const timeKey = async (key, options) => {
      const began = Date.now()
      await tab.press(key, options)
      await tab.drawn()
      report.diagnostic(`"${key}" took ${Date.now() - began} ms`)
    }

    const before = await saved()
    assert(before.length > 7680)
    await tab.click((await tab.points("[role=tab]"))[1])
    await tab.drawn()
    await tab.run(() => document.querySelector("textarea").focus())
    await timeKey("Home", { windowsVirtualKeyCode: 36, modifiers: ctrl })
    await timeKey(" ", { text: " " })
    assert.equal(await saved(), before)
    await tab.run(() => document.querySelector("textarea").setSelectionRange(1, 2))
    await timeKey("D", { text: "D" })
    assert(await says("your 7680 nudges were cleared"))
    await timeKey("z", { windowsVirtualKeyCode: 90, modifiers: ctrl })
    assert.equal(await saved(), before)
    assert(!(await says("cleared")))
    await timeKey("Z", { windowsVirtualKeyCode: 90, modifiers: ctrl | shift })
    assert(await says("your 7680 nudges were cleared"))
    await timeKey("z", { windowsVirtualKeyCode: 90, modifiers: ctrl })
    assert.equal(await saved(), before)
  })
})
