#!/usr/bin/env node
// Opens the largest MIDI files that the page allows, from the title's menu, with a real pointer.
import assert from "node:assert/strict"
import { mkdtemp, rm, writeFile } from "node:fs/promises"
import { tmpdir } from "node:os"
import { join } from "node:path"
import { test } from "node:test"
import { setTimeout as sleep } from "node:timers/promises"
import { ctrl, withSong } from "./support/chromium.mjs"

const mostBytes = 2 * 1024 * 1024

function chunk(kind, bytes) {
  const head = Buffer.from(`${kind}....`)
  head.writeUInt32BE(bytes.length, 4)
  return Buffer.concat([head, Buffer.from(bytes)])
}

// There are 12 pulses to a quarter note.
function fileOf(tracks) {
  const header = chunk("MThd", [0, 1, tracks.length >> 8, tracks.length & 255, 0, 12])
  return Buffer.concat([header, ...tracks.map(events => chunk("MTrk", events))])
}

// One track that's as long as it can be. `bytesAt` leaves out the status, which is always a note-on.
function fullTrack(bytesAt) {
  const events = [0, 0x90, 60, 0]
  for (let i = 0; events.length + bytesAt(i).length <= mostBytes - 22; i++) events.push(...bytesAt(i))
  return fileOf([events])
}

const parts = Array.from({ length: 15 }, (_, i) => [0, 0x90 + (i < 9 ? i : i + 1), 60 + i, 64]).flat()

const files = [
  {
    name: "a note on every twelfth",
    file: fullTrack(i => [0, 48 + (i % 49), 64, 1, 48 + (i % 49), 0]),
    summary: "20 bars of 4 beats at tempo 120, with 960 melody notes",
  },
  {
    name: "notes that are never released",
    file: fullTrack(i => [i > 0 && i % 256 === 0 ? 12 : 0, i % 97, 64]),
    summary: "60 bars of 4 beats at tempo 120, with 240 melody notes",
  },
  {
    name: "the most parts",
    file: fileOf(Array.from({ length: Math.floor((mostBytes - 14) / 68) }, () => parts)),
    summary: "1 bar of 4 beats at tempo 120, with 1 melody note",
  },
]

async function clickOn(tab, selector, text = "") {
  const index = await tab.run(
    (selector, text) => [...document.querySelectorAll(selector)].findIndex(it => it.textContent.includes(text)),
    selector,
    text,
  )

  await tab.click((await tab.points(selector))[index])
}

async function textOnceShown(tab, selector) {
  for (let tries = 0; tries < 600; tries++) {
    const text = await tab.run(selector => document.querySelector(selector)?.textContent, selector)
    if (text) return text
    await sleep(50)
  }

  assert.fail(`${selector} never showed`)
}

async function choose(tab, path) {
  await tab.call("Page.enable")
  await tab.call("Page.setInterceptFileChooserDialog", { enabled: true })
  await tab.run(() => {
    document.querySelector("#midi-file").onclick = () => (window.mayChoose = navigator.userActivation.isActive)
  })

  await clickOn(tab, ".tune")
  await textOnceShown(tab, "[role=menu]")
  await clickOn(tab, "[role=menuitem]", "Open a MIDI file")
  assert(await tab.run(() => window.mayChoose), "the menu didn't open the file chooser")
  const { result } = await tab.call("Runtime.evaluate", { expression: "document.querySelector('#midi-file')" })
  await tab.call("DOM.setFileInputFiles", { objectId: result.objectId, files: [path] })
}

for (const { name, file, summary } of files) {
  test(`2 MB of ${name} opens, and the keys undo that at once`, async report => {
    assert(mostBytes - 100 < file.length && file.length <= mostBytes)
    const folder = await mkdtemp(join(tmpdir(), "same-tune-"))
    report.after(() => rm(folder, { recursive: true }))
    await writeFile(join(folder, "Large.mid"), file)
    await withSong({ melody: "C4 D E" }, async tab => {
      const began = Date.now()
      await choose(tab, join(folder, "Large.mid"))
      assert.equal(await textOnceShown(tab, "dialog .summary p"), summary)
      const shown = Date.now()
      await clickOn(tab, "dialog [type=checkbox]")
      await textOnceShown(tab, "dialog .summary p")
      report.diagnostic(`shown in ${shown - began} ms, and changed in ${Date.now() - shown} ms`)

      await clickOn(tab, "dialog button", "Use this tune")
      assert.equal(await textOnceShown(tab, ".page:not(:has(dialog)) .tune"), "Large")
      await tab.press("z", { code: "KeyZ", modifiers: ctrl })
      assert.equal(await textOnceShown(tab, ".page:has([aria-label=Redo]:enabled) .tune"), "Test")
    })
  })
}

test("text that's pasted along with a picture is left to its field", () =>
  withSong({ melody: "C4" }, async tab => {
    await clickOn(tab, "[role=tab]", "Write a tune")
    await textOnceShown(tab, "#help-melody")
    const isLeftAlone = await tab.run(() => {
      const clipboardData = new DataTransfer()
      clipboardData.setData("text/plain", "D E")
      clipboardData.items.add(new File(["…"], "image.png", { type: "image/png" }))
      const paste = new ClipboardEvent("paste", { clipboardData, bubbles: true, cancelable: true })
      return document.querySelector("textarea").dispatchEvent(paste)
    })

    assert(isLeftAlone)
  }))
