#!/usr/bin/env node
// Undoes typing in ways that page tests can't: from the browser's menus, and after an input method.
import assert from "node:assert/strict"
import { test } from "node:test"
import { withSong } from "./support/chromium.mjs"

const drawn = tab => tab.run(() => new Promise(done => requestAnimationFrame(() => setTimeout(done))))

async function focus(tab, selector) {
  await drawn(tab)
  await tab.run(selector => {
    const element = document.querySelector(selector)
    element.focus()
    element.setSelectionRange?.(element.value.length, element.value.length)
  }, selector)
}

async function write(tab, selector) {
  await tab.click((await tab.points("[role=tab]"))[1])
  await focus(tab, selector)
}

// Gives the text that the field with the focus has afterward.
async function send(tab, method, params) {
  await tab.call(`Input.${method}`, params)
  await drawn(tab)
  return tab.run(() => document.activeElement.value)
}

const press = (tab, options) => send(tab, "dispatchKeyEvent", { type: "keyDown", ...options })
const fromMenu = (tab, command) => press(tab, { key: "F13", commands: [command] })

test("the browser's own Undo and Redo only reach typing since the field was rewritten", async () => {
  await withSong({ melody: "C4 E" }, async tab => {
    await write(tab, "#melody")
    for (const text of " F") await press(tab, { key: text, text })
    assert.equal(await fromMenu(tab, "undo"), "C4 E4")
    assert.equal(await fromMenu(tab, "redo"), "C4 E4 F")

    await focus(tab, ".paper")
    for (const key of ["ArrowRight", "ArrowUp"]) await press(tab, { key })
    await focus(tab, "#melody")
    for (const command of ["undo", "redo"]) assert.equal(await fromMenu(tab, command), "Db4 E4 F4")

    for (const text of " G") await press(tab, { key: text, text })
    for (let i = 0; i < 3; i++) assert.equal(await fromMenu(tab, "undo"), "Db4 E4 F4")
    for (let i = 0; i < 3; i++) assert.equal(await fromMenu(tab, "redo"), "Db4 E4 F4 G")
  })
})

test("a word from an input method is one step, and Ctrl+Z works in another alphabet", async () => {
  await withSong({ melody: "C4 E" }, async tab => {
    await write(tab, "#title")
    for (const text of ["n", "に", "にほ"]) {
      const end = text.length
      await send(tab, "imeSetComposition", { text, selectionStart: end, selectionEnd: end })
    }

    assert.equal(await send(tab, "insertText", { text: "日本" }), "Test日本")
    const z = { key: "я", code: "KeyZ", windowsVirtualKeyCode: 90 }
    assert.equal(await press(tab, { ...z, modifiers: 2 }), "Test")
    assert.equal(await press(tab, { ...z, modifiers: 10 }), "Test日本")
  })
})
