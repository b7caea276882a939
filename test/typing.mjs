#!/usr/bin/env node
// Undoes typing in ways that page tests can't: from the browser's menus, and after an input method.
import assert from "node:assert/strict"
import { test } from "node:test"
import { ctrl, shift, withSong } from "./support/chromium.mjs"

async function focus(tab, selector) {
  await tab.drawn()
  await tab.run(selector => {
    const element = document.querySelector(selector)
    element.focus()
    element.setSelectionRange?.(element.value.length, element.value.length)
  }, selector)
}

async function write(tab, selector) {
  await tab.click((await tab.points("[role=tab]"))[1])
  await focus(tab, selector)
}

// Gives the text that the field with the focus has, once some input has been sent and drawn.
async function textAfter(tab, input) {
  await input
  await tab.drawn()
  return tab.run(() => document.activeElement.value)
}

async function type(tab, keys) {
  for (const text of keys) await textAfter(tab, tab.press(text, { text }))
}

const fromMenu = (tab, command) => textAfter(tab, tab.press("F13", { commands: [command] }))

test("the browser's own Undo and Redo only reach typing since the field was rewritten", async () => {
  await withSong({ melody: "C4 E" }, async tab => {
    await write(tab, "#melody")
    await type(tab, " F")
    assert.equal(await fromMenu(tab, "undo"), "C4 E4")
    assert.equal(await fromMenu(tab, "redo"), "C4 E4 F")

    await focus(tab, ".paper")
    for (const key of ["ArrowRight", "ArrowUp"]) await textAfter(tab, tab.press(key))
    await focus(tab, "#melody")
    for (const command of ["undo", "redo"]) assert.equal(await fromMenu(tab, command), "Db4 E4 F4")

    await type(tab, " G")
    for (let i = 0; i < 3; i++) assert.equal(await fromMenu(tab, "undo"), "Db4 E4 F4")
    for (let i = 0; i < 3; i++) assert.equal(await fromMenu(tab, "redo"), "Db4 E4 F4 G")
  })
})

test("a word from an input method is one step, and Ctrl+Z works in another alphabet", async () => {
  await withSong({ melody: "C4 E" }, async tab => {
    await write(tab, "#title")
    for (const text of ["n", "に", "にほ"]) {
      const composition = { text, selectionStart: text.length, selectionEnd: text.length }
      await textAfter(tab, tab.call("Input.imeSetComposition", composition))
    }

    assert.equal(await textAfter(tab, tab.call("Input.insertText", { text: "日本" })), "Test日本")
    const z = { code: "KeyZ", windowsVirtualKeyCode: 90 }
    assert.equal(await textAfter(tab, tab.press("я", { ...z, modifiers: ctrl })), "Test")
    assert.equal(await textAfter(tab, tab.press("я", { ...z, modifiers: ctrl | shift })), "Test日本")
  })
})
