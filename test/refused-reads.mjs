#!/usr/bin/env node
// What happens to a player's puzzles when the browser refuses to read them.
import assert from "node:assert/strict"
import { test } from "node:test"

import { inBrowser } from "./support/chromium.mjs"
import { build, shoot, theLine } from "./support/playing.mjs"

const notice = "Your puzzles couldn’t be read"

async function openFaultyTab(openTab) {
  const tab = await openTab()
  await tab.runBeforeEachPage(() => {
    for (const [owner, call] of [[IDBFactory, "open"], [IDBDatabase, "transaction"]]) {
      const real = owner.prototype[call]
      owner.prototype[call] = function (...values) {
        if (![call, "everything"].includes(sessionStorage.refused)) return real.apply(this, values)
        if (sessionStorage.refused === call) delete sessionStorage.refused
        throw new DOMException("Refused by the test", "UnknownError")
      }
    }
  })
  return tab
}

// These outlast a reload.
const refuseNext = (tab, call) => tab.run(call => { sessionStorage.refused = call }, call)
const refuseEverything = tab => refuseNext(tab, "everything")
const allowEverything = tab => tab.run(() => { delete sessionStorage.refused })

// The page objects to being closed until its changes are on disk.
const untilSaved = tab =>
  tab.until(() => dispatchEvent(new Event("beforeunload", { cancelable: true })))

async function linkIn(tab) {
  await tab.untilShown(".sharing input")
  return tab.run(() => document.querySelector(".sharing input").value)
}

// Leaves the workshop open, and gives the puzzle's link.
async function winTheLine(tab) {
  await tab.visit("/?workshop=1")
  await build(tab, { ...theLine, title: "Precious" })
  await tab.click("Try it")
  await shoot(tab, 0, 30)
  await tab.click("Edit")
  await untilSaved(tab)
  return linkIn(tab)
}

async function listedAfterReload(tab) {
  await untilSaved(tab)
  await tab.visit("/?workshop=1")
  await tab.click("Puzzles")
  await tab.untilShown(".mine li")
  return tab.texts(".mine b, .mine small")
}

test("a refused read is reported, costs no puzzle, and can be tried again", () => inBrowser(async openTab => {
  const tab = await openFaultyTab(openTab)
  const link = await winTheLine(tab)
  await refuseNext(tab, "open")
  await tab.visit("/?workshop=1")
  await tab.untilShown("main h2")
  const headings = await tab.texts("main h2")
  if ((await tab.texts("main input")).length > 0) await tab.type("Title", "x")
  assert.deepEqual(await listedAfterReload(tab), ["Precious", "Par 1"])
  assert.equal(await linkIn(tab), link)
  assert.deepEqual(headings, [notice])

  await refuseNext(tab, "open")
  await tab.visit("/?workshop=1")
  await tab.click("Puzzles")
  await tab.untilShown("dialog", notice)
  assert.deepEqual(await tab.texts(".none-yet"), [])
  await tab.click("Try again")
  await tab.untilShown(".mine b", "Precious")
  assert.equal(await linkIn(tab), link)
}))

test("the workshop and a trial each wait at their own address until a read works", () => inBrowser(async openTab => {
  const tab = await openFaultyTab(openTab)
  await winTheLine(tab)
  for (const call of ["open", "transaction"]) {
    for (const [address, caption] of [["?workshop=1", "Workshop"], ["?try=1", "Trying"]]) {
      await refuseNext(tab, call)
      await tab.visit(`/${address}`)
      await tab.untilShown("main h2", notice)
      await refuseNext(tab, call)
      await tab.click("Try again")
      await tab.until(() => !sessionStorage.refused)
      assert.deepEqual(await tab.texts("main :is(h2, input, button)"), [notice, "Try again"])
      await tab.click("Try again")
      await tab.untilShown(".caption", `${caption} · Par 1`)
      assert.equal(await tab.run(() => location.search), address)
    }
  }
}))

test("a new puzzle waits until a read works, and then opens empty", () => inBrowser(async openTab => {
  const tab = await openFaultyTab(openTab)
  await tab.visit("/?puzzle=1")
  await refuseEverything(tab)
  await tab.visit("/")
  await tab.click("Puzzles")
  await tab.click("Make a puzzle")
  await tab.untilShown("main h2", notice)
  const address = await tab.run(() => location.search)
  assert.match(address, /^\?workshop=/)
  await allowEverything(tab)
  await tab.click("Try again")
  await tab.untilShown(".caption", "Workshop · Not won yet")
  assert.deepEqual(await tab.texts(".board .name"), ["Gus"])
  assert.equal(await tab.run(() => location.search), address)
  await tab.click("Puzzles")
  await tab.untilShown(".none-yet")
  assert.deepEqual(await tab.texts(".mine li"), [])
}))

test("numbered puzzles and links play without my puzzles", () => inBrowser(async openTab => {
  const tab = await openFaultyTab(openTab)
  for (const address of ["?puzzle=1", new URL(await winTheLine(tab)).search]) {
    await refuseNext(tab, "open")
    await tab.visit(`/${address}`)
    await tab.click("Show me how")
    await tab.click("Shoot")
    await tab.untilShown(".verdict [aria-label='3 of 3 stars']")
  }

  assert.deepEqual(await listedAfterReload(tab), ["Precious", "Par 1"])
}))

test("a tab that couldn't read another's edit doesn't undo it or delete it", () => inBrowser(async openTab => {
  const [tab, other] = [await openFaultyTab(openTab), await openTab()]
  await winTheLine(tab)
  await other.visit("/?workshop=1")
  await tab.click("Devat home")
  await tab.click("Puzzles")
  await tab.click("Delete Precious")
  await tab.untilShown("dialog.confirm[open]")
  await refuseNext(tab, "transaction")
  await other.type("Title", "Dearer")
  await tab.untilShown("main h2", notice)
  await tab.until(() => !document.querySelector("dialog.confirm[open]"))

  // A change to some other puzzle sets off a read that works, and that has to take in both.
  await other.visit("/?workshop=2")
  await other.type("Title", "Second")
  await tab.click("Close")
  await tab.untilShown("main h2", "Dearer")
  await refuseNext(tab, "transaction")
  await other.type("Title", "Third")
  await tab.click("Try again")
  await tab.type("Story", "x")
  assert.deepEqual(await tab.texts(".neighbor[aria-pressed=true] b"), ["Dev"])
  await tab.click("Puzzles")
  await tab.untilShown(".mine b", "Third")
  assert.deepEqual(await listedAfterReload(tab), ["Third", "Not won yet", "Dearer", "Par 1"])
}))
