#!/usr/bin/env node
// What happens to a player's puzzles when the browser refuses to read them.
import assert from "node:assert/strict"
import { test } from "node:test"

import { inBrowser } from "./support/chromium.mjs"
import { build, shoot } from "./support/playing.mjs"

const notice = "Your puzzles couldn’t be read"

const theLine = {
  title: "Precious",
  places: { Ada: [0, 100], Ben: [0, -100], Cleo: [150, 0] },
  order: ["Ada", "Ben"],
  spared: ["Cleo"],
}

async function openFaultyTab(openTab) {
  const tab = await openTab()
  await tab.runBeforeEachPage(() => {
    for (const [owner, call] of [[IDBFactory, "open"], [IDBDatabase, "transaction"]]) {
      const real = owner.prototype[call]
      owner.prototype[call] = function (...values) {
        if (sessionStorage.refused !== call) return real.apply(this, values)
        delete sessionStorage.refused
        throw new DOMException("Refused by the test", "UnknownError")
      }
    }
  })
  return tab
}

// This outlasts a reload.
const refuseNext = (tab, call) => tab.run(call => { sessionStorage.refused = call }, call)

// The page objects to being closed until its changes are on disk.
const untilSaved = tab =>
  tab.until(() => dispatchEvent(new Event("beforeunload", { cancelable: true })))

async function linkIn(tab) {
  await tab.untilShown(".sharing input")
  return tab.run(() => document.querySelector(".sharing input").value)
}

// Leaves the workshop open, and gives the puzzle's link.
async function winTheLine(tab) {
  await tab.visit("/?workshop=1")
  await build(tab, theLine)
  await tab.click("Try it")
  await shoot(tab, 0, 30)
  await tab.click("Edit")
  await untilSaved(tab)
  return linkIn(tab)
}

async function listedAfterReload(tab) {
  await untilSaved(tab)
  await tab.visit("/?workshop=1")
  await tab.click("Puzzles")
  await tab.untilShown(".mine li")
  return tab.texts(".mine b, .mine small")
}

test("a refused read is reported, costs no puzzle, and can be tried again", () => inBrowser(async openTab => {
  const tab = await openFaultyTab(openTab)
  const link = await winTheLine(tab)
  await refuseNext(tab, "open")
  await tab.visit("/?workshop=1")
  await tab.untilShown("main h2")
  const headings = await tab.texts("main h2")
  if ((await tab.texts("main input")).length > 0) await tab.type("Title", "x")
  assert.deepEqual(await listedAfterReload(tab), ["Precious", "Par 1"])
  assert.equal(await linkIn(tab), link)
  assert.deepEqual(headings, [notice])

  await refuseNext(tab, "open")
  await tab.visit("/?workshop=1")
  await tab.click("Puzzles")
  await tab.untilShown("dialog", notice)
  assert.deepEqual(await tab.texts(".none-yet"), [])
  await tab.click("Try again")
  await tab.untilShown(".mine b", "Precious")
  assert.equal(await linkIn(tab), link)
}))

test("the workshop and a trial each wait at their own address until a read works", () => inBrowser(async openTab => {
  const tab = await openFaultyTab(openTab)
  await winTheLine(tab)
  for (const call of ["open", "transaction"]) {
    for (const [address, caption] of [["?workshop=1", "Workshop"], ["?try=1", "Trying"]]) {
      await refuseNext(tab, call)
      await tab.visit(`/${address}`)
      await tab.untilShown("main h2", notice)
      await refuseNext(tab, call)
      await tab.click("Try again")
      await tab.until(() => !sessionStorage.refused)
      assert.deepEqual(await tab.texts("main :is(h2, input, button)"), [notice, "Try again"])
      await tab.click("Try again")
      await tab.untilShown(".caption", `${caption} · Par 1`)
      assert.equal(await tab.run(() => location.search), address)
    }
  }
}))

test("numbered puzzles and links play without my puzzles", () => inBrowser(async openTab => {
  const tab = await openFaultyTab(openTab)
  for (const address of ["?puzzle=1", new URL(await winTheLine(tab)).search]) {
    await refuseNext(tab, "open")
    await tab.visit(`/${address}`)
    await tab.click("Show me how")
    await tab.click("Shoot")
    await tab.untilShown(".verdict [aria-label='3 of 3 stars']")
  }

  assert.deepEqual(await listedAfterReload(tab), ["Precious", "Par 1"])
}))

test("a tab that couldn't read another's edit doesn't undo it or delete it", () => inBrowser(async openTab => {
  const [tab, other] = [await openFaultyTab(openTab), await openTab()]
  await winTheLine(tab)
  await other.visit("/?workshop=1")
  await tab.click("Puzzles")
  await tab.click("Delete Precious")
  await tab.untilShown("dialog.confirm[open]")
  await refuseNext(tab, "transaction")
  await other.type("Title", "Dearer")
  await tab.untilShown("main h2", notice)
  await tab.until(() => !document.querySelector("dialog.confirm[open]"))

  // A change to some other puzzle sets off a read that works, and that has to take in both.
  await other.visit("/?workshop=2")
  await other.type("Title", "Second")
  await tab.click("Close")
  await tab.untilShown("main h2", "Dearer")
  await refuseNext(tab, "transaction")
  await other.type("Title", "Third")
  await tab.click("Try again")
  await tab.type("Story", "x")
  await tab.click("Puzzles")
  await tab.untilShown(".mine b", "Third")
  assert.deepEqual(await listedAfterReload(tab), ["Third", "Not won yet", "Dearer", "Par 1"])
}))
