#!/usr/bin/env node
// Only the main mouse button drags. Each test ends by making the same drag with that button, which
// shows that the drag was in the right place.
import assert from "node:assert/strict"
import { test } from "node:test"

import { inBrowser } from "./support/chromium.mjs"
import { build, shoot, theLine } from "./support/playing.mjs"

// Drags from one place on the street to another, and lets go.
async function drag(tab, button, from, to) {
  for (const [type, place] of [["mousePressed", from], ["mouseMoved", to], ["mouseReleased", to]]) {
    const { x, y } = await tab.run(place =>
      new DOMPoint(...place).matrixTransform(document.querySelector(".board").getScreenCTM()).toJSON(), place)
    await tab.send("Input.dispatchMouseEvent", { type, button, x, y, clickCount: 1 })
  }
}

async function openDesktop(openTab, address) {
  const tab = await openTab()
  await tab.resize(1280, 800)

  // The browser's own menu would take the rest of the drag, and the page wouldn't be tested.
  await tab.runBeforeEachPage(() => addEventListener("contextmenu", event => event.preventDefault()))
  await tab.visit(address)
  return tab
}

test("a drag with the right button doesn't aim or shoot", () => inBrowser(async openTab => {
  const tab = await openDesktop(openTab, "/?puzzle=1")
  await drag(tab, "right", [200, 100], [0, 100])
  assert.deepEqual(await tab.texts(".figure, .shots-left"), ["0.0°", "40%", "3 shots left"])
  await drag(tab, "left", [200, 100], [0, 100])
  assert.deepEqual(await tab.texts(".figure, .shots-left"), ["90.0°", "100%", "2 shots left"])
}))

test("a drag with the right button moves nobody in the workshop", () => inBrowser(async openTab => {
  const tab = await openDesktop(openTab, "/?workshop=1")
  await build(tab, theLine)
  await tab.click("Try it")
  await shoot(tab, 0, 30)
  await tab.click("Edit")
  await tab.untilShown(".tools")
  await drag(tab, "right", [0, -100], [-100, -100])
  assert.deepEqual(await tab.texts(".caption, #choose-ben small"), ["Workshop · Par 1", "0, -100"])
  await drag(tab, "left", [0, -100], [-100, -100])
  assert.deepEqual(await tab.texts(".caption, #choose-ben small"), ["Workshop · Not won yet", "-100, -100"])
}))
