#!/usr/bin/env node
// What README.md promises about windows, with larger fonts and with either kind of scroll bar.
import assert from "node:assert/strict"
import { test } from "node:test"

import { inBrowser } from "./support/chromium.mjs"
import { shoot } from "./support/playing.mjs"

const opening = ".board, .goal li, .goal .mark, #shoot, header button"

// A desktop's scroll bar takes up 15 pixels, and a phone's takes none.
async function setUp(tab, { font, hasWideBars = true, hasTouch = false }) {
  await tab.send("Page.setFontSizes", { fontSizes: { standard: font } })
  await tab.send("Emulation.setScrollbarsHidden", { hidden: !hasWideBars })
  await tab.send("Emulation.setTouchEmulationEnabled", { enabled: hasTouch })
}

// This runs in the page, and lists the promises that are broken.
function faults(inView) {
  const found = []
  const check = (selector, fault, isSound) => {
    for (const element of selector ? document.querySelectorAll(selector) : []) {
      const name = element.getAttribute("class") || element.localName
      if (!isSound(element.getBoundingClientRect(), element)) found.push(`${name} ${fault}`)
    }
  }

  const { clientWidth, clientHeight } = document.documentElement
  check("html, main, .side, .goal, .shot, .vine", "scrolls sideways",
    (_, element) => element.scrollWidth <= element.clientWidth)
  check(inView, "is out of view",
    box => box.left >= 0 && box.top >= 0 && box.right <= clientWidth && box.bottom <= clientHeight)
  return found
}

test("puzzle 12 opens in view with a large font, which its story follows", () => inBrowser(async openTab => {
  const tab = await openTab()
  for (const [font, width, height] of [[20, 1024, 768], [24, 1280, 720], [24, 960, 540]]) {
    await tab.resize(width, height)
    const storySizes = []
    for (const size of [16, font]) {
      await setUp(tab, { font: size })
      await tab.visit("/?puzzle=12")
      assert.equal((await tab.texts(".goal li")).length, 7)
      assert.deepEqual(await tab.run(faults, opening), [])
      storySizes.push(await tab.run(() =>
        parseFloat(getComputedStyle(document.querySelector(".story")).fontSize)))
    }

    assert.ok(storySizes[0] < storySizes[1])
  }
}))

test("puzzle 12 fits 320 pixels beside a desktop's scroll bar", () => inBrowser(async openTab => {
  const tab = await openTab()
  await setUp(tab, { font: 16 })
  await tab.resize(320, 568)
  await tab.visit("/?puzzle=12")
  assert.equal(await tab.run(() => document.documentElement.clientWidth), 305)
  assert.deepEqual(await tab.run(faults, ".goal li > *"), [])
  await shoot(tab, 8, 60)
  await shoot(tab, -48.5, 25)
  await tab.run(() => scrollTo(0, 0))
  assert.deepEqual(await tab.run(faults, ".goal li > *"), [])
}))
