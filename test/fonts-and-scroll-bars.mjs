#!/usr/bin/env node
// What README.md promises about windows, with larger fonts and with either kind of scroll bar.
import assert from "node:assert/strict"
import { test } from "node:test"

import { inBrowser } from "./support/chromium.mjs"
import { build, shoot } from "./support/playing.mjs"

const opening = ".board, .goal li, .goal .mark, .shot button, .back, header button"
const ending = ".board, .verdict h3, .verdict .primary"

// A desktop's scroll bar takes up 15 pixels, and a phone's takes none.
async function setUp(tab, { font, hasWideBars = true, hasTouch = false }) {
  await tab.send("Page.setFontSizes", { fontSizes: { standard: font } })
  await tab.send("Emulation.setScrollbarsHidden", { hidden: !hasWideBars })
  await tab.send("Emulation.setTouchEmulationEnabled", { enabled: hasTouch })
}

// This runs in the page, and lists the promises that are broken.
function faults(inView) {
  const found = []
  const check = (selector, fault, isSound) => {
    for (const element of selector ? document.querySelectorAll(selector) : []) {
      const name = element.getAttribute("class") || element.localName
      if (!isSound(element.getBoundingClientRect(), element)) found.push(`${name} ${fault}`)
    }
  }

  const { clientWidth, clientHeight } = document.documentElement
  check("html, main, dialog, .side, .goal, .panel, .vine, .step, .tools, .tool", "scrolls sideways",
    (_, element) => element.scrollWidth <= element.clientWidth)
  check(inView, "is out of view",
    box => box.left >= 0 && box.top >= 0 && box.right <= clientWidth && box.bottom <= clientHeight)
  if (inView.includes(".board")) check(".board", "is small", box => box.height > innerHeight / 2)

  const rows = [...document.querySelectorAll(".vine li")].map(it => it.getBoundingClientRect())
  const middle = box => (box.top + box.bottom) / 2
  for (const [index, row] of rows.entries()) {
    check(`.vine li:nth-child(${index + 1}) .step > *`, "spills out of its row",
      box => row.top <= box.top && box.bottom <= row.bottom)
    check(`.node.row-${index} > circle`, "isn't beside its row",
      box => Math.abs(middle(box) - middle(row)) < 1 && box.right <= row.left)
    if (index >= 3) continue
    check("main, .side, .vine", `has no room for row ${index + 1}`, (box, element) =>
      getComputedStyle(element).display === "contents" || box.height >= row.bottom - rows[0].top)
  }

  return [...new Set(found)]
}

test("puzzle 12 opens in view with a large font, which its story follows", () => inBrowser(async openTab => {
  const tab = await openTab()
  for (const [font, width, height] of [[20, 1024, 768], [24, 1280, 720], [24, 960, 540]]) {
    await tab.resize(width, height)
    const storySizes = []
    for (const size of [16, font]) {
      await setUp(tab, { font: size })
      await tab.visit("/?puzzle=12")
      assert.equal((await tab.texts(".goal li")).length, 7)
      assert.deepEqual(await tab.run(faults, opening), [])
      storySizes.push(await tab.run(() =>
        parseFloat(getComputedStyle(document.querySelector(".story")).fontSize)))
    }

    assert.ok(storySizes[0] < storySizes[1])
  }
}))

test("puzzle 12 fits 320 pixels beside a desktop's scroll bar", () => inBrowser(async openTab => {
  const tab = await openTab()
  await setUp(tab, { font: 16 })
  await tab.resize(320, 568)
  await tab.visit("/?puzzle=12")
  assert.equal(await tab.run(() => document.documentElement.clientWidth), 305)
  assert.deepEqual(await tab.run(faults, ".goal li > *"), [])
  await shoot(tab, 8, 60)
  await shoot(tab, -48.5, 25)
  await tab.run(() => scrollTo(0, 0))
  assert.deepEqual(await tab.run(faults, ".goal li > *"), [])
}))

const browsers = [
  { font: 16 },
  { font: 16, hasTouch: true },
  { font: 19, hasWideBars: false },
  { font: 20, hasTouch: true },
  { font: 24 },
  { font: 24, hasTouch: true, hasWideBars: false },
]

// At a font of 16, these are the smallest windows, and some on each side of where the layout
// changes. They grow with the font.
const edgeWindows = [
  [320, 568], [361, 740], [640, 360], [640, 504], [640, 505], [641, 640], [921, 922], [992, 991],
  [993, 691], [993, 692], [993, 992], [1920, 360],
]

const commonWindows = [[768, 1024], [1024, 768], [1280, 720]]

async function expectFitEverywhere(tab, inWideView) {
  const found = []
  for (const browser of browsers) {
    await setUp(tab, browser)
    const grown = edgeWindows.map(sizes => sizes.map(size => Math.ceil(size * browser.font / 16)))
    for (const [width, height] of [...grown, ...commonWindows]) {
      await tab.resize(width, height)
      const broken = await tab.run(faults, width > height ? inWideView : "")
      if (broken.length > 0) found.push(`${JSON.stringify(browser)} ${width} by ${height}: ${broken}`)
    }
  }

  assert.deepEqual(found, [])
}

test("numbered puzzles fit any window, at any font and with either scroll bar", () => inBrowser(async openTab => {
  const tab = await openTab()

  // These have the longest story, the longest order with someone to be spared, and the longest.
  for (const address of ["/?puzzle=7", "/?street=144", "/?puzzle=12"]) {
    await tab.visit(address)
    await expectFitEverywhere(tab, opening)
  }

  // This puts all nine people in the diagram.
  await shoot(tab, 68, 100)
  await expectFitEverywhere(tab, ".board")
  await tab.click("Start over")
  await shoot(tab, 12, 100)
  await tab.untilShown(".verdict", "Out of order")
  await expectFitEverywhere(tab, ending)
  await tab.click("How to play")
  await expectFitEverywhere(tab, "")
  await tab.visit("/?shared=damaged")
  await expectFitEverywhere(tab, "")
}))

test("so do the fullest puzzle's workshop and trial, and the picker", () => inBrowser(async openTab => {
  const tab = await openTab()
  await tab.visit("/?workshop=1")
  await build(tab, {
    title: "W".repeat(40),
    story: "W".repeat(200),
    places: {
      Ada: [0, 244], Grandma: [0, 180], Ben: [-200, -120], Cleo: [-200, -40], Dev: [-200, 120],
      Elsa: [200, -120], Hank: [200, -40], Iris: [200, 40],
    },
    order: ["Ada", "Ada", "Ada", "Ada"],
    spared: ["Cleo", "Elsa", "Hank", "Iris"],
  })
  await tab.click("Try it")
  await tab.untilShown("#shoot")
  await expectFitEverywhere(tab, opening)
  await shoot(tab, 0, 35)
  await tab.untilShown(".verdict .sharing")
  await expectFitEverywhere(tab, ending)
  await tab.click("Edit")
  await tab.untilShown(".tools")
  await expectFitEverywhere(tab, ".board, .next-step button")
  await tab.click("Puzzles")
  await expectFitEverywhere(tab, "")
}))
