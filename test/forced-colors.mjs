#!/usr/bin/env node
// What can still be told apart when the system chooses the colors.
import assert from "node:assert/strict"
import { test } from "node:test"

import { inBrowser } from "./support/chromium.mjs"
import { build, shoot } from "./support/playing.mjs"

const setTheme = (tab, scheme, forcedColors) => tab.send("Emulation.setEmulatedMedia", {
  features: [
    { name: "prefers-color-scheme", value: scheme },
    { name: "forced-colors", value: forcedColors },
  ],
})

// Each row of stars by its shapes alone, such as "★★☆".
const starsIn = (tab, part) => tab.run(part =>
  [...document.querySelectorAll(`${part} .stars`)].map(row =>
    [...row.querySelectorAll("path")]
      .map(star => getComputedStyle(star).fill === "none" ? "☆" : "★").join("")), part)

for (const scheme of ["light", "dark"]) {
  test(`only earned stars are solid in ${scheme} forced colors`, () => inBrowser(async openTab => {
    const tab = await openTab()
    await setTheme(tab, scheme, "active")
    await tab.visit("/")
    await tab.click("Puzzles")
    assert.deepEqual(await starsIn(tab, ".picker"), Array(12).fill("☆☆☆"))
    await tab.click("Close")
    await shoot(tab, 0, 5)
    await shoot(tab, -18, 30)
    assert.deepEqual(await starsIn(tab, ".verdict"), ["★★☆"])
    assert.deepEqual(await starsIn(tab, ".caption"), ["★★☆"])
    await tab.click("Puzzles")
    assert.deepEqual(await starsIn(tab, ".picker"), ["★★☆", ...Array(11).fill("☆☆☆")])
  }))
}

// This runs in the page, and lists the words whose contrast is under WCAG's 4.5 to 1. It leaves out
// the street, which is a picture, and controls that are disabled.
function faintWords() {
  const pen = new OffscreenCanvas(1, 1).getContext("2d", { willReadFrequently: true })
  const luminanceOf = layers => {
    for (const color of layers) {
      pen.fillStyle = color
      pen.fillRect(0, 0, 1, 1)
    }

    const [red, green, blue] = [...pen.getImageData(0, 0, 1, 1).data]
      .map(level => level <= 10 ? level / 3294 : (level / 269 + 0.0521) ** 2.4)
    return 0.2126 * red + 0.7152 * green + 0.0722 * blue
  }

  const backgroundsOf = element =>
    element ? [...backgroundsOf(element.parentElement), getComputedStyle(element).backgroundColor] : []

  return [...document.querySelectorAll("body :not(svg *, :disabled, .sr-only)")].filter(element => {
    if (![...element.childNodes].some(node => node instanceof Text && node.data.trim())) return false
    const layers = backgroundsOf(element)
    const [paper, ink] = [layers, [...layers, getComputedStyle(element).color]].map(luminanceOf)
    return (Math.max(paper, ink) + 0.05) / (Math.min(paper, ink) + 0.05) < 4.5
  }).map(element => element.textContent)
}

test("on each screen, stars match their labels in any theme, and forced colors hide no words", () => inBrowser(async openTab => {
  const [tab, found] = [await openTab(), new Set()]

  async function inspect() {
    for (const scheme of ["light", "dark"]) {
      for (const forcedColors of ["none", "active"]) {
        await setTheme(tab, scheme, forcedColors)
        const labels = await tab.run(() => [...document.querySelectorAll(".stars")].map(it => it.ariaLabel))
        for (const [index, drawn] of (await starsIn(tab, "body")).entries()) {
          const earned = "★".repeat(parseInt(labels[index])).padEnd(3, "☆")
          if (drawn !== earned) found.add(`${labels[index]} are drawn as ${drawn}`)
        }
      }

      await tab.until(() => !document.getAnimations().some(it => it instanceof CSSTransition))
      for (const words of await tab.run(faintWords)) found.add(`"${words}" is faint in ${scheme}`)
    }
  }

  await tab.visit("/")
  await tab.click("Show me how")
  await tab.click("Shoot")
  await tab.untilShown(".verdict .stars")
  await tab.click("Puzzles")
  await inspect()
  await tab.click("Make a puzzle")
  await build(tab, { title: "Mine", places: { Ada: [0, 100], Ben: [150, 0] }, order: ["Ada"], spared: ["Ben"] })
  await tab.click("Puzzles")
  await inspect()
  await tab.click("Close")
  await tab.click("Try it")
  await tab.click("How to play")
  await inspect()
  assert.deepEqual([...found], [])
}))
