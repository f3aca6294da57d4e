#!/usr/bin/env node
// What can still be told apart when the system chooses the colors.
import assert from "node:assert/strict"
import { test } from "node:test"

import { inBrowser } from "./support/chromium.mjs"
import { shoot } from "./support/playing.mjs"

const setTheme = (tab, scheme, forcedColors) => tab.send("Emulation.setEmulatedMedia", {
  features: [
    { name: "prefers-color-scheme", value: scheme },
    { name: "forced-colors", value: forcedColors },
  ],
})

// Each row of stars by its shapes alone, such as "★★☆".
const starsIn = (tab, part) => tab.run(part =>
  [...document.querySelectorAll(`${part} .stars`)].map(row =>
    [...row.querySelectorAll("path")]
      .map(star => getComputedStyle(star).fill === "none" ? "☆" : "★").join("")), part)

for (const scheme of ["light", "dark"]) {
  test(`only earned stars are solid in ${scheme} forced colors`, () => inBrowser(async openTab => {
    const tab = await openTab()
    await setTheme(tab, scheme, "active")
    await tab.visit("/")
    await tab.click("Puzzles")
    assert.deepEqual(await starsIn(tab, ".picker"), Array(12).fill("☆☆☆"))
    await tab.click("Close")
    await shoot(tab, 0, 5)
    await shoot(tab, -18, 30)
    assert.deepEqual(await starsIn(tab, ".verdict"), ["★★☆"])
    assert.deepEqual(await starsIn(tab, ".caption"), ["★★☆"])
    await tab.click("Puzzles")
    assert.deepEqual(await starsIn(tab, ".picker"), ["★★☆", ...Array(11).fill("☆☆☆")])
  }))
}
