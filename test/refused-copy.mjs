#!/usr/bin/env node
// What a maker is told when the browser refuses the clipboard.
import assert from "node:assert/strict"
import { test } from "node:test"

import { inBrowser } from "./support/chromium.mjs"
import { build, shoot, theLine } from "./support/playing.mjs"

test("a link that can't be copied is left for its maker to copy", () => inBrowser(async openTab => {
  const tab = await openTab()
  await tab.visit("/?workshop=1")
  await build(tab, theLine)
  await tab.click("Try it")
  await shoot(tab, 0, 30)
  await tab.run(() => {
    navigator.clipboard.writeText = () => Promise.reject(new DOMException("Refused by the test", "NotAllowedError"))
  })
  await tab.click("Copy link")
  await tab.untilShown(".sharing p:not(.sr-only)")
  assert.deepEqual(await tab.texts(".sharing p"),
    ["This browser wouldn’t copy it. Select the link, and copy it yourself."])
}))
