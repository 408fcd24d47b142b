#!/usr/bin/env node
// The page stays light in a browser that darkens pages.
import assert from "node:assert/strict"
import { test } from "node:test"
import { withTab } from "./support/chromium.mjs"

await withTab(async tab => {
  for (const width of [390, 1440]) {
    await test(`automatic dark mode doesn't change the map at ${width} pixels`, async () => {
      await tab.open({ width, scheme: "dark" })
      await tab.setDarkening(false)
      const whenLight = await tab.screenshot()
      await tab.setDarkening(true)
      assert.ok(await tab.screenshot() === whenLight, "The browser has darkened the page.")
    })
  }
})
