#!/usr/bin/env node
// The page stays light in a browser that darkens pages, and can be read in one that won't let it.
import assert from "node:assert/strict"
import { test } from "node:test"
import { withTab } from "./support/chromium.mjs"
import { drawnContrasts, leastContrast } from "./support/legibility.mjs"
import { screens } from "./support/screens.mjs"

await withTab(async tab => {
  for (const width of [390, 1440]) {
    for (const [screen, buttons] of Object.entries(screens)) {
      await test(`automatic dark mode doesn't change ${screen} at ${width} pixels`, async () => {
        await tab.open({ width, scheme: "dark" })
        await tab.setDarkening(false)
        await tab.press(...buttons)
        await tab.hideCaret()
        const whenLight = await tab.screenshot()
        await tab.setDarkening(true)
        assert.ok(await tab.screenshot() === whenLight, "The browser has darkened the page.")
      })
    }
  }

  // Chromium lets no page opt out while the device itself is set to light.
  for (const screen of ["the map", "a first tap", "a first tap on stranded copies"]) {
    await test(`${screen} can be read when it's darkened regardless`, async () => {
      await tab.open({ width: 1440, height: 1600, scheme: "light" })
      await tab.setDarkening(true)
      await tab.press(...screens[screen])
      const contrasts = await drawnContrasts(tab, ".shape strong, .label b, .shaft + path")
      assert.ok(contrasts.length > 40)
      assert.deepEqual(contrasts.filter(it => it < leastContrast), [])
    })
  }
})
