#!/usr/bin/env node
// Everything must read in glare: every screen has strong, large type, and stays light.
import assert from "node:assert/strict"
import { test } from "node:test"
import { withTab } from "./support/chromium.mjs"
import { faultsIn, measureText } from "./support/legibility.mjs"
import { screens } from "./support/screens.mjs"

// The window is tall enough that nothing has to be scrolled to.
const height = 2400

await withTab(async tab => {
  for (const width of [360, 1280]) {
    for (const [screen, buttons] of Object.entries(screens)) {
      await test(`${screen} can be read at ${width} pixels, on a light device or a dark one`, async () => {
        await tab.open({ width, height, scheme: "dark" })
        await tab.press(...buttons)
        const pieces = await measureText(tab)
        assert.deepEqual(faultsIn(pieces), [])
        assert.deepEqual(pieces.filter(it => it.isCutOff || it.spills).map(it => it.text), [])

        // A caret blinks, so it could differ between the two pictures.
        await tab.run(() => document.activeElement.style.caretColor = "transparent")
        await tab.settle()
        const whenDark = await tab.screenshot()
        await tab.setScheme("light")
        await tab.settle()
        assert.ok(await tab.screenshot() === whenDark, "A dark device changes the picture.")
        const ground = await tab.run(() => getComputedStyle(document.body).backgroundColor)
        assert.equal(ground, "rgb(255, 255, 255)")

        await tab.hover("button, a, input, select, tr")
        assert.deepEqual(faultsIn(await measureText(tab)), [])
      })
    }
  }

  await test("the button that removes a stop can be read under the pointer", async () => {
    await tab.open({ width: 1280, height })
    await tab.press("#stop-1")
    await tab.hover(".remove")
    assert.deepEqual(faultsIn(await measureText(tab, ".remove")), [])
  })

  await test("the question about a changed name can be read, with an answer chosen", async () => {
    await tab.open({ width: 360, height })
    await tab.press("#stop-1", "Edit details")
    await tab.run(() => document.querySelectorAll("form input")[1].focus())
    await tab.send("Input.insertText", { text: " Flett" })
    await tab.settle()
    await tab.press("Same person")
    assert.deepEqual(faultsIn(await measureText(tab, ".question")), [])
    await tab.hover(".question button")
    assert.deepEqual(faultsIn(await measureText(tab, ".question")), [])
  })

  for (const width of [320, 390, 820, 940, 1100, 1270, 1920]) {
    await test(`the diagram is bold and its arrows are thick at ${width} pixels`, async () => {
      await tab.open({ width, height })
      await tab.press("#label-2", "Nobody")
      const words = await measureText(tab, ".diagram")
      assert.deepEqual(faultsIn(words), [])
      assert.deepEqual(words.filter(it => it.weight < 600), [])

      // The names and figures are at least 20 pixels high, less the eighth that they may shrink by.
      const large = await measureText(tab, ".shape strong, .label b")
      assert.deepEqual(large.filter(it => it.size < 17.5), [])

      const arrows = await tab.run(() => [...document.querySelectorAll(".shaft")].map(it => {
        const { stroke, strokeWidth } = getComputedStyle(it)
        return { stroke, thickness: parseFloat(strokeWidth) * it.getScreenCTM().a }
      }))
      const [ink, buoy] = ["rgb(10, 28, 46)", "rgb(156, 21, 0)"]
      assert.deepEqual(new Set(arrows.map(it => it.stroke)), new Set([ink, buoy]))
      assert.deepEqual(arrows.filter(it => it.thickness < 3), [])
    })
  }
})
