#!/usr/bin/env node
// Everything must read in glare: every screen has strong, large type, and stays light.
import assert from "node:assert/strict"
import { test } from "node:test"
import { withTab } from "./support/chromium.mjs"
import { buoy, ink } from "./support/colors.mjs"
import { height, testEveryScreen } from "./support/glare.mjs"
import { faultsIn, measureText } from "./support/legibility.mjs"

await withTab(async tab => {
  await testEveryScreen(tab, 1280)

  await test("the button that removes a stop can be read under the pointer", async () => {
    await tab.open({ width: 1280, height })
    await tab.press("#stop-1")
    await tab.hover(".remove")
    assert.deepEqual(faultsIn(await measureText(tab, ".remove")), [])
  })

  await test("the question about a changed name can be read, with an answer chosen", async () => {
    await tab.open({ width: 360, height })
    await tab.press("#stop-1", "Edit details")
    await tab.run(() => document.querySelectorAll("form input")[1].focus())
    await tab.send("Input.insertText", { text: " Flett" })
    await tab.settle()
    await tab.press("Same person")
    assert.deepEqual(faultsIn(await measureText(tab, ".question")), [])
    await tab.hover(".question button")
    assert.deepEqual(faultsIn(await measureText(tab, ".question")), [])
  })

  for (const width of [320, 390, 820, 940, 1100, 1270, 1920]) {
    await test(`the diagram is bold and its arrows are thick at ${width} pixels`, async () => {
      await tab.open({ width, height })
      await tab.press("#label-2", "Nobody")
      const words = await measureText(tab, ".diagram")
      assert.deepEqual(faultsIn(words), [])
      assert.deepEqual(words.filter(it => it.weight < 600), [])

      // The names and figures are at least 20 pixels high, less the eighth that they may shrink by.
      const large = await measureText(tab, ".shape strong, .label b")
      assert.deepEqual(large.filter(it => it.size < 17.5), [])

      const arrows = await tab.run(() => [...document.querySelectorAll(".shaft")].map(it => {
        const { stroke, strokeWidth } = getComputedStyle(it)
        return { stroke, thickness: parseFloat(strokeWidth) * it.getScreenCTM().a }
      }))
      assert.deepEqual(new Set(arrows.map(it => it.stroke)), new Set([ink, buoy]))
      assert.deepEqual(arrows.filter(it => it.thickness < 3), [])
    })
  }
})
