#!/usr/bin/env node
// Presses "Print the map", and prints from the browser's real dialog.
import assert from "node:assert/strict"
import { test } from "node:test"
import { withTab } from "./support/chromium.mjs"
import { handoversOf, partedIn } from "./support/paper.mjs"
import { dialogThatPrints, printByButton } from "./support/print_dialog.mjs"

const drawnIn = tab => tab.run(() => [...document.querySelectorAll(".spot")]
  .map(it => JSON.stringify(it.getBoundingClientRect())))

await withTab(async tab => {
  for (const [width, rounds, form] of [[390, 5, "map"], [1440, 11, "list"]]) {
    await test(`${rounds} more rounds print from ${width} pixels as a ${form}`, async () => {
      await tab.open({ width })
      for (let i = 0; i < rounds; i++) await tab.press("Add", "Round", "Add to the map", "#stop-1")
      const [handovers, before] = [await handoversOf(tab), await drawnIn(tab)]
      const { sheets, texts, text } = await printByButton(tab)
      assert.deepEqual(partedIn(texts, handovers), [])
      assert.equal(text.includes("fromPostvan"), form === "list")
      if (form === "map") assert.equal(sheets, 1)
      assert.deepEqual(await drawnIn(tab), before)
    })
  }
}, dialogThatPrints)
