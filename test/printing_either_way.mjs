#!/usr/bin/env node
// However the printing is started or ended, the paper is the same, and the screen is left as it was.
import assert from "node:assert/strict"
import { test } from "node:test"
import { bookOf } from "./support/books.mjs"
import { withTab } from "./support/chromium.mjs"
import { papers, print } from "./support/paper.mjs"
import {
  cancelPrinting, dialogThatPrints, dialogThatWaits, openScrolled, printByButton,
} from "./support/print_dialog.mjs"

const longBook = bookOf([
  { kind: "printer", name: "Press" },
  { kind: "van", name: "Van", from: 0 },
  ...Array.from({ length: 30 }, (_, i) => ({ kind: "round", name: `Lane ${i}`, from: 1, readers: i })),
])

// At each of these widths, the screen's layout differs from the paper's.
const maps = {
  "the island": [{ width: 320, height: 560 }, []],
  "an absence": [{ width: 1260, height: 560 }, ["#stop-1", "Away", "#stop-10", "#label-7", "Nobody"]],
  "a long map": [{ width: 390, saved: { book: longBook } }, []],
}

await withTab(async tab => {
  for (const [name, [options, buttons]] of Object.entries(maps)) {
    await test(`the button prints ${name} as the browser does, and leaves the screen alone`, async () => {
      const before = await openScrolled(tab, options, buttons)
      const byButton = await printByButton(tab)
      assert.ok(await tab.screenshot() === before, "The button has changed the screen.")
      assert.deepEqual(byButton, await print(tab, papers["US Letter"]))
      await tab.settle()
      assert.ok(await tab.screenshot() === before, "The browser's Print has changed the screen.")
    })
  }
}, dialogThatPrints)

await withTab(async tab => {
  for (const [name, [options, buttons]] of Object.entries(maps)) {
    await test(`cancelling a printout of ${name} leaves the screen alone`, async () => {
      const before = await openScrolled(tab, options, buttons)
      await cancelPrinting(tab)
      assert.ok(await tab.screenshot() === before, "Cancelling has changed the screen.")
    })

    await test(`so does a printout of ${name} whose end the page never hears of`, async () => {
      const before = await openScrolled(tab, options, buttons)
      await tab.run(() => dispatchEvent(new Event("beforeprint")))
      await tab.settle()
      assert.ok(await tab.screenshot() === before, "The screen has the paper's layout.")
    })
  }
}, dialogThatWaits)
