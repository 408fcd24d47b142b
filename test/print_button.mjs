#!/usr/bin/env node
// Presses "Print the map", and prints or cancels in the browser's real dialog. The paper is what the
// browser's own Print gives, which printing.mjs tests, and the screen is left as it was.
import assert from "node:assert/strict"
import { test } from "node:test"
import { bookOf } from "./support/books.mjs"
import { withTab } from "./support/chromium.mjs"
import { handoversOf, papers, partedIn, print } from "./support/paper.mjs"
import {
  cancelPrinting, dialogThatPrints, dialogThatWaits, openScrolled, printByButton,
} from "./support/print_dialog.mjs"

const longBook = bookOf([
  { kind: "printer", name: "Press" },
  { kind: "van", name: "Van", from: 0 },
  ...Array.from({ length: 30 }, (_, i) => ({ kind: "round", name: `Lane ${i}`, from: 1, readers: i })),
])

// At each of these widths, the screen's layout differs from the paper's.
const maps = {
  "the island": [{ width: 320, height: 560 }, []],
  "an absence": [{ width: 1260, height: 560 }, ["#stop-1", "Away", "#stop-10", "#label-7", "Nobody"]],
  "a long map": [{ width: 390, saved: { book: longBook } }, []],
}

const drawnIn = tab => tab.run(() => [...document.querySelectorAll(".spot")]
  .map(it => JSON.stringify(it.getBoundingClientRect())))

await withTab(async tab => {
  for (const [width, rounds, form] of [[390, 5, "map"], [1440, 11, "list"]]) {
    await test(`${rounds} more rounds print from ${width} pixels as a ${form}`, async () => {
      await tab.open({ width })
      for (let i = 0; i < rounds; i++) await tab.press("Add", "Round", "Add to the map", "#stop-1")
      const [handovers, before] = [await handoversOf(tab), await drawnIn(tab)]
      const { sheets, texts, text } = await printByButton(tab)
      assert.deepEqual(partedIn(texts, handovers), [])
      assert.equal(text.includes("fromPostvan"), form === "list")
      if (form === "map") assert.equal(sheets, 1)
      assert.deepEqual(await drawnIn(tab), before)
    })
  }

  for (const [name, [options, buttons]] of Object.entries(maps)) {
    await test(`the button prints ${name} as the browser does, and leaves the screen alone`, async () => {
      const before = await openScrolled(tab, options, buttons)
      const byButton = await printByButton(tab)
      assert.ok(await tab.screenshot() === before, "The button has changed the screen.")
      assert.deepEqual(byButton, await print(tab, papers["US Letter"]))
      await tab.settle()
      assert.ok(await tab.screenshot() === before, "The browser's Print has changed the screen.")
    })
  }
}, dialogThatPrints)

await withTab(async tab => {
  for (const [name, [options, buttons]] of Object.entries(maps)) {
    await test(`cancelling a printout of ${name} leaves the screen alone`, async () => {
      const before = await openScrolled(tab, options, buttons)
      await cancelPrinting(tab)
      assert.ok(await tab.screenshot() === before, "Cancelling has changed the screen.")
    })

    await test(`so does a printout of ${name} whose end the page never hears of`, async () => {
      const before = await openScrolled(tab, options, buttons)
      await tab.run(() => dispatchEvent(new Event("beforeprint")))
      await tab.settle()
      assert.ok(await tab.screenshot() === before, "The screen has the paper's layout.")
    })
  }
}, dialogThatWaits)
