#!/usr/bin/env node
// Long names and large counts stay inside their shapes, with no line or flag across them.
import assert from "node:assert/strict"
import { test } from "node:test"
import { bookOf } from "./support/books.mjs"
import { withTab } from "./support/chromium.mjs"
import { faultsIn, measureText } from "./support/legibility.mjs"

// The form takes 24 letters. A name that needs more than two lines ends in an ellipsis.
const wholeNames = [
  "West Meadow", "Woodhamhouse", "MEADOWBANK", "Northwest Harbour Road 2",
  "Mrs Macdonald's Workshop", "Ballachulishbridgehead 2",
]
const shortenedNames = ["W".repeat(24)]

const kinds = ["van", "ferry", "porch", "volunteer", "round"]
const person = "Wilhelmina Macgillivray"
const height = 1600

// Returns the texts that are cut off.
async function expectToFit(tab, selector) {
  const pieces = await measureText(tab, selector)
  assert.deepEqual(faultsIn(pieces), [])
  assert.deepEqual(pieces.filter(it => it.spills).map(it => it.text), [])
  return pieces.filter(it => it.isCutOff).map(it => it.text)
}

await withTab(async tab => {
  for (const width of [360, 1440]) {
    for (const name of [...wholeNames, ...shortenedNames]) {
      await test(`"${name}" fits each kind of shape at ${width} pixels`, async () => {
        const stops = kinds.map(kind => ({ kind, name, person, from: 0 }))
        const book = bookOf([{ kind: "printer", name, person }, ...stops], { allNeedCalls: true })
        await tab.open({ width, height, saved: { book } })
        const cutOff = await expectToFit(tab, ".shape")
        assert.equal(cutOff.includes(name), shortenedNames.includes(name))

        // The outline of a possible supplier is thicker.
        await tab.press("#label-5")
        await expectToFit(tab, ".shape")

        // Whatever a shape has no room for is whole in its details.
        await tab.press("Cancel", "#stop-1")
        assert.deepEqual(await expectToFit(tab, ".details"), [])
      })
    }

    for (const bundleSize of [10, 50]) {
      await test(`9,999 copies in bundles of ${bundleSize} fit at ${width} pixels`, async () => {
        const book = bookOf([
          { kind: "printer", name: "Press" },
          { kind: "round", name: "Town", from: 0, readers: 9999 },
        ])
        await tab.open({ width, height, saved: { book, "bundle size": bundleSize } })
        assert.deepEqual(await expectToFit(tab), [])
        assert.deepEqual((await measureText(tab, ".label small")).map(it => it.text), ["9,999 slips"])
        await tab.press("#label-1", "Nobody")
        assert.deepEqual(await expectToFit(tab), [])
      })
    }
  }
})
