#!/usr/bin/env node
// Nothing is cut off or overlaps, down to the narrowest window and up to the largest type that
// README.md promises.
import assert from "node:assert/strict"
import { test } from "node:test"
import { bookOf } from "./support/books.mjs"
import { withTab } from "./support/chromium.mjs"
import { crowdedIn } from "./support/crowding.mjs"
import { screens } from "./support/screens.mjs"

const height = 8000

// Each of its totals has four figures.
const book = bookOf([
  { kind: "printer", name: "Press" },
  { kind: "round", name: "Town", from: 0, readers: 1000 },
  { kind: "round", name: "Moor", readers: 1000 },
])

// These are on both sides of each width at which the page is rearranged, at the normal size of type.
const widths = [260, 320, 351, 352, 390, 560, 759, 760, 960, 1099, 1100, 1259, 1260, 1440]

await withTab(async tab => {
  // The side panel leaves the least room at 1100 pixels.
  for (const [width, typeSize] of [[260, 16], [390, 24], [1100, 24]]) {
    for (const [screen, buttons] of Object.entries(screens)) {
      await test(`${screen} has room at size ${typeSize} and ${width} pixels`, async () => {
        await tab.open({ width, height, typeSize })
        await tab.press(...buttons)
        assert.deepEqual(await crowdedIn(tab), [])
      })
    }
  }

  for (const typeSize of [16, 20, 24]) {
    for (const [name, saved] of [["the island has", {}], ["large totals have", { book }]]) {
      await test(`${name} room at every width, at size ${typeSize}`, async () => {
        await tab.open({ width: 1440, height, typeSize, saved })
        const scaled = widths.map(it => Math.ceil(it * typeSize / 16))
        for (const width of new Set([...scaled, ...widths.filter(it => it > scaled[0])])) {
          await tab.resize(width, height)
          await tab.settle()
          assert.deepEqual({ width, faults: await crowdedIn(tab) }, { width, faults: [] })
        }
      })
    }
  }
})
