#!/usr/bin/env node
// Nothing is cut off or overlaps, and the map can still be used, down to the narrowest window and up
// to the largest type that README.md promises.
import assert from "node:assert/strict"
import { test } from "node:test"
import { bookOf } from "./support/books.mjs"
import { withTab } from "./support/chromium.mjs"
import { crowdedIn } from "./support/crowding.mjs"
import { faultsIn, measureText } from "./support/legibility.mjs"
import { screens } from "./support/screens.mjs"

const height = 8000

// Each of its totals has four figures.
const book = bookOf([
  { kind: "printer", name: "Press" },
  { kind: "round", name: "Town", from: 0, readers: 1000 },
  { kind: "round", name: "Moor", readers: 1000 },
])

// These are on both sides of each width at which the page is rearranged, at the normal size of type.
const widths = [260, 320, 351, 352, 390, 560, 759, 760, 960, 1099, 1100, 1259, 1260, 1440]

await withTab(async tab => {
  // The side panel leaves the least room at 1100 pixels.
  for (const [width, typeSize] of [[260, 16], [390, 24], [1100, 24]]) {
    for (const [screen, buttons] of Object.entries(screens)) {
      await test(`${screen} has room at size ${typeSize} and ${width} pixels`, async () => {
        await tab.open({ width, height, typeSize })
        await tab.press(...buttons)
        assert.deepEqual(await crowdedIn(tab), [])
      })
    }
  }

  for (const typeSize of [16, 20, 24]) {
    for (const [name, saved] of [["the island has", {}], ["large totals have", { book }]]) {
      await test(`${name} room at every width, at size ${typeSize}`, async () => {
        await tab.open({ width: 1440, height, typeSize, saved })
        const scaled = widths.map(it => Math.ceil(it * typeSize / 16))
        for (const width of new Set([...scaled, ...widths.filter(it => it > scaled[0])])) {
          await tab.resize(width, height)
          await tab.settle()
          assert.deepEqual({ width, faults: await crowdedIn(tab) }, { width, faults: [] })
        }
      })
    }
  }

  for (const window of [{ width: 390, height: 800, typeSize: 24 }, { width: 260, height: 560, typeSize: 16 }]) {
    await test(`the totals are whole at size ${window.typeSize} and ${window.width} pixels`, async () => {
      await tab.open(window)
      const pieces = await measureText(tab, ".tally")
      assert.deepEqual(pieces.filter(it => !it.isCutOff).map(it => it.text),
        ["Paid copies", "266", "On their way", "266", "Stranded", "0", "Renewal slips", "11"])
      assert.deepEqual(faultsIn(pieces), [])
    })

    await test(`two taps move a round at size ${window.typeSize} and ${window.width} pixels`, async () => {
      await tab.open(window)
      await tab.tap("#label-3")
      await tab.tap("#stop-6")
      assert.match(await tab.run(() => document.querySelector("#label-3").textContent), /^Noon ferry to High Crofts/)
    })
  }

  await test("at size 24 and 1440 pixels, the masthead stays above the one-offs and the calls", async () => {
    await tab.open({ width: 1440, typeSize: 24 })
    await tab.press("#stop-1", "Away", "Nobody")
    const [bottom, ...tops] = await tab.run(() => {
      const boxes = selector => [...document.querySelectorAll(selector)].map(it => it.getBoundingClientRect())
      const lowest = Math.max(...boxes(".page > header, .page > header *").map(it => it.bottom))
      return [lowest, ...boxes(".one-offs, .calls").map(it => it.top)]
    })
    assert.deepEqual(tops.map(top => top >= bottom), [true, true])
  })

  await test("the map is laid out again when she comes back from choosing larger type", async () => {
    await tab.open({ width: 1440, height: 4000 })
    await tab.setTypeSize(24)
    await tab.run(() => dispatchEvent(new Event("focus")))
    await tab.settle()
    assert.deepEqual(await crowdedIn(tab), [])
  })
})
