#!/usr/bin/env node
// With large type or a narrow window, the totals are whole and the map can still be used.
import assert from "node:assert/strict"
import { test } from "node:test"
import { withTab } from "./support/chromium.mjs"
import { crowdedIn } from "./support/crowding.mjs"
import { faultsIn, measureText } from "./support/legibility.mjs"
import { entriesOf, handoversOf, missingFrom, papers, partedIn, print } from "./support/paper.mjs"

await withTab(async tab => {
  for (const window of [{ width: 390, height: 800, typeSize: 24 }, { width: 260, height: 560, typeSize: 16 }]) {
    await test(`the totals are whole at size ${window.typeSize} and ${window.width} pixels`, async () => {
      await tab.open(window)
      const pieces = await measureText(tab, ".tally")
      assert.deepEqual(pieces.filter(it => !it.isCutOff).map(it => it.text),
        ["Paid copies", "266", "On their way", "266", "Stranded", "0", "Renewal slips", "11"])
      assert.deepEqual(faultsIn(pieces), [])
    })

    await test(`two taps move a round at size ${window.typeSize} and ${window.width} pixels`, async () => {
      await tab.open(window)
      await tab.tap("#label-3")
      await tab.tap("#stop-6")
      assert.match(await tab.run(() => document.querySelector("#label-3").textContent), /^Noon ferry to High Crofts/)
    })
  }

  await test("at size 24 and 1440 pixels, the masthead stays above the one-offs and the calls", async () => {
    await tab.open({ width: 1440, typeSize: 24 })
    await tab.press("#stop-1", "Away", "Nobody")
    const [bottom, ...tops] = await tab.run(() => {
      const boxes = selector => [...document.querySelectorAll(selector)].map(it => it.getBoundingClientRect())
      const lowest = Math.max(...boxes(".page > header, .page > header *").map(it => it.bottom))
      return [lowest, ...boxes(".one-offs, .calls").map(it => it.top)]
    })
    assert.deepEqual(tops.map(top => top >= bottom), [true, true])
  })

  await test("the map is laid out again when she comes back from choosing larger type", async () => {
    await tab.open({ width: 1440, height: 4000 })
    await tab.setTypeSize(24)
    await tab.run(() => dispatchEvent(new Event("focus")))
    await tab.settle()
    assert.deepEqual(await crowdedIn(tab), [])
  })

  for (const [name, paper] of Object.entries(papers)) {
    await test(`at size 24, every total and count is whole on ${name}`, async () => {
      await tab.open({ width: 390, typeSize: 24 })
      await tab.press("#label-2", "Nobody")
      const [totals, handovers] = [(await entriesOf(tab)).slice(0, 4), await handoversOf(tab)]
      const { texts } = await print(tab, paper)
      assert.deepEqual(missingFrom(texts[0], totals), [])
      assert.deepEqual(partedIn(texts, handovers), [])
    })
  }
})
