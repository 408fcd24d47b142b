#!/usr/bin/env node
// A phone may kill its browser while she's on a call, or run out of battery on the quay.
import assert from "node:assert/strict"
import { test } from "node:test"
import { setTimeout as sleep } from "node:timers/promises"
import { withTab } from "./support/chromium.mjs"
import { sightOf } from "./support/screens.mjs"
import { until } from "./support/waiting.mjs"

await withTab(async tab => {
  await test("the map, the calls, the choices and Undo outlast a killed browser", async () => {
    await tab.open({ width: 1440 })
    await tab.press("#label-3", "#stop-6", "Told High Crofts")
    await tab.press("Next issue", "Settings", "Bundles of 25")
    const before = await sightOf(tab)
    await sleep(3000)
    await tab.killBrowser()

    await tab.startBrowser()
    await tab.resize(1440, 900)
    await tab.visit("/", ".shape")

    // What the crash took comes back a moment after the page opens.
    await until(async () => await sightOf(tab) === before, { seconds: 10 })
    assert.equal(await sightOf(tab), before)
    assert.doesNotMatch(before, /Kirk porch to High Crofts/)
    await tab.press("Undo")
    assert.match(await sightOf(tab), /Kirk porch to High Crofts/)
  })
})
