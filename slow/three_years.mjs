#!/usr/bin/env node
// Makes three years of monthly calls at the planned size, in a real browser's storage. Run it with
//
//     stet build && SITE=site/tmp/site slow/three_years.mjs
import assert from "node:assert/strict"
import { test } from "node:test"
import { largestBook } from "../test/support/books.mjs"
import { withTab } from "../test/support/chromium.mjs"
import { callsIn, sightOf } from "../test/support/screens.mjs"

async function restart(tab) {
  await tab.closeBrowser()
  await tab.startBrowser()
  await tab.resize(1440, 900)
  await tab.visit("/", ".shape")
}

await withTab(tab => test("three years of calls and one-offs, and ten steps each way, are saved", async () => {
  await tab.open({ width: 1440, saved: { book: largestBook() } })
  for (let month = 0; month < 36; month++) {
    await tab.press("Next issue")
    assert.equal(await tab.run(() => document.querySelectorAll(".one-offs li").length), 5)
    const calls = await callsIn(tab)
    assert.equal(calls.length, 50)
    await tab.press(...calls)
    await restart(tab)
  }

  await tab.press("Next issue")
  const sights = [await sightOf(tab)]
  for (let round = 10; round < 30; round++) {
    await tab.press(`#label-${round}`, "#stop-0")
    sights.push(await sightOf(tab))
  }

  await tab.press(...Array(10).fill("Undo"))
  await restart(tab)
  console.log("Characters in storage:", await tab.run(() => Object.values(localStorage).join("").length))
  await tab.press(...Array(10).fill("Redo"))
  assert.equal(await sightOf(tab), sights[20])
  await tab.press(...Array(20).fill("Undo"))
  assert.equal(await sightOf(tab), sights[0])

  for (let month = 0; month < 36; month++) {
    await tab.press("Previous issue")
    assert.deepEqual(await callsIn(tab), [])
  }
}))
