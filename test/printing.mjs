#!/usr/bin/env node
// Prints the sample island from every screen by the browser's own Print, and reads back what's on the
// paper. print_button.mjs tests the page's button.
import assert from "node:assert/strict"
import { test } from "node:test"
import { withTab } from "./support/chromium.mjs"
import { ink, white } from "./support/colors.mjs"
import {
  entriesOf, handoversOf, missingFrom, papers, partedIn, print, squeezed,
} from "./support/paper.mjs"
import { screens } from "./support/screens.mjs"

await withTab(async tab => {
  for (const width of [390, 1440, 1920]) {
    for (const [name, paper] of Object.entries(papers)) {
      await test(`from ${width} pixels, the whole island is on one sheet of ${name}`, async () => {
        await tab.open({ width })
        await tab.press("Next issue", "#label-2", "Nobody")
        const entries = await entriesOf(tab), before = await tab.screenshot()
        assert.equal(entries.length, 4 + 13)

        const { sheets, text } = await print(tab, paper)
        const headings = ["No. 50 · February 2027", "bundles of 20", "Stranded: no path"]
        assert.deepEqual(missingFrom(text, [...headings, ...entries]), [])
        assert.equal(sheets, 1)

        // The dock is left off the paper, and so is the panel that a wide screen has.
        const controls = width === 390 ? ["Undo"] : ["Undo", "Told", "calls to make"]
        const onScreen = squeezed(await tab.run(() => document.body.innerText))
        assert.deepEqual(missingFrom(onScreen, controls), [])
        assert.deepEqual(missingFrom(text, controls), controls)
        await tab.settle()
        assert.ok(await tab.screenshot() === before, "Printing has changed the screen.")
      })
    }
  }

  for (const [name, paper] of Object.entries(papers)) {
    await test(`at size 24, every total and count is whole on ${name}`, async () => {
      await tab.open({ width: 390, typeSize: 24 })
      await tab.press("#label-2", "Nobody")
      const [totals, handovers] = [(await entriesOf(tab)).slice(0, 4), await handoversOf(tab)]
      const { texts } = await print(tab, paper)
      assert.deepEqual(missingFrom(texts[0], totals), [])
      assert.deepEqual(partedIn(texts, handovers), [])
    })
  }

  await test("the button that repeats one-offs isn't printed", async () => {
    await tab.open({ width: 1440 })
    await tab.press("#stop-1", "Away", "Nobody", "Next issue")
    assert.match(await tab.run(() => document.body.innerText), /Same as No\. 49/)
    const { text } = await print(tab, papers.A4)
    assert.deepEqual(missingFrom(text, ["No. 50", "Same as"]), ["Same as"])
  })

  await test("with room for its tabs, the island still prints as a map on one sheet", async () => {
    await tab.open({ width: 390 })
    await tab.press("#stop-1", "Away", "#stop-10", "#label-9", "#stop-6")
    for (const paper of Object.values(papers)) {
      const { sheets, text } = await print(tab, paper)
      assert.deepEqual(missingFrom(text, await entriesOf(tab)), [])
      assert.equal(sheets, 1)
    }
  })

  // The details are a dialog on a screen as narrow as paper, and would be printed in its place.
  await test("it's the map that's printed while a stop's details are open", async () => {
    await tab.open({ width: 1440 })
    await tab.press("#stop-1")
    const { text } = await print(tab, papers.A4)
    assert.deepEqual(missingFrom(text, await entriesOf(tab)), [])
  })

  await test("a narrow screen's details aren't printed over the map", async () => {
    await tab.open({ width: 820 })
    const map = await print(tab, papers.A4)
    await tab.press("#stop-1")
    assert.deepEqual(await print(tab, papers.A4), map)
  })

  for (const width of [390, 1440]) {
    for (const [screen, buttons] of Object.entries(screens)) {
      await test(`from ${screen} at ${width} pixels, just the map is printed`, async () => {
        await tab.open({ width })
        await tab.press(...buttons)
        const entries = await entriesOf(tab)

        // In this refusal the printer is ruled out, so its shape isn't dark and no word is white.
        const { text } = await print(tab, papers.A4, screen === "a refusal" ? [ink] : [ink, white])
        assert.deepEqual(missingFrom(text, entries), [])
        const headings = [
          "The Orrasay Tern", "Handoff map · bundles of 20", "No. 49 · January 2027",
          "Stranded: no path from the printer", "=", "+",
        ]
        const rest = [...entries, ...headings].reduce((it, part) => it.replace(squeezed(part), ""), text)
        assert.equal(rest, "")
      })
    }
  }
})
