#!/usr/bin/env node
// Prints maps on both sides of the length at which they turn into a list. This is apart from
// printing.mjs only so that each of the two runs in under a minute.
import assert from "node:assert/strict"
import { test } from "node:test"
import { bookOf } from "./support/books.mjs"
import { withTab } from "./support/chromium.mjs"
import { entriesOf, handoversOf, missingFrom, papers, partedIn, print } from "./support/paper.mjs"

await withTab(async tab => {
  await test("with 30 rounds, no count is parted from its stop", async () => {
    await tab.open({ width: 1440 })
    for (let rounds = 7; rounds < 30; rounds++) {
      await tab.press("Add", "Round", "Add to the map", `#stop-${[1, 2, 7, 10][rounds % 4]}`)
    }

    const { texts } = await print(tab, papers.A4)
    assert.deepEqual(partedIn(texts, await handoversOf(tab)), [])
  })

  for (const [form, extraRounds] of [["map", 0], ["list", 20]]) {
    await test(`a printed ${form} says who's away or spare, and what's unusual`, async () => {
      await tab.open({ width: 1440 })
      for (let i = 0; i < extraRounds; i++) await tab.press("Add", "Round", "Add to the map", "#stop-7")
      await tab.press("Add", "Add to the map", "Cancel", "Next issue", "#stop-1", "Away", "#stop-10")
      const { texts, text } = await print(tab, papers.A4)
      assert.deepEqual(partedIn(texts, await handoversOf(tab)), [])
      assert.deepEqual(text.match(/Away|Spare|Unusual/g), ["Away", "Spare", "Unusual", "Unusual"])
      assert.deepEqual(missingFrom(text, form === "map"
        ? ["Away Post van", "Unusual Kirk porch", "Unusual West Sands"]
        : ["Post van Morag Call Away", "West Sands Callum Call from Shop porch Unusual"]), [])
    })
  }

  // These lengths are on both sides of what each paper holds. The first two stops may be stranded.
  for (const length of [7, 8, 9, 10, 11, 14, 15, 16, 17, 18, 30, 48]) {
    for (const from of [0, undefined]) {
      await test(`${length} rounds print whole, ${from === 0 ? "none" : "one"} stranded`, async () => {
        const rounds = Array.from({ length }, (_, i) =>
          ({ kind: "round", name: `Lane ${i}`, person: "Ada", from: i ? 0 : 1, readers: 20 + i }))
        const stops = [{ kind: "printer", name: "Press" }, { kind: "van", name: "Van", from }, ...rounds]
        await tab.open({ width: 390, saved: { book: bookOf(stops, { allNeedCalls: true }) } })
        const handovers = await handoversOf(tab)
        for (const paper of Object.values(papers)) {
          assert.deepEqual(partedIn((await print(tab, paper)).texts, handovers), [])
        }
      })
    }
  }

  await test("a long map runs on to more sheets, and not into tiny type", async () => {
    const rounds = Array.from({ length: 40 }, (_, i) =>
      ({ kind: "round", name: `Lane ${i}`, from: 0, readers: i }))
    const book = bookOf([{ kind: "printer", name: "Press" }, ...rounds])
    await tab.open({ width: 1440, saved: { book } })
    const { sheets, texts, text } = await print(tab, papers.A4)
    const totals = (await entriesOf(tab)).slice(0, 4)
    assert.deepEqual(missingFrom(text, totals), [])
    assert.deepEqual(partedIn(texts, await handoversOf(tab)), [])
    assert.equal(sheets, 2)
  })
})
