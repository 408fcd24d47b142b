#!/usr/bin/env node
// Prints the map to a PDF, and reads back what's on the paper.
import assert from "node:assert/strict"
import { test } from "node:test"
import { bookOf } from "./support/books.mjs"
import { withTab } from "./support/chromium.mjs"
import { sheetsOf } from "./support/pdf.mjs"
import { screens } from "./support/screens.mjs"

// These are in points.
const papers = { "A4": [595, 842], "US Letter": [612, 792], "sideways A4": [842, 595] }
const margin = 28
const leastSize = 6

const [ink, white] = ["rgb(10, 28, 46)", "rgb(255, 255, 255)"]

const squeezed = text => text.replace(/\s/g, "")

// The text is only what's inside the margins, and has no spaces.
async function print(tab, [width, height], colors = [ink, white]) {
  const paper = { paperWidth: width / 72, paperHeight: height / 72 }
  const sheets = sheetsOf(Buffer.from((await tab.send("Page.printToPDF", paper)).data, "base64"))
  const inside = sheets.map(sheet => sheet.filter(({ x, y, size }) =>
    x >= margin && x + size / 2 <= width - margin && y >= margin && y <= height - margin))
  const letters = inside.flat()
  assert.deepEqual(letters.find(it => it.size < leastSize), undefined)

  // A browser that isn't asked to print backgrounds turns the white words on them a pale gray.
  assert.deepEqual(new Set(letters.map(it => it.color)), new Set(colors))
  const texts = inside.map(sheet => squeezed(sheet.map(it => it.letter).join("")))
  return { sheets: sheets.length, texts, text: texts.join("") }
}

// The totals, and each stop's name with the count that it's handed, as they are on the screen.
function entriesOf(tab) {
  return tab.run(() => [...document.querySelectorAll(".tally div, .spot")].map(element => {
    const copy = element.cloneNode(true)
    for (const unseen of copy.querySelectorAll(".sr-only")) unseen.remove()
    // A total is drawn above its caption.
    copy.prepend(...copy.querySelectorAll("dd"))
    return copy.textContent
  }))
}

const missingFrom = (text, entries) => entries.filter(entry => !text.includes(squeezed(entry)))

// The two ways to print each stop with its count: as on the map, or as a row that names its supplier.
function handoversOf(tab) {
  return tab.run(() => [...document.querySelectorAll(".spot")].map(spot => {
    const [ends, label, unusual, stop] = [".sr-only", ".label", ".unusual", ".shape"]
      .map(part => spot.querySelector(part)?.textContent ?? "")
    const count = label.replace(ends, "")
    const [, stranded, supplier] = ends.match(/^(Stranded, )?(.*) to /) ?? []
    const row = supplier ? `from ${supplier} ${stranded ? "Stranded" : ""} ${unusual} ${count}`
      : count.replace(/^\d/, "from nobody $&").replace("Tap to link", "")
    return [count + unusual + stop, stop + row]
  }))
}

// The stops that aren't on any one sheet together with their whole count.
const partedIn = (texts, handovers) => handovers
  .filter(ways => !ways.some(way => texts.some(text => text.includes(squeezed(way)))))

await withTab(async tab => {
  await test("the menu asks the browser to print", async () => {
    await tab.open({ width: 1440 })
    await tab.run(() => {
      window.printouts = 0
      window.print = () => window.printouts++
    })
    await tab.press("Settings", "Print the map")
    assert.equal(await tab.run(() => window.printouts), 1)
  })

  for (const width of [390, 1440, 1920]) {
    for (const [name, paper] of Object.entries(papers)) {
      await test(`from ${width} pixels, the whole island is on one sheet of ${name}`, async () => {
        await tab.open({ width })
        await tab.press("Next issue", "#label-2", "Nobody")
        const entries = await entriesOf(tab), before = await tab.screenshot()
        assert.equal(entries.length, 4 + 13)

        const { sheets, text } = await print(tab, paper)
        const headings = ["No. 50 · February 2027", "bundles of 20", "Stranded: no path"]
        assert.deepEqual(missingFrom(text, [...headings, ...entries]), [])
        assert.equal(sheets, 1)

        // The dock is left off the paper, and so is the panel that a wide screen has.
        const controls = width === 390 ? ["Undo"] : ["Undo", "Told", "calls to make"]
        const onScreen = squeezed(await tab.run(() => document.body.innerText))
        assert.deepEqual(missingFrom(onScreen, controls), [])
        assert.deepEqual(missingFrom(text, controls), controls)
        await tab.settle()
        assert.ok(await tab.screenshot() === before, "Printing has changed the screen.")
      })
    }
  }

  // The details are a dialog on a screen as narrow as paper, and would be printed in its place.
  await test("it's the map that's printed while a stop's details are open", async () => {
    await tab.open({ width: 1440 })
    await tab.press("#stop-1")
    const { text } = await print(tab, papers.A4)
    assert.deepEqual(missingFrom(text, await entriesOf(tab)), [])
  })

  await test("a narrow screen's details aren't printed over the map", async () => {
    await tab.open({ width: 820 })
    const map = await print(tab, papers.A4)
    await tab.press("#stop-1")
    assert.deepEqual(await print(tab, papers.A4), map)
  })

  for (const width of [390, 1440]) {
    for (const [screen, buttons] of Object.entries(screens)) {
      await test(`from ${screen} at ${width} pixels, just the map is printed`, async () => {
        await tab.open({ width })
        await tab.press(...buttons)
        const entries = await entriesOf(tab)

        // In this refusal the printer is ruled out, so its shape isn't dark and no word is white.
        const { text } = await print(tab, papers.A4, screen === "a refusal" ? [ink] : [ink, white])
        assert.deepEqual(missingFrom(text, entries), [])
        const headings = [
          "The Orrasay Tern", "Handoff map · bundles of 20", "No. 49 · January 2027",
          "Stranded: no path from the printer", "=", "+",
        ]
        const rest = [...entries, ...headings].reduce((it, part) => it.replace(squeezed(part), ""), text)
        assert.equal(rest, "")
      })
    }
  }

  await test("with 30 rounds, no count is parted from its stop", async () => {
    await tab.open({ width: 1440 })
    for (let rounds = 7; rounds < 30; rounds++) {
      await tab.press("Add", "Round", "Add to the map", `#stop-${[1, 2, 7, 10][rounds % 4]}`)
    }

    const { texts } = await print(tab, papers.A4)
    assert.deepEqual(partedIn(texts, await handoversOf(tab)), [])
  })

  for (const [form, extraRounds] of [["map", 0], ["list", 20]]) {
    await test(`a printed ${form} says who's away or spare, and what's unusual`, async () => {
      await tab.open({ width: 1440 })
      for (let i = 0; i < extraRounds; i++) await tab.press("Add", "Round", "Add to the map", "#stop-7")
      await tab.press("Add", "Add to the map", "Cancel", "Next issue", "#stop-1", "Away", "#stop-10")
      const { texts, text } = await print(tab, papers.A4)
      assert.deepEqual(partedIn(texts, await handoversOf(tab)), [])
      assert.deepEqual(text.match(/Away|Spare|Unusual/g), ["Away", "Spare", "Unusual", "Unusual"])
      assert.deepEqual(missingFrom(text, form === "map"
        ? ["Away Post van", "Unusual Kirk porch", "Unusual West Sands"]
        : ["Post van Morag Call Away", "West Sands Callum Call from Shop porch Unusual"]), [])
    })
  }

  // These lengths are on both sides of what each paper holds. The first two stops may be stranded.
  for (const length of [7, 8, 9, 10, 11, 14, 15, 16, 17, 18, 30, 48]) {
    for (const from of [0, undefined]) {
      await test(`${length} rounds print whole, ${from === 0 ? "none" : "one"} stranded`, async () => {
        const rounds = Array.from({ length }, (_, i) =>
          ({ kind: "round", name: `Lane ${i}`, person: "Ada", from: i ? 0 : 1, readers: 20 + i }))
        const stops = [{ kind: "printer", name: "Press" }, { kind: "van", name: "Van", from }, ...rounds]
        await tab.open({ width: 390, saved: { book: bookOf(stops, { allNeedCalls: true }) } })
        const handovers = await handoversOf(tab)
        for (const paper of Object.values(papers)) {
          assert.deepEqual(partedIn((await print(tab, paper)).texts, handovers), [])
        }
      })
    }
  }

  await test("a long map runs on to more sheets, and not into tiny type", async () => {
    const rounds = Array.from({ length: 40 }, (_, i) =>
      ({ kind: "round", name: `Lane ${i}`, from: 0, readers: i }))
    const book = bookOf([{ kind: "printer", name: "Press" }, ...rounds])
    await tab.open({ width: 1440, saved: { book } })
    const { sheets, texts, text } = await print(tab, papers.A4)
    const totals = (await entriesOf(tab)).slice(0, 4)
    assert.deepEqual(missingFrom(text, totals), [])
    assert.deepEqual(partedIn(texts, await handoversOf(tab)), [])
    assert.equal(sheets, 2)
  })
})
