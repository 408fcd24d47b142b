// Prints the page to a PDF, and reads back what's on the paper.
import assert from "node:assert/strict"
import { ink, white } from "./colors.mjs"
import { sheetsOf } from "./pdf.mjs"

// These are in points.
export const papers = { "A4": [595, 842], "US Letter": [612, 792], "sideways A4": [842, 595] }
const margin = 28
const leastSize = 6

export const squeezed = text => text.replace(/\s/g, "")

// The browser starts this printing, as it does for its own Print.
export async function print(tab, [width, height], colors) {
  const paper = { paperWidth: width / 72, paperHeight: height / 72 }
  const { data } = await tab.send("Page.printToPDF", paper)
  return readBack(Buffer.from(data, "base64"), [width, height], colors)
}

// The text is only what's inside the margins, and has no spaces.
export function readBack(pdf, [width, height], colors = [ink, white]) {
  const sheets = sheetsOf(pdf)
  const inside = sheets.map(sheet => sheet.filter(({ x, y, size }) =>
    x >= margin && x + size / 2 <= width - margin && y >= margin && y <= height - margin))
  const letters = inside.flat()
  assert.deepEqual(letters.find(it => it.size < leastSize), undefined)

  // A browser that isn't asked to print backgrounds turns the white words on them a pale gray.
  assert.deepEqual(new Set(letters.map(it => it.color)), new Set(colors))
  const texts = inside.map(sheet => squeezed(sheet.map(it => it.letter).join("")))
  return { sheets: sheets.length, texts, text: texts.join("") }
}

// The totals, and each stop's name with the count that it's handed, as they are on the screen.
export function entriesOf(tab) {
  return tab.run(() => [...document.querySelectorAll(".tally div, .spot")].map(element => {
    const copy = element.cloneNode(true)
    for (const unseen of copy.querySelectorAll(".sr-only")) unseen.remove()
    // A total is drawn above its caption.
    copy.prepend(...copy.querySelectorAll("dd"))
    return copy.textContent
  }))
}

export const missingFrom = (text, entries) => entries.filter(entry => !text.includes(squeezed(entry)))

// The two ways to print each stop with its count: as on the map, or as a row that names its supplier.
export function handoversOf(tab) {
  return tab.run(() => [...document.querySelectorAll(".spot")].map(spot => {
    const [ends, label, unusual, stop] = [".sr-only", ".label", ".unusual", ".shape"]
      .map(part => spot.querySelector(part)?.textContent ?? "")
    const count = label.replace(ends, "")
    const [, stranded, supplier] = ends.match(/^(Stranded, )?(.*) to /) ?? []
    const row = supplier ? `from ${supplier} ${stranded ? "Stranded" : ""} ${unusual} ${count}`
      : count.replace(/^\d/, "from nobody $&").replace("Tap to link", "")
    return [count + unusual + stop, stop + row]
  }))
}

// The stops that aren't on any one sheet together with their whole count.
export const partedIn = (texts, handovers) => handovers
  .filter(ways => !ways.some(way => texts.some(text => text.includes(squeezed(way)))))
