#!/usr/bin/env node
// An "Unusual" tab is joined to its own count, and stands clear of everything else on the map.
import assert from "node:assert/strict"
import { test } from "node:test"
import { withTab } from "./support/chromium.mjs"

// In pixels. A ring around a count or a shape takes up to 6 of these.
const leastRoom = 10

// Each has the buttons that lead to it, and how many tabs it then has.
const maps = {
  "a cover and a move": [["#stop-1", "Away", "#stop-10", "#label-9", "#stop-6"], 3],
  "the printer as cover": [["#stop-1", "Away", "#stop-0"], 2],
  "a stranded supplier": [["#stop-1", "Away", "Nobody", "#label-5", "#stop-2", "#label-3", "#stop-6",
    "#label-4", "#stop-6"], 3],
  "one move below another": [["#stop-1", "Away", "#stop-10", "#label-7", "#stop-0", "#label-3", "#stop-7"], 4],
}

// For each tab, how far it is from its own count, and from each other thing that's drawn.
function measureTabs() {
  const all = selector => [...document.querySelectorAll(selector)]
  const gap = (a, b) => Math.hypot(
    Math.max(a.left - b.right, b.left - a.right, 0), Math.max(a.top - b.bottom, b.top - a.bottom, 0))
  const dots = all(".shaft").flatMap(path => Array.from({ length: path.getTotalLength() }, (_, at) => {
    const { x, y } = path.getPointAtLength(at).matrixTransform(path.getScreenCTM())
    const half = parseFloat(getComputedStyle(path).strokeWidth) * path.getScreenCTM().a / 2
    return [path.parentElement.id, new DOMRect(x - half, y - half, 2 * half, 2 * half)]
  }))

  return all(".unusual").map(tab => {
    const box = tab.getBoundingClientRect(), own = tab.parentElement.querySelector(".label")
    const others = all(".label, .shape, .outline path, .flag, .unusual, .band h2")
      .filter(it => it !== tab && it !== own)
      .map(it => [it.id || it.closest("[id]")?.id, it.getBoundingClientRect()])
    const [nearest, room] = [...others, ...dots].map(([name, other]) => [name, gap(box, other)])
      .reduce((a, b) => b[1] < a[1] ? b : a)
    return { id: tab.id, fromOwn: gap(box, own.getBoundingClientRect()), nearest, room }
  })
}

await withTab(async tab => {
  for (const width of [320, 390, 820, 1440]) {
    for (const [name, [buttons, count]] of Object.entries(maps)) {
      await test(`with ${name}, each tab has clear room at ${width} pixels`, async () => {
        await tab.open({ width })
        await tab.press(...buttons)
        const tabs = await tab.run(measureTabs)
        assert.equal(tabs.length, count)
        assert.deepEqual(tabs.filter(it => it.fromOwn > 0 || it.room < leastRoom), [])
      })
    }
  }
})
