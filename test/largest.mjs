#!/usr/bin/env node
// A month's calls and a backup, at the planned size. slow/three_years.mjs makes all 36 months'.
import assert from "node:assert/strict"
import { existsSync } from "node:fs"
import { join } from "node:path"
import { test } from "node:test"
import { largestBook } from "./support/books.mjs"
import { withTab } from "./support/chromium.mjs"
import { callsIn, sightOf } from "./support/screens.mjs"
import { until } from "./support/waiting.mjs"

// In characters. This is half of what Chromium allows.
const room = 2_500_000

const storedIn = tab => tab.run(() => Object.values(localStorage).join("").length)

await withTab(async tab => {
  await tab.open({ width: 1440, saved: { book: largestBook() } })

  await test("there's room for ten steps each way, and 36 months of calls and one-offs", async () => {
    for (let round = 10; round < 30; round++) await tab.press(`#label-${round}`, "#stop-0")
    await tab.press(...Array(10).fill("Undo"), "Next issue")
    const [before, calls] = [await storedIn(tab), await callsIn(tab)]
    assert.equal(calls.length, 50)
    await tab.press(...calls)
    const monthly = await storedIn(tab) - before
    assert.ok(monthly > 0 && before + 36 * monthly < room, `It takes ${before} + 36 × ${monthly}.`)
  })

  await test("a month's one-offs are repeated after the next month's own", async () => {
    const listed = () => tab.run(() => [...document.querySelectorAll(".one-offs p")].map(it => it.textContent))
    const earlier = await listed()
    await tab.press("Next issue")

    // Stop 6 covered in No. 50, and is away in No. 51 until that's cancelled.
    const refused = await listed()
    await tab.press("Same as No. 50")
    assert.match(await tab.run(() => document.querySelector(".refusal").textContent), /Stop 6 x+ is away\.$/)
    assert.deepEqual(await listed(), refused)
    await tab.press(`Cancel: ${refused[0]}`)

    const own = await listed()
    await tab.press("Same as No. 50")
    const subjects = lines => lines.map(line => line.match(/^Stop \d+ x+ \w+/)[0])
    assert.deepEqual(subjects(await listed()), subjects([...own, ...earlier]))
    assert.equal((await listed()).length, 9)
    await tab.press("Previous issue")
  })

  await test("the menu saves a file, and opens it in a browser that has nothing saved", async () => {
    await tab.press("#stop-1", "Remove from the map")
    const [saved, file] = [await sightOf(tab), join(tab.profile, "orrasay-tern-50.json")]
    const downloads = { behavior: "allow", downloadPath: tab.profile }
    await tab.sendToBrowser("Browser.setDownloadBehavior", downloads)
    await tab.press("Settings", "Save to a file")
    await until(() => existsSync(file))

    await tab.open({ width: 1440 })
    await tab.run(() => addEventListener("click", ({ target }) => {
      if (target.type === "file") window.chooser = target
    }))
    await tab.press("Settings", "Open a file…")
    const { result } = await tab.send("Runtime.evaluate", { expression: "window.chooser" })
    await tab.send("DOM.setFileInputFiles", { objectId: result.objectId, files: [file] })
    await until(() => tab.run(() => document.querySelector("dialog[open]") !== null))
    await tab.press("Open")
    assert.equal(await sightOf(tab), saved)
  })
})
