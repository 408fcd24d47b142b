// Chromium's real print dialog, which it doesn't have with --headless.
import assert from "node:assert/strict"
import { readFile, readdir, rm } from "node:fs/promises"
import { join } from "node:path"
import { papers, readBack } from "./paper.mjs"
import { until } from "./waiting.mjs"

// These open a window with no display.
const flags = [
  "--ozone-platform=headless", "--ozone-override-screen-size=1920,1200", "--window-size=1600,1100",
  "--no-first-run",
]

const choices = {
  version: 2,
  recentDestinations: [{ id: "Save as PDF", origin: "local", account: "" }],
  selectedDestinationId: "Save as PDF",
  isHeaderFooterEnabled: false,
  mediaSize: { name: "NA_LETTER", width_microns: 215900, height_microns: 279400 },
}

const preferences = profile => ({
  savefile: { default_directory: profile },
  printing: { print_preview_sticky_settings: { appState: JSON.stringify(choices) } },
})

// With this option for `withTab`, the dialog saves a PDF on US Letter at once.
export const dialogThatPrints = { flags: [...flags, "--kiosk-printing"], preferences }

export const dialogThatWaits = { flags, preferences }

export async function printByButton(tab) {
  const findPdf = async () => (await readdir(tab.profile)).find(it => it.endsWith(".pdf"))
  await tab.press("Settings", "Print the map")
  const pdf = await until(async () => {
    const name = await findPdf()
    const bytes = name && await readFile(join(tab.profile, name))
    if (!bytes?.includes("%%EOF")) return null
    await rm(join(tab.profile, name))
    return bytes
  })
  await tab.settle()
  assert.equal(await findPdf(), undefined, "One press has printed twice.")
  return readBack(pdf, papers["US Letter"])
}

function pressCancel() {
  const all = root => [...root.querySelectorAll("*")]
    .flatMap(it => it.shadowRoot ? [it, ...all(it.shadowRoot)] : [it])
  all(document).find(it => it.matches(".cancel-button") && it.checkVisibility())?.click()
}

// The page can't answer while the dialog is open, so the press is awaited last.
export async function cancelPrinting(tab) {
  const press = tab.press("Settings", "Print the map")
  const findDialog = async () => (await tab.sendToBrowser("Target.getTargets")).targetInfos
    .find(it => it.url.startsWith("chrome://print"))
  const { targetId } = await until(findDialog)
  const { sessionId } = await tab.sendToBrowser("Target.attachToTarget", { targetId, flatten: true })

  // The dialog may not be drawn yet, and doesn't always answer once it has begun to close.
  await until(async () => {
    tab.sendToBrowser("Runtime.evaluate", { expression: `(${pressCancel})()` }, sessionId).catch(() => {})
    return !await findDialog()
  })
  await press
  await tab.settle()
}

// Opens a map and scrolls it, so that a printing which loses her place changes the picture that's
// returned. The menu is used first, so that the focus is where printing leaves it.
export async function openScrolled(tab, options, buttons) {
  await tab.open(options)
  await tab.press(...buttons, "Settings", "Bundles of 20")
  await tab.run(() => document.querySelector("main").scrollTo(1e4, 0))
  if (options.width >= 1260) await tab.run(() => scrollTo(0, 1e4))
  await tab.settle()
  return tab.screenshot()
}
