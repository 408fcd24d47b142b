// Chromium's real print dialog, which it doesn't have with --headless.
import { readFile, readdir, rm } from "node:fs/promises"
import { join } from "node:path"
import { setTimeout as sleep } from "node:timers/promises"
import { papers, readBack } from "./paper.mjs"

// These open a window with no display.
const flags = [
  "--ozone-platform=headless", "--ozone-override-screen-size=1920,1200", "--window-size=1600,1100",
  "--no-first-run",
]

const choices = {
  version: 2,
  recentDestinations: [{ id: "Save as PDF", origin: "local", account: "" }],
  selectedDestinationId: "Save as PDF",
  isHeaderFooterEnabled: false,
  mediaSize: { name: "NA_LETTER", width_microns: 215900, height_microns: 279400 },
}

const preferences = profile => ({
  savefile: { default_directory: profile },
  printing: { print_preview_sticky_settings: { appState: JSON.stringify(choices) } },
})

// With this option for `withTab`, the dialog saves a PDF on US Letter at once.
export const dialogThatPrints = { flags: [...flags, "--kiosk-printing"], preferences }

async function eventually(find) {
  for (let tries = 0; tries < 600; tries++) {
    const found = await find()
    if (found) return found
    await sleep(100)
  }
  throw new Error("The print dialog has done nothing for a minute.")
}

export async function printByButton(tab) {
  await tab.press("Settings", "Print the map")
  const pdf = await eventually(async () => {
    const name = (await readdir(tab.profile)).find(it => it.endsWith(".pdf"))
    const bytes = name && await readFile(join(tab.profile, name))
    if (!bytes?.includes("%%EOF")) return null
    await rm(join(tab.profile, name))
    return bytes
  })
  await tab.settle()
  return readBack(pdf, papers["US Letter"])
}
