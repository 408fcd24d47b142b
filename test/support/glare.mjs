import assert from "node:assert/strict"
import { test } from "node:test"
import { white } from "./colors.mjs"
import { faultsIn, measureText } from "./legibility.mjs"
import { screens } from "./screens.mjs"

// The window is tall enough that nothing has to be scrolled to.
export const height = 2400

export async function testEveryScreen(tab, width) {
  for (const [screen, buttons] of Object.entries(screens)) {
    await test(`${screen} can be read at ${width} pixels, on a light device or a dark one`, async () => {
      await tab.open({ width, height, scheme: "dark" })
      await tab.press(...buttons)
      const pieces = await measureText(tab)
      assert.deepEqual(faultsIn(pieces), [])
      assert.deepEqual(pieces.filter(it => it.isCutOff || it.spills).map(it => it.text), [])

      await tab.hideCaret()
      const whenDark = await tab.screenshot()
      await tab.setScheme("light")
      await tab.settle()
      assert.ok(await tab.screenshot() === whenDark, "A dark device changes the picture.")
      const ground = await tab.run(() => getComputedStyle(document.body).backgroundColor)
      assert.equal(ground, white)

      await tab.hover("button, a, input, select, tr")
      assert.deepEqual(faultsIn(await measureText(tab)), [])
    })
  }
}
