#!/usr/bin/env node
// The page with a larger default font.
import assert from "node:assert/strict"
import { run } from "./chromium.mjs"
import { findFaults } from "./faults.mjs"

async function expectToFit(tab, windows) {
  const faults = []
  for (const { font, width, height = 740, isTouch = false } of windows) {
    await tab.setDefaultFont(font)
    await tab.resize(width, height, { isTouch })
    const rem = await tab.call(() => getComputedStyle(document.documentElement).fontSize)
    assert.equal(rem, `${font}px`)
    const found = await tab.call(findFaults, width)
    const where = `${font} px, ${width} by ${height}${isTouch ? ", touch" : ""}`
    if (found.length > 0) faults.push(`${where}: ${found.slice(0, 5).join("; ")}`)
  }

  const screen = await tab.texts("h2, .controls button:last-child")
  assert(faults.length === 0, [screen.join(", "), ...faults].join("\n  "))
}

await run({
  async "the beluga's marks, its Cut button and the stars can be read whole"(tab) {
    await tab.enter("Begin cutting")
    assert.deepEqual(await tab.texts(".marks .label"), ["Fair share 91", "Shrewd 117", "Best possible 143"])
    await expectToFit(tab, [
      { font: 24, width: 1152, height: 720 },
      { font: 24, width: 1024, height: 768 },
      { font: 24, width: 360 },
      { font: 20, width: 360 },
      { font: 16, width: 360 },
    ])
  },
})
