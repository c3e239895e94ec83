#!/usr/bin/env node
// The page with a larger default font.
import assert from "node:assert/strict"
import { run } from "./chromium.mjs"
import { findFaults } from "./faults.mjs"

async function expectToFit(tab, windows) {
  const faults = []
  for (const { fonts = [24], width, height = 740, isTouch = false } of windows) {
    await tab.resize(width, height, { isTouch })
    for (const font of fonts) {
      await tab.setDefaultFont(font)
      const rem = await tab.call(() => getComputedStyle(document.documentElement).fontSize)
      assert.equal(rem, `${font}px`)
      const found = await tab.call(findFaults, width)
      const where = `${font} px, ${width} by ${height}${isTouch ? ", touch" : ""}`
      if (found.length > 0) faults.push(`${where}: ${found.slice(0, 5).join("; ")}`)
    }
  }

  const screen = await tab.texts("h2, .controls button:last-child")
  assert(faults.length === 0, [screen.join(", "), ...faults].join("\n  "))
}

// The narrowest window, and those just past a change of layout. A touch screen has
// larger buttons, and a mouse's scroll bar takes some of the width.
const windows = [
  { width: 360, fonts: [24, 18] },
  { width: 601, fonts: [24, 9] },
  { width: 981, fonts: [24, 20, 17, 16] },
  ...[440, 541, 901, 1010, 1441].map(width => ({ width })),
  { width: 360, fonts: [24, 20, 17, 16], isTouch: true },
  ...[601, 981].map(width => ({ width, isTouch: true })),
]

await run({
  async "the beluga's marks, its Cut button and the stars can be read whole"(tab) {
    await tab.enter("Begin cutting")
    assert.deepEqual(await tab.texts(".marks .label"), ["Fair share 91", "Shrewd 117", "Best possible 143"])
    await expectToFit(tab, [
      { width: 1152, height: 720 },
      { width: 1024, height: 768 },
      { width: 360, fonts: [24, 20, 16] },
    ])
  },

  async "so can every step of every whale, and the saga"(tab) {
    for (let whale = 0; whale < 7; whale++) {
      if (whale > 0) await tab.enter("Next whale")
      await expectToFit(tab, windows)
      if (whale < 6) await tab.enter("Begin cutting")
      await expectToFit(tab, windows)
      await tab.cutAsItLies()
      await expectToFit(tab, windows)
      await tab.enter("Skip")
      await expectToFit(tab, windows)
    }

    await tab.enter("Hear your saga")
    await tab.enter("See the best plan")
    await tab.until("Try this plan")
    await expectToFit(tab, windows)
    await tab.enter("Try this plan")
    await expectToFit(tab, windows)
  },

  async "and the help, the questions, the hint, the best cuts and the notice"(tab) {
    await tab.call(() => { localStorage.year = localStorage.past_years = "{" })
    await tab.open(await tab.call(() => location.href))
    await tab.until("Dismiss")
    await expectToFit(tab, windows)
    const screens = [
      ["?"], ["Escape", "Begin cutting", "h"], ["Cut, and let them choose"],
      ["Cut anyway", "Enter", "See the best cuts"], ["Year 1000 · 46 kept", "Copy for a friend"], ["Begin that year"],
    ]
    for (const steps of screens) {
      for (const step of steps) await (step.includes(" ") ? tab.enter(step) : tab.press(step))
      await expectToFit(tab, windows)
    }
  },
})
