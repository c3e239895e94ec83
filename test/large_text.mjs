#!/usr/bin/env node
// The page with a larger default font.
import assert from "node:assert/strict"
import { run } from "./chromium.mjs"
import { findFaults } from "./faults.mjs"

async function expectToFit(tab, windows) {
  // A star swells as it's lit.
  const features = [{ name: "prefers-reduced-motion", value: "reduce" }]
  await tab.send("Emulation.setEmulatedMedia", { features })
  const faults = []
  for (const { font, width, height = 740, isTouch = false } of windows) {
    await tab.setDefaultFont(font)
    await tab.resize(width, height, { isTouch })
    const rem = await tab.call(() => getComputedStyle(document.documentElement).fontSize)
    assert.equal(rem, `${font}px`)
    const found = await tab.call(findFaults, width)
    const where = `${font} px, ${width} by ${height}${isTouch ? ", touch" : ""}`
    if (found.length > 0) faults.push(`${where}: ${found.slice(0, 5).join("; ")}`)
  }

  const screen = await tab.texts("h2, .controls button:last-child")
  assert(faults.length === 0, [screen.join(", "), ...faults].join("\n  "))
}

// The narrowest window, and both sides of the widths at which the layout changes. A touch screen has
// larger buttons, and a mouse's scroll bar takes some of the width.
const windows = [
  ...[360, 440, 541, 601, 901, 981, 1010, 1441].map(width => ({ font: 24, width })),
  ...[360, 601, 981].map(width => ({ font: 24, width, isTouch: true })),
  ...[20, 17, 16].flatMap(font => [{ font, width: 360, isTouch: true }, { font, width: 981 }]),
  { font: 18, width: 360 },
  { font: 9, width: 601 },
]

await run({
  async "the beluga's marks, its Cut button and the stars can be read whole"(tab) {
    await tab.enter("Begin cutting")
    assert.deepEqual(await tab.texts(".marks .label"), ["Fair share 91", "Shrewd 117", "Best possible 143"])
    await expectToFit(tab, [
      { font: 24, width: 1152, height: 720 },
      { font: 24, width: 1024, height: 768 },
      { font: 24, width: 360 },
      { font: 20, width: 360 },
      { font: 16, width: 360 },
    ])
  },

  async "so can every step of every whale, and the saga"(tab) {
    for (let whale = 0; whale < 7; whale++) {
      if (whale > 0) await tab.enter("Next whale")
      await expectToFit(tab, windows)
      if (whale < 6) await tab.enter("Begin cutting")
      await expectToFit(tab, windows)
      await tab.cutAsItLies()
      await expectToFit(tab, windows)
      await tab.enter("Skip")
      await expectToFit(tab, windows)
    }

    await tab.enter("Hear your saga")
    await tab.enter("See the best plan")
    await tab.until("Try this plan")
    await expectToFit(tab, windows)
    await tab.enter("Try this plan")
    await expectToFit(tab, windows)
  },

  async "and the help, the questions, the hint, the best cuts and the notice"(tab) {
    await tab.call(() => { localStorage.year = localStorage.past_years = "{" })
    await tab.open(await tab.call(() => location.href))
    await tab.until("Dismiss")
    await expectToFit(tab, windows)
    const screens = [
      ["?"], ["Escape", "Begin cutting", "h"], ["Cut, and let them choose"],
      ["Cut anyway", "Enter", "See the best cuts"], ["Year 1000 · 46 kept", "Copy for a friend"], ["Begin that year"],
    ]
    for (const steps of screens) {
      for (const step of steps) await (step.includes(" ") ? tab.enter(step) : tab.press(step))
      await expectToFit(tab, windows)
    }
  },
})
