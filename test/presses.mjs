#!/usr/bin/env node
// A second click or tap that comes while the page is busy with the first.
import assert from "node:assert/strict"
import { run, sleep } from "./chromium.mjs"

async function beginYear(tab, number) {
  await tab.enter("Year 1000 · 0 kept")
  await tab.call(() => document.querySelector("[aria-label=Year]").select())
  await tab.send("Input.insertText", { text: `${number}` })
  await tab.enter("Begin that year")
}

async function pressTwice(tab, button, second) {
  const spot = { ...await tab.find(button), isTouch: second.isTouch }
  await sleep(600)
  await tab.point([spot, { ...spot, ...second }])
  await tab.drawn()
}

const doubleTap = rate => async tab => {
  await tab.resize(390, 750, { isTouch: true })
  await beginYear(tab, 978)
  await tab.playAsItLies(5)
  await tab.slowDown(rate)
  await pressTwice(tab, "Next whale", { after: 200, isTouch: true })
  await sleep(500)
  assert.deepEqual(await tab.texts(".offer :is(b, strong)"), ["Larder", "82", "Lamps", "95"])
  assert.deepEqual(await tab.texts(".offer:has(:checked) b"), ["Larder"])
  assert.equal(await tab.focused(), "need-larder")
  await tab.point([{ ...await tab.find("Begin cutting"), isTouch: true }])
  await tab.until("Cut, and let them choose")
}

await run({
  "a double tap on Next whale leaves the choice open": doubleTap(1),
  "so it does at a quarter of the speed": doubleTap(4),

  async "two quick clicks on Next whale leave the blue whale uncut"(tab) {
    await tab.resize(1366, 768)
    await tab.playAsItLies(6)
    await pressTwice(tab, "Next whale", { after: 150 })
    await sleep(500)
    assert.deepEqual(await tab.texts("h2, .advice ~ button"), ["Blue whale", "Cut, and let them choose"])
    assert.equal(await tab.focused(), "cut-0-top")
  },

  async "two quick clicks on Begin cutting leave the first stake focused"(tab) {
    await tab.resize(1366, 768)
    await pressTwice(tab, "Begin cutting", { after: 150 })
    await sleep(500)
    assert.deepEqual(await tab.texts("h2, .advice ~ button"), ["Beluga", "Cut, and let them choose"])
    assert.equal(await tab.focused(), "cut-0-top")
  },
})
