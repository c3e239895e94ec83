#!/usr/bin/env node
// A second click or tap that comes while the page is busy with the first.
import assert from "node:assert/strict"
import { run, sleep } from "./chromium.mjs"

async function beginYear(tab, number) {
  await tab.enter("Year 1000 · 0 kept")
  await tab.call(() => document.querySelector("[aria-label=Year]").select())
  await tab.send("Input.insertText", { text: `${number}` })
  await tab.enter("Begin that year")
}

async function pressTwice(tab, button, second) {
  const spot = { ...await tab.find(button), isTouch: second.isTouch }
  await sleep(600)
  await tab.point([spot, { ...spot, ...second }])
  await tab.drawn()
}

const doubleTap = rate => async tab => {
  await tab.resize(390, 750, { isTouch: true })
  await beginYear(tab, 978)
  await tab.playAsItLies(5)
  await tab.slowDown(rate)
  await pressTwice(tab, "Next whale", { after: 200, isTouch: true })
  await sleep(500)
  assert.deepEqual(await tab.texts(".offer :is(b, strong)"), ["Larder", "82", "Lamps", "95"])
  assert.deepEqual(await tab.texts(".offer:has(:checked) b"), ["Larder"])
  assert.equal(await tab.focused(), "need-larder")
  await tab.point([{ ...await tab.find("Begin cutting"), isTouch: true }])
  await tab.until("Cut, and let them choose")
}

// The second halves of a double tap, of two quick clicks, and of a double click so slow that
// nothing but the browser's count tells it from a click of its own.
const secondHalves = [{ after: 200, isTouch: true }, { after: 150 }, { after: 900, count: 2 }]

// Each step of a year, with the heading and the focus that it brings.
const steps = [
  ["Beluga", "lamps"], ["Narwhal", "larder"], ["Orca", "roof"], ["Right whale", "feast"],
  ["Humpback", "boat"], ["Sperm whale", "sledge"],
].flatMap(([whale, need]) => [
  ["Next whale", whale, `need-${need}`], ["Begin cutting", whale, "cut-0-top"], ["Skip", whale, "go-on"],
]).slice(1).concat([["Next whale", "Blue whale", "cut-0-top"]])

await run({
  "a double tap on Next whale leaves the choice open": doubleTap(1),
  "so it does at a quarter of the speed": doubleTap(4),

  async "two quick clicks on Next whale leave the blue whale uncut"(tab) {
    await tab.resize(1366, 768)
    await tab.playAsItLies(6)
    await pressTwice(tab, "Next whale", { after: 150 })
    await sleep(500)
    assert.deepEqual(await tab.texts("h2, .advice ~ button"), ["Blue whale", "Cut, and let them choose"])
    assert.equal(await tab.focused(), "cut-0-top")
  },

  async "two quick clicks on Begin cutting leave the first stake focused"(tab) {
    await tab.resize(1366, 768)
    await pressTwice(tab, "Begin cutting", { after: 150 })
    await sleep(500)
    assert.deepEqual(await tab.texts("h2, .advice ~ button"), ["Beluga", "Cut, and let them choose"])
    assert.equal(await tab.focused(), "cut-0-top")
  },

  async "the search's time doesn't count toward the 0.4 seconds"(tab) {
    await tab.resize(1366, 768)
    await tab.playAsItLies(5)
    await tab.slowDown(4)
    const saga = await tab.find("Year 1000 · 149 kept"), change = tab.nextChange()
    await tab.enter("Next whale")
    await tab.point([{ ...saga, after: 390 }], await change)
    assert.deepEqual(await tab.texts("h2"), ["Sperm whale"])
  },

  async "on a slow device, every kind of double press takes one step, all through a year"(tab) {
    await tab.resize(390, 750, { isTouch: true })
    await tab.slowDown(3)
    for (const [i, [button, whale, focused]] of steps.entries()) {
      if (button === "Skip") await tab.cutAsItLies()
      await pressTwice(tab, button, secondHalves[(i + Math.floor(i / 3)) % 3])
      assert.deepEqual([i, await tab.texts("h2"), await tab.focused()], [i, [whale], focused])
    }

    await tab.slowDown(1)
    await tab.playAsItLies(1)
    for (const button of ["Hear your saga", "See the best plan"]) await tab.enter(button)
    for (const [button, need] of [["Try this plan", "lamps"], ["Begin that year", "boat"]]) {
      await pressTwice(tab, button, secondHalves[2])
      assert.deepEqual([await tab.texts("h2"), await tab.focused()], [["Beluga"], `need-${need}`])
      await tab.enter((await tab.texts(".tally"))[0])
    }
  },
})
