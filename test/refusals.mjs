#!/usr/bin/env node
// The page in a browser that won't give it the clipboard, or can't load the worker's script.
import assert from "node:assert/strict"
import { run } from "./chromium.mjs"

let workersRefused = 0

function withholds(path) {
  const isWorker = path.includes("worker")
  if (isWorker) workersRefused++
  return isWorker
}

await run({
  async "the page says so if the saga can't be copied"(tab) {
    await tab.call(() => {
      navigator.clipboard.writeText = async () => { throw new DOMException("Refused", "NotAllowedError") }
    })
    await tab.playAsItLies(1)
    for (const button of ["Year 1000 · 46 kept", "Copy for a friend"]) await tab.enter(button)
    await tab.drawn()
    assert.deepEqual(await tab.texts(".toast > :not(button)"), ["This browser wouldn't copy it."])
  },

  async "with no worker, it works out the same best plan itself"(tab) {
    await tab.playAsItLies(7)
    for (const button of ["Hear your saga", "See the best plan"]) await tab.enter(button)
    await tab.until("Try this plan")
    assert(workersRefused > 0)
    assert.deepEqual(await tab.texts(".plans td:last-child"), [
      "Lamps 143", "Boat 84", "Roof 89", "Feast 107", "Larder 88", "Debt 72", "Sledge 70",
    ])
    assert.equal((await tab.texts(".plan p"))[0], "The best plan totals 653, and yours 637.")
  },
}, { withholds })
