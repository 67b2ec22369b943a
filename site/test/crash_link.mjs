#!/usr/bin/env node
// Checks that a link still asks when it's what starts the browser again after a crash.
import assert from "node:assert/strict"
import { setTimeout as sleep } from "node:timers/promises"
import { withPage } from "./support/chromium.mjs"
import { choose, paintCell, paintingShown, waitForGrid } from "./support/grid.mjs"

const link = `#card=${"7".repeat(31 * 17)}`
const isShared = shown => shown.includes("depth-7") && !shown.includes("depth-4")

// Long enough for a late recovery to have undone the answer.
async function settledPainting(page) {
  await sleep(1000)
  return paintingShown(page)
}

// What the crash leaves behind, which is all that the page can see at first.
const leftovers = {
  "a blank card": page => choose(page, "Clear"),
  "an example": page => paintCell(page, 1, 17).then(() => choose(page, "Undo")),
  "an earlier stroke": page => paintCell(page, 1, 17),
  "the link's own painting": page => page.run(link => void (location.hash = link), link),
}

async function check(leftover, answer) {
  let own

  // Chromium writes localStorage to disk some 5 seconds after its first change, and then waits
  // about a minute. So the crash takes the three cells from there.
  async function paint(page) {
    await waitForGrid(page)
    await leftovers[leftover](page)
    await sleep(7000)
    for (const column of [1, 2, 3]) await paintCell(page, column, 16)
    own = await paintingShown(page)
    await sleep(3000)
  }

  await withPage(process.env.SITE, paint, async page => {
    await page.waitFor(`the question, after ${leftover}`, () => {
      const question = document.querySelector("dialog[open]")?.textContent
      return question?.includes("Open the shared painting?")
    })

    assert.equal(await paintingShown(page), own)
    await choose(page, answer)
    if (answer === "Open") {
      assert.ok(isShared(await settledPainting(page)), "The link's painting didn't stay.")
      await choose(page, "Undo")
    }

    assert.equal(await settledPainting(page), own)
  }, link)
}

for (const answer of ["Keep mine", "Open"]) {
  const checks = Object.keys(leftovers).map(leftover => check(leftover, answer))

  // Each has a browser to stop, even if another fails.
  await Promise.allSettled(checks)
  await Promise.all(checks)
}
