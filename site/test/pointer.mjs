#!/usr/bin/env node
// Checks that however the button comes up, a drag ends there, and a stroke is saved. A page test
// can only let go in the usual way.
import assert from "node:assert/strict"
import { setTimeout as sleep } from "node:timers/promises"
import { withPage } from "./support/chromium.mjs"
import {
  choose, hover, mouseAt, mouseOn, paintingShown, press, release, waitForStillCard,
} from "./support/grid.mjs"

const drag = { type: "mouseMoved", button: "left", buttons: 1 }
const rightPress = { ...press, button: "right", buttons: 3 }
const rightRelease = { ...release, button: "right" }

// The events that the page gets. A context menu or a print dialog can keep some of them from it.
const endings = {
  "a release": [release],
  "a release while another button is down": [rightPress, { ...release, buttons: 2 }, rightRelease],
  "a release that's lost": [],
  "a release that's lost to a context menu": [rightPress],
}

function paintingSaved(page) {
  return page.run(() => Object.entries(localStorage).find(([key]) => key.endsWith("painting"))?.[1])
}

async function checkStrokes(page) {
  // Each stroke has a row of sky to itself.
  let row = 17
  for (const [name, events] of Object.entries(endings)) {
    const shown = await paintingShown(page), saved = await paintingSaved(page)
    await mouseAt(page, 1, row, press)
    await mouseAt(page, 3, row, drag)
    const painted = await paintingShown(page)
    assert.ok(painted !== shown, `Nothing was painted before ${name}.`)

    for (const event of events) await mouseAt(page, 3, row, event)
    await mouseAt(page, 6, 9, hover)
    assert.ok((await paintingShown(page)) === painted, `The brush goes on after ${name}.`)
    assert.ok((await paintingSaved(page)) !== saved, `The stroke isn't saved after ${name}.`)
    row -= 1
  }
}

// All that a drag can change: the painting, the card's pose and the template's place.
async function scene(page) {
  return (await paintingShown(page)) + (await page.run(() => {
    const parts = [...document.querySelectorAll(".picture > g, .sheet")]
    return JSON.stringify(parts.map(part => part.getBoundingClientRect()))
  }))
}

// Whichever button began it, and whether or not it had moved yet.
async function checkNothingFollows(page, surface) {
  let y = 60
  for (const [button, buttons] of [["left", 1], ["right", 2], ["middle", 4]]) {
    const other = button === "left" ? rightPress : { ...press, buttons: buttons + 1 }
    for (const ending of [[{ ...release, button }], [], [other]]) {
      for (const xs of [[], [90]]) {
        y += 12
        const untouched = await scene(page)
        await mouseOn(page, surface, 60, y, { ...press, button, buttons })
        for (const x of xs) await mouseOn(page, surface, x, y, { ...drag, button, buttons })
        for (const event of ending) await mouseOn(page, surface, xs[0] ?? 60, y, event)
        const before = await scene(page)

        // Only the grid answers a press that hasn't moved.
        if (xs.length === 0 && surface !== ".grid") {
          assert.ok(before === untouched, `${surface} moves at a ${button} press.`)
        }

        for (const x of [260, 20]) {
          await mouseOn(page, surface, x, y, hover)
          const steps = JSON.stringify({ button, xs, ending })
          assert.ok((await scene(page)) === before, `${surface} follows the mouse after ${steps}.`)
        }
      }
    }
  }

  await checkDrags(page, surface, 200, 240)
  for (const [button, buttons, from, to] of [["right", 2, 160, 120], ["left", 1, 300, 340]]) {
    await mouseOn(page, surface, from, 40, { ...press, button, buttons })
    await mouseOn(page, surface, 20, 40, hover)
    await checkDrags(page, surface, from, to)
  }
}

// However the last press ended, the next drag works.
async function checkDrags(page, surface, fromX, toX) {
  const before = await scene(page)
  await mouseOn(page, surface, fromX, 40, press)
  for (const event of [drag, release]) await mouseOn(page, surface, toX, 40, event)
  assert.ok((await scene(page)) !== before, `${surface} can't be dragged afterward.`)
}

await withPage(process.env.SITE, async page => {
  await waitForStillCard(page)
  await choose(page, "Template")
  await page.waitFor("the template", () => document.querySelector(".sheet") !== null)
  for (let times = 0; times < 3; times++) await choose(page, "Zoom in")
  await sleep(1000)
  await checkNothingFollows(page, ".frame")

  await choose(page, "Preview")
  await checkStrokes(page)
  await checkNothingFollows(page, ".grid")
  await checkNothingFollows(page, ".picture")
})
