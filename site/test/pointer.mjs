#!/usr/bin/env node
// Checks that however the button comes up, the stroke ends there and is saved. A page test can
// only let go in the usual way.
import assert from "node:assert/strict"
import { withPage } from "./support/chromium.mjs"
import { hover, mouseAt, paintingShown, press, release, waitForGrid } from "./support/grid.mjs"

const drag = { type: "mouseMoved", button: "left", buttons: 1 }
const rightPress = { ...press, button: "right", buttons: 3 }
const rightRelease = { ...release, button: "right" }

// The events that the page gets. A context menu or a print dialog can keep some of them from it.
const endings = {
  "a release": [release],
  "a release while another button is down": [rightPress, { ...release, buttons: 2 }, rightRelease],
  "a release that's lost": [],
  "a release that's lost to a context menu": [rightPress],
}

function paintingSaved(page) {
  return page.run(() => Object.entries(localStorage).find(([key]) => key.endsWith("painting"))?.[1])
}

await withPage(process.env.SITE, async page => {
  await waitForGrid(page)

  // Each stroke has a row of sky to itself.
  let row = 16
  for (const [name, events] of Object.entries(endings)) {
    const shown = await paintingShown(page), saved = await paintingSaved(page)
    await mouseAt(page, 0, row, press)
    await mouseAt(page, 2, row, drag)
    const painted = await paintingShown(page)
    assert.ok(painted !== shown, `Nothing was painted before ${name}.`)

    for (const event of events) await mouseAt(page, 2, row, event)
    await mouseAt(page, 5, 8, hover)
    assert.ok((await paintingShown(page)) === painted, `The brush goes on after ${name}.`)
    assert.ok((await paintingSaved(page)) !== saved, `The stroke isn't saved after ${name}.`)
    row -= 1
  }
})
