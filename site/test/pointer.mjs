#!/usr/bin/env node
// Checks strokes that end in ways that a page test can't make.
import assert from "node:assert/strict"
import { withPage } from "./support/chromium.mjs"
import { mouseAt, paintingShown, press, waitForGrid } from "./support/grid.mjs"

const drag = { type: "mouseMoved", button: "left", buttons: 1 }
const hover = { type: "mouseMoved", button: "none", buttons: 0 }

await withPage(process.env.SITE, async page => {
  await waitForGrid(page)
  await mouseAt(page, 0, 16, press)
  await mouseAt(page, 2, 16, drag)
  const painted = await paintingShown(page)

  // A context menu or a print dialog took the release, so the button is just found to be up.
  await mouseAt(page, 5, 12, hover)
  assert.ok((await paintingShown(page)) === painted, "The brush paints with no button down.")
})
