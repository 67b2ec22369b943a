#!/usr/bin/env node
// Checks that Undo keeps 200 steps. A page test would take minutes over so many clicks.
import assert from "node:assert/strict"
import { withPage } from "./support/chromium.mjs"
import { choose, paintCell, paintingShown, waitForGrid } from "./support/grid.mjs"

function canUndo(page) {
  return page.run(() => !document.querySelector("[aria-label=Undo]").disabled)
}

await withPage(process.env.SITE, async page => {
  await waitForGrid(page)
  await choose(page, "Clear")

  // Loading the page again ends the history, so Clear isn't one of the steps.
  await page.send("Page.navigate", { url: await page.run(() => location.href) })
  await waitForGrid(page)
  assert.ok(!(await canUndo(page)), "Undo outlasts a reload.")

  const shown = []
  for (let at = 0; at < 201; at++) {
    await paintCell(page, 1 + at % 31, 1 + Math.floor(at / 31))
    shown.push(await paintingShown(page))
  }

  assert.equal(new Set(shown).size, 201, "A click painted nothing.")
  for (let undone = 1; undone <= 200; undone++) {
    assert.ok(await canUndo(page), `Undo is off after ${undone - 1} steps.`)
    await choose(page, "Undo")
    assert.equal(await paintingShown(page), shown[200 - undone])
  }

  assert.ok(!(await canUndo(page)), "Undo keeps more than 200 steps.")
})
