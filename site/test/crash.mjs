#!/usr/bin/env node
// Checks that the painting outlasts a browser that's killed, which a page test can't do.
import assert from "node:assert/strict"
import { setTimeout as sleep } from "node:timers/promises"
import { until, withPage } from "./support/chromium.mjs"
import { paintCell, paintingShown, waitForGrid } from "./support/grid.mjs"

let painted

async function paint(page) {
  await waitForGrid(page)
  const example = await paintingShown(page)

  // Chromium writes localStorage to disk some 5 seconds after its first change, and then waits
  // about a minute. So the first stroke gets that write, and the second doesn't.
  for (const [row, waitMs] of [[2, 6000], [3, 3000]]) {
    await paintCell(page, 1, row)
    await sleep(waitMs)
  }

  painted = await paintingShown(page)
  assert.notEqual(painted, example)
}

await withPage(process.env.SITE, paint, async page => {
  await waitForGrid(page)
  await until("the painting to come back", async () => (await paintingShown(page)) === painted)
})
