#!/usr/bin/env node
// Checks that the preview turns only while it's dragged. A page test can only let go in the usual
// way.
import assert from "node:assert/strict"
import { withPage } from "./support/chromium.mjs"
import { hover, mouseOn, press, release, waitForStillCard } from "./support/grid.mjs"

function pose(page) {
  return page.run(() => document.querySelector(".picture > g").getAttribute("transform"))
}

await withPage(process.env.SITE, async page => {
  await waitForStillCard(page)
  for (const [button, buttons] of [["right", 2], ["left", 1]]) {
    const before = await pose(page)
    await mouseOn(page, ".picture", 100, 100, { ...press, button, buttons })
    await mouseOn(page, ".picture", 300, 100, hover)
    assert.equal(await pose(page), before, `The card turns after a ${button} release is lost.`)

    await mouseOn(page, ".picture", 100, 100, press)
    await mouseOn(page, ".picture", 130, 100, { ...hover, button: "left", buttons: 1 })
    await mouseOn(page, ".picture", 130, 100, release)
    assert.notEqual(await pose(page), before, "A drag doesn't turn the card.")
  }
})
