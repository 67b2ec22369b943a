#!/usr/bin/env node
// A roof is painted in slices, and only the screen's pixels can tell whether their seams show.
import assert from "node:assert/strict"
import { withPage } from "./support/chromium.mjs"
import { choose, mouseAt, press, release, waitForGrid } from "./support/grid.mjs"

async function paintBlock(page, from, to) {
  await mouseAt(page, ...from, press)
  await mouseAt(page, ...to, { ...press, type: "mouseMoved" })
  await mouseAt(page, ...to, release)
}

// The colors on the screen along a line that runs down the flat sheet, across the widest roof.
async function colorsAlong(page, x, top, bottom) {
  const { data } = await page.send("Page.captureScreenshot")
  return page.run(async (data, x, top, bottom) => {
    const image = new Image()
    image.src = `data:image/png;base64,${data}`
    await image.decode()
    const screen = new OffscreenCanvas(image.width, image.height).getContext("2d")
    screen.drawImage(image, 0, 0)

    const levels = [...document.querySelectorAll(".picture > .level")]
    const roof = levels.findLast(face => face.querySelector(".paper").getBBox().width > 10)
    const colors = new Set()
    for (let y = top; y <= bottom; y += 0.02) {
      const place = new DOMPoint(x, y).matrixTransform(roof.getScreenCTM())
      const pixel = [place.x, place.y].map(at => Math.floor(at * devicePixelRatio))
      colors.add(screen.getImageData(...pixel, 1, 1).data.join())
    }

    return [...colors]
  }, data, x, top, bottom)
}

await withPage(process.env.SITE, async page => {
  await waitForGrid(page)
  await page.waitFor("the open card", () => document.querySelector(".angle").textContent === "90°")

  // A hall that's 8 deep and 4 high, with a tower on its left to shade part of its roof.
  for (const label of ["Clear", "Block", "Depth 8"]) await choose(page, label)
  await paintBlock(page, [1, 1], [4, 17])
  await paintBlock(page, [5, 1], [31, 4])

  for (const deviceScaleFactor of [1, 1.5, 2]) {
    const screen = { width: 1280, height: 900, deviceScaleFactor, mobile: false }
    await page.send("Emulation.setDeviceMetricsOverride", screen)
    for (const [light, x, top, bottom] of [["sun", 25, 22, 28], ["shade", 8.5, 24, 27]]) {
      const colors = await colorsAlong(page, x, top, bottom)
      const roof = `At ${deviceScaleFactor}x, the roof in the ${light}`
      assert.equal(colors.length, 1, `${roof} is ${colors.join(" and ")}.`)
    }
  }
})
