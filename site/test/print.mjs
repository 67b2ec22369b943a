#!/usr/bin/env node
// Checks what a page test can't see: the styles that the lines and marks end up with, that the
// download opens, the sheets that come out of the printer, and that the Print button prints.
import assert from "node:assert/strict"
import { existsSync, readFileSync } from "node:fs"
import { join } from "node:path"
import { until, withPage } from "./support/chromium.mjs"
import { choose, paintCell } from "./support/grid.mjs"
import { firstStrokeMm, pageCount } from "./support/pdf.mjs"

const cardsMm = { small: [111, 150], medium: [148, 200], large: [185, 250] }
const gatehouseMm = { small: [111, 108], medium: [148, 144], large: [185, 180] }
const oneCellMm = { small: [21, 24], medium: [28, 32], large: [35, 40] }
const papersInches = { A4: [8.27, 11.69], Letter: [8.5, 11] }

// It presses where the button is, as a person would.
async function click(page, label) {
  const place = await page.run(label => {
    const button = [...document.querySelectorAll("button")].find(b => b.textContent === label)
    button.scrollIntoView({ block: "center", behavior: "instant" })
    const box = button.getBoundingClientRect()
    return { x: box.x + box.width / 2, y: box.y + box.height / 2 }
  }, label)

  for (const type of ["mousePressed", "mouseReleased"]) {
    await page.send("Input.dispatchMouseEvent", { type, ...place, button: "left", clickCount: 1 })
  }
}

async function chooseSize(page, size) {
  await page.run(size => {
    const picker = document.querySelector("select")
    picker.value = size
    picker.dispatchEvent(new Event("change", { bubbles: true }))
    return new Promise(resolve => requestAnimationFrame(() => setTimeout(resolve)))
  }, size)
}

// So that the printout and the file have waste, and its place in their key.
async function cutWindow(page) {
  await choose(page, "Cut out")
  await paintCell(page, 10, 8)
  await choose(page, "Depth 4")
}

// A style sheet can overrule a line's attributes, and make a fold solid or hide it.
async function checkLooks(page, media, within) {
  await page.send("Emulation.setEmulatedMedia", { media })
  const looks = await page.run(within => {
    return [...document.querySelectorAll(`${within} path[class*="line-"]`)].map(path => {
      const { stroke, strokeDasharray, fill } = getComputedStyle(path)
      const shows = path.checkVisibility({ opacityProperty: true, visibilityProperty: true })
      return { stroke, dashes: strokeDasharray.replaceAll(/px|,/g, ""), fill, shows }
    })
  }, within)

  const lines = [
    { stroke: "rgb(17, 17, 17)", dashes: "none" },
    { stroke: "rgb(208, 43, 43)", dashes: "0.34 0.12 0.08 0.12 0.34 0" },
    { stroke: "rgb(31, 99, 208)", dashes: "0.2 0.1333" },
  ].map(line => ({ ...line, fill: "none", shows: true }))
  assert.deepEqual(looks, [...lines, ...lines], `the lines and their key, for ${media}`)
  await page.send("Emulation.setEmulatedMedia", { media: "" })
}

async function checkFills(page) {
  const fillOf = selector => {
    return page.run(selector => getComputedStyle(document.querySelector(selector)).fill, selector)
  }

  assert.equal(await fillOf(".grid path.overhang"), 'url("#overhang-hatch")')
  assert.equal(await fillOf("#overhang-hatch rect"), "rgb(255, 74, 92)")
  assert.equal(await fillOf(".grid path.unheld"), 'url("#unheld-dots")')
  assert.equal(await fillOf("#unheld-dots circle"), "rgb(178, 102, 255)")
  assert.equal(await fillOf(".grid path.opening"), 'url("#opening-cross")')
  assert.equal(await fillOf(".grid path.thin"), 'url("#thin-hatch")')
  assert.equal(await fillOf("#thin-hatch rect"), "rgb(255, 182, 39)")

  await page.send("Emulation.setEmulatedMedia", { media: "print" })
  assert.equal(await fillOf(".printout .ink"), "rgb(86, 97, 140)")
  assert.equal(await fillOf(".printout .waste"), "rgb(189, 189, 189)")
  await page.send("Emulation.setEmulatedMedia", { media: "" })
}

// A browser shows nothing of an SVG file that's malformed, or that lacks its namespace.
async function checkDownload(page) {
  await click(page, "Download SVG")
  const file = join(page.downloads, "pop-up-card.svg")
  await until("the download", () => existsSync(file))
  await page.run(async base64 => {
    const image = new Image()
    image.src = `data:image/svg+xml;base64,${base64}`
    await image.decode()
  }, readFileSync(file, "base64"))
}

// The browser shrinks a page that's too wide and splits one that's too long, without a word.
async function checkSheets(page, when, settings = {}, sizesMm = cardsMm) {
  for (const [size, expectedMm] of Object.entries(sizesMm)) {
    await chooseSize(page, size)
    for (const [paper, [paperWidth, paperHeight]] of Object.entries(papersInches)) {
      const { data } = await page.send("Page.printToPDF", { paperWidth, paperHeight, ...settings })
      const pdf = Buffer.from(data, "base64")
      const card = `With ${when}, a ${size} card`
      assert.equal(pageCount(pdf), 1, `${card} takes more than one sheet of ${paper}.`)

      const edgeMm = firstStrokeMm(pdf)
      const isTrue = edgeMm.every((mm, axis) => Math.abs(mm - expectedMm[axis]) < 0.1)
      assert.ok(isTrue, `${card} measures ${edgeMm.join(" by ")} mm on ${paper}.`)
    }
  }
}

async function failToSave(page) {
  await page.run(() => {
    scrollTo(0, 0)
    Storage.prototype.setItem = () => {
      throw new DOMException("There's no room.", "QuotaExceededError")
    }
  })

  await paintCell(page, 1, 2)
  await page.waitFor("the notice", () => document.body.innerText.includes("couldn't be saved"))
}

// Nothing that's on the screen, or left over from the last print, may change what comes out.
async function checkSheetsAlways(page) {
  await checkSheets(page, "a fresh page")
  await checkSheets(page, "headers and footers", { displayHeaderFooter: true })
  await checkSheets(page, "landscape chosen", { landscape: true, preferCSSPageSize: true })
  for (const [opener, closer] of [["Help", "Got it"], ["Examples", "Examples"]]) {
    await click(page, opener)
    await checkSheets(page, `${opener} open`)
    await click(page, closer)
  }

  await click(page, "Copy link")
  await checkSheets(page, "a toast up")
  await failToSave(page)
  await checkSheets(page, "a notice up")
}

async function checkFitted(page) {
  await page.run(() => document.querySelector("[role=switch]").click())
  await choose(page, "Clear")
  await click(page, "Examples")
  await choose(page, "Gatehouse")
  await checkSheets(page, "Gatehouse fitted", {}, gatehouseMm)

  for (const label of ["Clear", "Depth 1"]) await choose(page, label)
  await page.run(() => scrollTo(0, 0))
  await paintCell(page, 16, 1)
  await checkSheets(page, "one cell fitted", {}, oneCellMm)
}

async function checkButton(page) {
  await page.run(() => addEventListener("beforeprint", () => (window.hasBegunPrinting = true)))
  await click(page, "Print template")
  await page.waitFor("the Print button to print", () => window.hasBegunPrinting)
}

await withPage(process.env.SITE, async page => {
  await page.waitFor("the page", () => document.querySelector(".printout svg") !== null)
  await cutWindow(page)
  await click(page, "Template")
  await page.waitFor("the template", () => document.querySelector(".mat .sheet") !== null)
  await checkLooks(page, "screen", ".mat")
  await checkLooks(page, "print", ".printout")
  await checkFills(page)
  await checkDownload(page)
  await checkSheetsAlways(page)
  await checkFitted(page)

  // This comes last, because nothing closes the print dialog.
  await checkButton(page)
})
