// Steps on the painting's grid and the rest of the page, for a tab from chromium.mjs.

export function waitForGrid(page) {
  return page.waitFor("the grid", () => document.querySelector(".grid") !== null)
}

// The preview swings open by itself, and holding its slider stops that.
export async function waitForStillCard(page) {
  await waitForGrid(page)
  await page.run(() => {
    const slider = document.querySelector(".hinge input")
    slider.value = 90
    slider.dispatchEvent(new Event("input", { bubbles: true }))
  })

  await page.waitFor("the card", () => document.querySelector(".angle").textContent === "90°")
}

// Presses a button, wherever it is.
export function choose(page, label) {
  return page.run(label => {
    const buttons = [...document.querySelectorAll("button")]
    buttons.find(button => (button.ariaLabel ?? button.textContent) === label).click()
  }, label)
}

// Sends a mouse event at some pixels from an element's top left corner, and waits until the page
// has drawn its answer.
export async function mouseOn(page, selector, x, y, event) {
  const box = await boxOf(page, selector)
  await page.send("Input.dispatchMouseEvent", { ...event, x: box.left + x, y: box.top + y })
  await page.run(() => new Promise(resolve => requestAnimationFrame(() => setTimeout(resolve))))
}

export function boxOf(page, selector) {
  return page.run(selector => {
    return document.querySelector(selector).getBoundingClientRect().toJSON()
  }, selector)
}

// The same, at the middle of a cell. Columns and rows count from 1, as they do on the page.
export async function mouseAt(page, column, row, event) {
  const { width, height } = await boxOf(page, ".grid"), side = width / 31
  await mouseOn(page, ".grid", (column - 0.5) * side, height - (row - 0.5) * side, event)
}

export const hover = { type: "mouseMoved", button: "none", buttons: 0 }
export const press = { type: "mousePressed", button: "left", buttons: 1, clickCount: 1 }
export const release = { type: "mouseReleased", button: "left", buttons: 0, clickCount: 1 }

export async function paintCell(page, column, row) {
  for (const event of [press, release]) await mouseAt(page, column, row, event)
}

// What the grid shows, as text that's only good for comparing.
export function paintingShown(page) {
  return page.run(() => [...document.querySelectorAll(".grid .patch")].map(p => p.outerHTML).join())
}
