// Steps on the painting's grid, for a page from chromium.mjs.

export function waitForGrid(page) {
  return page.waitFor("the grid", () => document.querySelector(".grid") !== null)
}

// Presses a button, wherever it is.
export function choose(page, label) {
  return page.run(label => {
    const buttons = [...document.querySelectorAll("button")]
    buttons.find(button => (button.ariaLabel ?? button.textContent) === label).click()
  }, label)
}

// Sends a mouse event at the middle of a cell, and waits until the page has drawn its answer.
export async function mouseAt(page, column, row, event) {
  const place = await page.run((column, row) => {
    const box = document.querySelector(".grid").getBoundingClientRect(), side = box.width / 31
    return { x: box.left + (column + 0.5) * side, y: box.bottom - (row + 0.5) * side }
  }, column, row)

  await page.send("Input.dispatchMouseEvent", { ...event, ...place })
  await page.run(() => new Promise(resolve => requestAnimationFrame(() => setTimeout(resolve))))
}

export const press = { type: "mousePressed", button: "left", buttons: 1, clickCount: 1 }
export const release = { type: "mouseReleased", button: "left", buttons: 0, clickCount: 1 }

export async function paintCell(page, column, row) {
  for (const event of [press, release]) await mouseAt(page, column, row, event)
}

// What the grid shows, as text that's only good for comparing.
export function paintingShown(page) {
  return page.run(() => [...document.querySelectorAll(".grid .patch")].map(p => p.outerHTML).join())
}
