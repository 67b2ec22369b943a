// Reads just enough of a PDF from Chromium to count its pages and measure a line.
import { inflateSync } from "node:zlib"

const mmPerPoint = 25.4 / 72

export function pageCount(pdf) {
  return pdf.toString("latin1").match(/\/Type \/Page\b/g).length
}

// The size of the box round the first path that's stroked.
export function firstStrokeMm(pdf) {
  const saved = []
  let scale = [mmPerPoint, mmPerPoint], points = []
  for (const line of drawingIn(pdf).split("\n")) {
    const words = line.trim().split(" ")
    const operator = words.pop(), numbers = words.map(Number)
    if (operator === "q") saved.push(scale)
    if (operator === "Q") scale = saved.pop()
    if (operator === "cm") scale = [scale[0] * numbers[0], scale[1] * numbers[3]]
    if (operator === "m" || operator === "l") points.push(numbers)
    if (operator === "f" || operator === "n") points = []
    if (operator === "S") {
      return scale.map((factor, axis) => {
        const places = points.map(point => point[axis] * factor)
        return Math.max(...places) - Math.min(...places)
      })
    }
  }

  throw new Error("The PDF has no stroked path.")
}

function drawingIn(pdf) {
  const streams = pdf.toString("latin1").matchAll(/stream\r?\n(.*?)endstream/gs)
  const texts = [...streams].map(match => `${inflateSync(Buffer.from(match[1], "latin1"))}`)
  return texts.find(text => text.includes(" cm\n")) ?? ""
}
