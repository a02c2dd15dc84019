#!/usr/bin/env node
// Prints the built site to PDF, and reads the aroma drawings back from each sheet. A page test
// can't, since its print styles don't split the book into sheets.
import assert from "node:assert/strict"
import zlib from "node:zlib"
import { scores, withTheSite } from "./helpers/site.mjs"

const letter = { paperWidth: 8.5, paperHeight: 11 }
const a4 = { paperWidth: 8.27, paperHeight: 11.69 }

const printouts = [
  { blends: 2, isLeadersOnly: true, shown: "DEF", paper: letter },
  { blends: 3, isLeadersOnly: false, shown: "ABCDEFG", paper: { ...letter, landscape: true } },
  { blends: 3, isLeadersOnly: false, shown: "ABCDEFG", paper: { ...a4, landscape: true } },
  { blends: 0, isLeadersOnly: false, shown: "ABCD", paper: { ...letter, landscape: true } },
  { blends: 3, isLeadersOnly: true, shown: "DEFG", paper: letter },
]

// Returns how many sheets repeat the heads.
function check(sheets, shown) {
  const withHeads = sheets.map(drawingsOn).filter(drawings => drawings.length > 0)
  assert(withHeads.length > 0, "a printout should have the drawings")
  for (const drawings of withHeads) {
    drawings.forEach((drawing, at) => checkAlike(drawing, withHeads[0][at]))
    assert.deepEqual(drawings.map(scoresOf), ["original", ...shown].map(hop => scores[hop]))
  }

  return withHeads.length - 1
}

// Whatever a drawing has on the first sheet, its veins and dashes too, it has on the others.
function checkAlike(drawing, first) {
  assert.equal(drawing.length, first.length, "a drawing should have the first sheet's shapes")
  drawing.forEach(({ x, y, width, height }, at) => {
    const differences = [x - first[at].x, y - first[at].y, width - first[at].width, height - first[at].height]
    assert(differences.every(far => Math.abs(far) < 0.5), "a shape should be as on the first sheet")
  })
}

// A drawing is the curved shapes around a small round dot. Their points are measured from that dot,
// in the drawing's own units, of which the dot is 4.4 across.
function drawingsOn(shapes) {
  const curved = shapes.filter(shape => shape.steps.includes("c"))
  const isDot = ({ steps, width, height }) => /^mc{4,}h?f$/.test(steps) && width < 4 && Math.abs(width - height) < 0.05
  return curved.filter(isDot).sort((a, b) => a.x - b.x).map(dot => {
    const fromDot = ([x, y]) => [x - dot.x, y - dot.y].map(far => far * 4.4 / dot.width)
    return curved
      .map(({ steps, points }) => ({ steps, points: points.map(fromDot) }))
      .filter(({ points }) => points.every(point => Math.hypot(...point) < 66))
      .map(shape => ({ ...shape, ...extentOf(shape.points) }))
  })
}

// A bract is two filled curves, and the first ends at its tip. One that's 62 long is a score of 5.
function scoresOf(drawing) {
  const bracts = drawing.filter(shape => shape.steps === "mcchf")
  return bracts.map(({ points }) => Math.round(Math.hypot(...points[3]) / 62 * 50) / 10)
}

// The shapes that are filled or stroked on each sheet. This reads only what Chromium writes.
function readSheets(pdf) {
  const text = pdf.toString("latin1")
  return [...text.matchAll(/\/Type \/Page\n.*?\/Contents (\d+)/gs)].map(([, id]) => {
    const start = text.indexOf("stream\n", text.indexOf(`\n${id} 0 obj`)) + "stream\n".length
    return readShapes(zlib.inflateSync(pdf.subarray(start)).toString("latin1"))
  })
}

function readShapes(content) {
  const shapes = [], outer = []
  let place = (x, y) => [x, y], steps = "", points = []
  for (const line of content.split("\n")) {
    const words = line.split(" "), step = words.pop(), n = words.map(Number), around = place
    if (step === "q") outer.push(place)
    if (step === "Q") place = outer.pop()
    if (step === "cm") place = (x, y) => around(n[0] * x + n[2] * y + n[4], n[1] * x + n[3] * y + n[5])
    if (/^[mlch]$/.test(step)) {
      steps += step
      for (let at = 0; at < n.length; at += 2) points.push(place(n[at], n[at + 1]))
    }

    if (/^(f\*?|S)$/.test(step)) shapes.push({ steps: steps + step, points, ...extentOf(points) })
    if (/^(f\*?|S|n)$/.test(step)) [steps, points] = ["", []]
  }

  return shapes
}

function extentOf(points) {
  const [xs, ys] = [0, 1].map(axis => points.map(point => point[axis]))
  const middle = all => (Math.min(...all) + Math.max(...all)) / 2
  const span = all => Math.max(...all) - Math.min(...all)
  return { x: middle(xs), y: middle(ys), width: span(xs), height: span(ys) }
}

async function print(open, { blends, isLeadersOnly, shown, paper }) {
  const tab = await open(blends)
  if (isLeadersOnly) await tab.run(`document.querySelector(".leaders input").click()`)
  await tab.waitFor(`document.querySelectorAll("th.column").length === ${shown.length}`)
  const { data } = await tab.send("Page.printToPDF", paper)
  await tab.close()
  return Buffer.from(data, "base64")
}

await withTheSite(async open => {
  let repeats = 0
  for (const printout of printouts) {
    console.log(JSON.stringify(printout))
    repeats += check(readSheets(await print(open, printout)), printout.shown)
  }

  assert(repeats > 0, "some of these should run on to a second sheet")
})
