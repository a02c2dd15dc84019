#!/usr/bin/env node
// Prints the built site to PDF, and reads the aroma drawings back from each sheet. A page test
// can't, since its print styles don't split the book into sheets.
import assert from "node:assert/strict"
import { spawn } from "node:child_process"
import { once } from "node:events"
import fs from "node:fs"
import http from "node:http"
import os from "node:os"
import path from "node:path"
import zlib from "node:zlib"

// The citrus, pine, fruit and earthiness of the original, and of each column.
const scores = {
  original: [4, 2, 3, 2], A: [4, 2, 4, 1], B: [5, 4, 2, 2], C: [2, 2, 3, 4], D: [4, 2, 3, 2],
  E: [4.5, 3, 3, 1.5], F: [3.5, 3, 2.5, 3], G: [3.5, 3, 2.5, 3],
}

const letter = { paperWidth: 8.5, paperHeight: 11 }
const a4 = { paperWidth: 8.27, paperHeight: 11.69 }

const printouts = [
  { blends: 2, isLeadersOnly: true, shown: "DEF", paper: letter },
  { blends: 3, isLeadersOnly: false, shown: "ABCDEFG", paper: { ...letter, landscape: true } },
  { blends: 3, isLeadersOnly: false, shown: "ABCDEFG", paper: { ...a4, landscape: true } },
  { blends: 0, isLeadersOnly: false, shown: "ABCD", paper: { ...letter, landscape: true } },
  { blends: 3, isLeadersOnly: true, shown: "DEFG", paper: letter },
]

// Returns how many sheets repeat the heads.
function check(sheets, shown) {
  const withHeads = sheets.map(drawingsOn).filter(drawings => drawings.length > 0)
  assert(withHeads.length > 0, "a printout should have the drawings")
  for (const drawings of withHeads) {
    drawings.forEach((drawing, at) => checkAlike(drawing, withHeads[0][at]))
    assert.deepEqual(drawings.map(scoresOf), ["original", ...shown].map(hop => scores[hop]))
  }

  return withHeads.length - 1
}

// Whatever a drawing has on the first sheet, its veins and dashes too, it has on the others.
function checkAlike(drawing, first) {
  assert.equal(drawing.length, first.length, "a drawing should have the first sheet's shapes")
  drawing.forEach(({ x, y, width, height }, at) => {
    const differences = [x - first[at].x, y - first[at].y, width - first[at].width, height - first[at].height]
    assert(differences.every(far => Math.abs(far) < 0.5), "a shape should be as on the first sheet")
  })
}

// A drawing is the curved shapes around a small round dot. Their points are measured from that dot,
// in the drawing's own units, of which the dot is 4.4 across.
function drawingsOn(shapes) {
  const curved = shapes.filter(shape => shape.steps.includes("c"))
  const isDot = ({ steps, width, height }) => /^mc{4,}h?f$/.test(steps) && width < 4 && Math.abs(width - height) < 0.05
  return curved.filter(isDot).sort((a, b) => a.x - b.x).map(dot => {
    const fromDot = ([x, y]) => [x - dot.x, y - dot.y].map(far => far * 4.4 / dot.width)
    return curved
      .map(({ steps, points }) => ({ steps, points: points.map(fromDot) }))
      .filter(({ points }) => points.every(point => Math.hypot(...point) < 66))
      .map(shape => ({ ...shape, ...extentOf(shape.points) }))
  })
}

// A bract is two filled curves, and the first ends at its tip. One that's 62 long is a score of 5.
function scoresOf(drawing) {
  const bracts = drawing.filter(shape => shape.steps === "mcchf")
  return bracts.map(({ points }) => Math.round(Math.hypot(...points[3]) / 62 * 50) / 10)
}

// The shapes that are filled or stroked on each sheet. This reads only what Chromium writes.
function readSheets(pdf) {
  const text = pdf.toString("latin1")
  return [...text.matchAll(/\/Type \/Page\n.*?\/Contents (\d+)/gs)].map(([, id]) => {
    const start = text.indexOf("stream\n", text.indexOf(`\n${id} 0 obj`)) + "stream\n".length
    return readShapes(zlib.inflateSync(pdf.subarray(start)).toString("latin1"))
  })
}

function readShapes(content) {
  const shapes = [], outer = []
  let place = (x, y) => [x, y], steps = "", points = []
  for (const line of content.split("\n")) {
    const words = line.split(" "), step = words.pop(), n = words.map(Number), around = place
    if (step === "q") outer.push(place)
    if (step === "Q") place = outer.pop()
    if (step === "cm") place = (x, y) => around(n[0] * x + n[2] * y + n[4], n[1] * x + n[3] * y + n[5])
    if (/^[mlch]$/.test(step)) {
      steps += step
      for (let at = 0; at < n.length; at += 2) points.push(place(n[at], n[at + 1]))
    }

    if (/^(f\*?|S)$/.test(step)) shapes.push({ steps: steps + step, points, ...extentOf(points) })
    if (/^(f\*?|S|n)$/.test(step)) [steps, points] = ["", []]
  }

  return shapes
}

function extentOf(points) {
  const [xs, ys] = [0, 1].map(axis => points.map(point => point[axis]))
  const middle = all => (Math.min(...all) + Math.max(...all)) / 2
  const span = all => Math.max(...all) - Math.min(...all)
  return { x: middle(xs), y: middle(ys), width: span(xs), height: span(ys) }
}

// The example with 5 kg of Morning Star, and the first few of the blends E, F and G.
function benchWith(blends) {
  const aroma = ([citrus, pine, fruit, earth]) => ({ citrus, pine, fruit, earth })
  const lot = (name, alpha, price, stock, hop) => ({ name, alpha, price, stock, aroma: aroma(scores[hop]) })
  return {
    original: {
      name: "Larkhill Gold", alpha: 9, price: 30, dose: 2.4, batches_wanted: 8, aroma: aroma(scores.original),
    },
    lots: [
      lot("Wren’s Early", 8, 34, 12, "A"), lot("North Beacon", 14.4, 36, 10, "B"),
      lot("Old Friar", 4.5, 21, 50, "C"), lot("Morning Star", 10, 31, 5, "D"),
    ].map((each, at) => [at + 1, each]),
    weights: { citrus: 7, pine: 4, fruit: 4, earth: 3, cost: 4, supply: 3 },
    blends: [1, 2, 2].slice(0, blends).map((first, at) => [at + 5, { first, second: first + 1, share: 5 }]),
  }
}

async function print(send, url, { blends, isLeadersOnly, shown, paper }) {
  const { targetId } = await send("Target.createTarget", { url: "about:blank" })
  const { sessionId } = await send("Target.attachToTarget", { targetId, flatten: true })
  const run = async expression => (await send("Runtime.evaluate", { expression }, sessionId)).result.value
  const waitFor = async condition => {
    while (!(await run(condition))) await new Promise(done => setTimeout(done, 50))
  }

  const source = `localStorage["stand-in-hop"] = JSON.stringify(${JSON.stringify(benchWith(blends))})`
  await send("Page.enable", {}, sessionId)
  await send("Page.addScriptToEvaluateOnNewDocument", { source }, sessionId)
  await send("Page.navigate", { url }, sessionId)
  await waitFor(`document.querySelectorAll("th.lot").length === ${4 + blends}`)
  if (isLeadersOnly) await run(`document.querySelector(".leaders input").click()`)
  await waitFor(`document.querySelectorAll("th.lot").length === ${shown.length}`)
  const { data } = await send("Page.printToPDF", paper, sessionId)
  await send("Target.closeTarget", { targetId })
  return Buffer.from(data, "base64")
}

function serveTheSite() {
  const types = { ".html": "text/html", ".css": "text/css", ".js": "text/javascript" }
  return http.createServer((request, response) => {
    const file = path.join(process.env.SITE, request.url === "/" ? "index.html" : request.url)
    if (!fs.existsSync(file)) return response.writeHead(404).end()
    response.writeHead(200, { "content-type": types[path.extname(file)] ?? "text/plain" })
    response.end(fs.readFileSync(file))
  }).listen(0, "127.0.0.1")
}

// Returns a function that sends Chromium a DevTools command, and waits for its result.
function talkTo(chromium) {
  const waiting = []
  let unread = ""
  chromium.stdio[4].setEncoding("utf8").on("data", more => {
    const messages = (unread + more).split("\0")
    unread = messages.pop()
    for (const message of messages.map(each => JSON.parse(each))) waiting[message.id]?.(message)
  })

  return (method, params, sessionId) => new Promise((resolve, reject) => {
    const id = waiting.push(({ error, result }) => error ? reject(new Error(error.message)) : resolve(result)) - 1
    chromium.stdio[3].write(JSON.stringify({ id, method, params, sessionId }) + "\0")
  })
}

const server = serveTheSite()
await once(server, "listening")
const profile = fs.mkdtempSync(path.join(os.tmpdir(), "printout-"))
const chromium = spawn(
  process.env.CHROME ?? process.env.CHROME_PATH ?? "chromium",
  ["--headless", "--no-sandbox", "--remote-debugging-pipe", `--user-data-dir=${profile}`],
  { stdio: ["ignore", "ignore", "ignore", "pipe", "pipe"], timeout: 120_000 },
)
const send = talkTo(chromium), closed = once(chromium, "close")
server.unref()
try {
  let repeats = 0
  for (const printout of printouts) {
    console.log(JSON.stringify(printout))
    const pdf = await print(send, `http://127.0.0.1:${server.address().port}/`, printout)
    repeats += check(readSheets(pdf), printout.shown)
  }

  assert(repeats > 0, "some of these should run on to a second sheet")
} finally {
  send("Browser.close")
  await closed
  fs.rmSync(profile, { recursive: true, maxRetries: 5 })
}
