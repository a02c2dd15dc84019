#!/usr/bin/env node
// Takes pictures of the sliders, and measures each frame and its focus ring. A page test can't, since
// the browser draws those itself, and they aren't elements.
import assert from "node:assert/strict"
import zlib from "node:zlib"
import { withTheSite } from "./helpers/site.mjs"

const inks = { frame: [0x2b, 0x21, 0x16], ring: [0x8c, 0x2f, 0x1b] }
const keyCodes = { Tab: 9, End: 35, Home: 36, ArrowRight: 39 }

// A picture has this many dots to a pixel, along each side.
const sharpness = 2

// At 1280 by 900, the last check hangs on a fraction of a pixel. The slip covers 0.14 px of the supply
// slider's ring, and only for that does Tab scroll the page, which leaves room for the line that the
// slip gains at 0. With other fonts or a small change of layout, Tab may not scroll. The slip then
// grows over the ring, as README.md's limits allow, and this fails though the ring is drawn whole.
async function checkTheEnds(tab) {
  await tab.run(`${slider("Fruit")}.focus()`)
  await press(tab, "Home", "Tab", "End", "Tab", "Tab")
  const { frame } = await lookAt(tab, "Cost", 4)
  checkAlike((await lookAt(tab, "Fruit", 0)).frame, frame, "the frame at 0")
  checkAlike((await lookAt(tab, "Earthiness", 10)).frame, frame, "the frame at 10")
  for (const [key, notch] of [["End", 10], ["Home", 0]]) {
    await press(tab, key)
    assert((await lookAt(tab, "Supply", notch)).ring.isClosed, `the ring at ${notch} should go all the way round`)
  }
}

// Each notch is tried on the next slider. Tab reaches that in the middle of the window, with its
// frame just clear of the slip, or just inside the window's top.
async function checkEveryNotch(tab) {
  const names = ["Citrus", "Pine", "Fruit", "Earthiness", "Cost", "Supply"]
  let usual
  for (const [turn, notch] of [5, 0, 1, 2, 3, 4, 6, 7, 8, 9, 10].entries()) {
    const [previous, name] = names.slice(turn % 5)
    await tab.run(`${slider(name)}.focus()`)
    await press(tab, "Home", ...Array(notch).fill("ArrowRight"))
    const [box, slip] = [slider(name), `document.querySelector(".slip")`].map(it => `${it}.getBoundingClientRect()`)
    const distances = [`${box}.top - innerHeight / 2`, `${box}.bottom + 1 - ${slip}.top`, `${box}.top - 1`]
    await tab.run(`scrollBy({ top: ${distances[turn % 3]}, behavior: "instant" })`)
    await tab.run(`${slider(previous)}.focus({ preventScroll: true })`)
    await press(tab, "Tab")
    const shapes = await lookAt(tab, name, notch)
    usual ??= shapes
    for (const part of ["frame", "ring"]) checkAlike(shapes[part], usual[part], `the ${part} at ${notch}`)
  }
}

// The browser draws a frame to the nearest pixel, so its size can differ by one.
function checkAlike(shape, usual, name) {
  assert(shape.isClosed, `${name} should go all the way round`)
  const differences = shape.measures.map((measure, at) => Math.abs(measure - usual.measures[at]))
  assert(differences.every(far => far <= 1), `${name} measures ${shape.measures}, and not ${usual.measures}`)
}

// The shapes of a slider's frame and ring, as far as the window shows them.
async function lookAt(tab, name, notch) {
  assert.equal(await tab.run(`${slider(name)}.valueAsNumber`), notch)
  const box = await tab.run(`${slider(name)}.getBoundingClientRect().toJSON()`)
  const [left, top] = [Math.floor(box.x) - 6, Math.max(Math.floor(box.y) - 6, 0)]
  const clip = { x: left, y: top + await tab.run("scrollY"), width: box.width + 13, height: box.height + 13, scale: 1 }
  const picture = readPng(Buffer.from((await tab.send("Page.captureScreenshot", { clip })).data, "base64"))
  const middle = [box.x + (notch + 0.5) * box.width / 11 - left, box.y + box.height / 2 - top]
    .map(far => Math.round(far * sharpness))
  return { frame: shapeIn(picture, inks.frame, middle), ring: shapeIn(picture, inks.ring, middle) }
}

// Its measures are its width, its height, and how far it stops short of each corner, in pixels.
function shapeIn(picture, ink, middle) {
  const isInked = color => color.every((level, at) => Math.abs(level - ink[at]) < 25)
  const inked = picture.map(row => row.map(isInked))
  const dots = inked.flatMap((row, y) => row.flatMap((is, x) => is ? [[x, y]] : []))
  const [xs, ys] = [0, 1].map(axis => [Math.min, Math.max].map(end => end(...dots.map(dot => dot[axis]))))
  const corners = ys.flatMap(y => xs.map(x => Math.min(...dots.map(dot => Math.hypot(dot[0] - x, dot[1] - y)))))
  const measures = [xs[1] - xs[0], ys[1] - ys[0], ...corners].map(far => Math.round(far) / sharpness)
  return { measures, isClosed: isShutIn(inked, middle) }
}

// Whether every way from a dot to the picture's edge crosses ink.
function isShutIn(inked, start) {
  const blocked = inked.map(row => [...row]), reached = [start]
  for (const [x, y] of reached) {
    if (blocked[y]?.[x] === undefined) return false
    if (!blocked[y][x]) reached.push([x - 1, y], [x + 1, y], [x, y - 1], [x, y + 1])
    blocked[y][x] = true
  }

  return reached.length > 1
}

// Returns rows of [red, green, blue]. This reads only what Chromium writes.
function readPng(png) {
  const [width, height, size] = [png.readUInt32BE(16), png.readUInt32BE(20), png[25] === 6 ? 4 : 3]
  const chunks = []
  for (let at = 8; at < png.length; at += 12 + png.readUInt32BE(at)) {
    const content = png.subarray(at + 8, at + 8 + png.readUInt32BE(at))
    if (png.toString("latin1", at + 4, at + 8) === "IDAT") chunks.push(content)
  }

  const bytes = zlib.inflateSync(Buffer.concat(chunks)), stride = 1 + width * size, rows = []
  for (let y = 0; y < height; y++) {
    const row = bytes.subarray(y * stride + 1, (y + 1) * stride), above = rows[y - 1] ?? []
    row.forEach((_, at) => {
      const [a, b, c] = [row[at - size] ?? 0, above[at] ?? 0, above[at - size] ?? 0]
      const [paeth] = [a, b, c].sort((one, other) => Math.abs(a + b - c - one) - Math.abs(a + b - c - other))
      row[at] += [0, a, b, (a + b) >> 1, paeth][bytes[y * stride]]
    })
    rows.push(row)
  }

  return rows.map(row => Array.from({ length: width }, (_, x) => [...row.subarray(x * size, x * size + 3)]))
}

function slider(name) { return `document.querySelector("[aria-label='${name} weight']")` }

async function press(tab, ...keys) {
  for (const key of keys) {
    for (const type of ["keyDown", "keyUp"]) {
      await tab.send("Input.dispatchKeyEvent", { type, key, windowsVirtualKeyCode: keyCodes[key] })
      await tab.run("new Promise(done => requestAnimationFrame(() => requestAnimationFrame(done)))")
    }
  }
}

// Opens the six columns with "Leaders only" on. The words near a slider are in the same inks as its
// frame and ring, so they're left out.
async function openOnTheLeaders(open, width, height) {
  const tab = await open(2)
  await tab.send("Emulation.setDeviceMetricsOverride", { width, height, deviceScaleFactor: sharpness, mobile: false })
  await tab.send("Emulation.setEmulatedMedia", { features: [{ name: "prefers-color-scheme", value: "light" }] })
  await tab.run(`document.styleSheets[0].insertRule(".contribution * { color: transparent !important }")`)
  await tab.run(`document.querySelector(".leaders input").click()`)
  await tab.waitFor(`document.querySelectorAll("th.column").length === 3`)
  return tab
}

await withTheSite(async open => {
  for (const [width, height] of [[1280, 900], [390, 800]]) {
    console.log(`the ends, at ${width} by ${height}`)
    const tab = await openOnTheLeaders(open, width, height)
    await checkTheEnds(tab)
    await tab.close()
  }

  for (const [width, height] of [[1920, 800], [820, 700], [360, 640]]) {
    console.log(`every notch, at ${width} by ${height}`)
    const tab = await openOnTheLeaders(open, width, height)
    await checkEveryNotch(tab)
    await tab.close()
  }
})
