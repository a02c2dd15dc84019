// Opens the built site in Chromium, for the scripts that read back what it draws.
import { spawn } from "node:child_process"
import { once } from "node:events"
import fs from "node:fs"
import http from "node:http"
import os from "node:os"
import path from "node:path"

// The citrus, pine, fruit and earthiness of the original, and of each column.
export const scores = {
  original: [4, 2, 3, 2], A: [4, 2, 4, 1], B: [5, 4, 2, 2], C: [2, 2, 3, 4], D: [4, 2, 3, 2],
  E: [4.5, 3, 3, 1.5], F: [3.5, 3, 2.5, 3], G: [3.5, 3, 2.5, 3],
}

// Calls `use` with a function that opens a tab, and closes Chromium afterwards.
export async function withTheSite(use) {
  const server = serveTheSite()
  await once(server, "listening")
  const profile = fs.mkdtempSync(path.join(os.tmpdir(), "stand-in-hop-"))
  const chromium = spawn(
    process.env.CHROME ?? process.env.CHROME_PATH ?? "chromium",
    ["--headless", "--no-sandbox", "--remote-debugging-pipe", `--user-data-dir=${profile}`],
    { stdio: ["ignore", "ignore", "ignore", "pipe", "pipe"], timeout: 120_000 },
  )
  const send = talkTo(chromium), closed = once(chromium, "close")
  server.unref()
  try {
    await use(blends => openTab(send, `http://127.0.0.1:${server.address().port}/`, blends))
  } finally {
    send("Browser.close")
    await closed
    fs.rmSync(profile, { recursive: true, maxRetries: 5 })
  }
}

async function openTab(send, url, blends) {
  const { targetId } = await send("Target.createTarget", { url: "about:blank" })
  const { sessionId } = await send("Target.attachToTarget", { targetId, flatten: true })
  const tab = {
    send: (method, params) => send(method, params, sessionId),
    close: () => send("Target.closeTarget", { targetId }),
    async run(expression) {
      const answer = await tab.send("Runtime.evaluate", { expression, returnByValue: true, awaitPromise: true })
      return answer.result.value
    },
    async waitFor(condition) {
      while (!(await tab.run(condition))) await new Promise(done => setTimeout(done, 50))
    },
  }

  const source = `localStorage["stand-in-hop"] = JSON.stringify(${JSON.stringify(benchWith(blends))})`
  await tab.send("Page.enable")
  await tab.send("Page.addScriptToEvaluateOnNewDocument", { source })
  await tab.send("Page.navigate", { url })
  await tab.waitFor(`document.querySelectorAll("th.column").length === ${4 + blends}`)
  return tab
}

// The example with 5 kg of Morning Star, and the first few of the blends E, F and G.
function benchWith(blends) {
  const aroma = ([citrus, pine, fruit, earth]) => ({ citrus, pine, fruit, earth })
  const lot = (name, alpha, price, stock, hop) => ({ name, alpha, price, stock, aroma: aroma(scores[hop]) })
  return {
    original: {
      name: "Larkhill Gold", alpha: 9, price: 30, dose: 2.4, batches_wanted: 8, aroma: aroma(scores.original),
    },
    lots: [
      lot("Wren’s Early", 8, 34, 12, "A"), lot("North Beacon", 14.4, 36, 10, "B"),
      lot("Old Friar", 4.5, 21, 50, "C"), lot("Morning Star", 10, 31, 5, "D"),
    ].map((each, at) => [at + 1, each]),
    weights: { citrus: 7, pine: 4, fruit: 4, earth: 3, cost: 4, supply: 3 },
    blends: [1, 2, 2].slice(0, blends).map((first, at) => [at + 5, { first, second: first + 1, share: 5 }]),
  }
}

function serveTheSite() {
  const types = { ".html": "text/html", ".css": "text/css", ".js": "text/javascript" }
  return http.createServer((request, response) => {
    const file = path.join(process.env.SITE, request.url === "/" ? "index.html" : request.url)
    if (!fs.existsSync(file)) return response.writeHead(404).end()
    response.writeHead(200, { "content-type": types[path.extname(file)] ?? "text/plain" })
    response.end(fs.readFileSync(file))
  }).listen(0, "127.0.0.1")
}

// Returns a function that sends Chromium a DevTools command, and waits for its result.
function talkTo(chromium) {
  const waiting = []
  let unread = ""
  chromium.stdio[4].setEncoding("utf8").on("data", more => {
    const messages = (unread + more).split("\0")
    unread = messages.pop()
    for (const message of messages.map(each => JSON.parse(each))) waiting[message.id]?.(message)
  })

  return (method, params, sessionId) => new Promise((resolve, reject) => {
    const id = waiting.push(({ error, result }) => error ? reject(new Error(error.message)) : resolve(result)) - 1
    chromium.stdio[3].write(JSON.stringify({ id, method, params, sessionId }) + "\0")
  })
}
