#!/usr/bin/env node
// A page test can't turn on forced colors. So this opens the built site in Chromium itself, in a
// light theme and a dark one, and judges it by the pixels that are drawn.
import { spawn } from "node:child_process"
import { once } from "node:events"
import fs from "node:fs"
import http from "node:http"
import os from "node:os"
import path from "node:path"
import { setTimeout as sleep } from "node:timers/promises"

const types = { ".html": "text/html", ".css": "text/css", ".js": "text/javascript" }
const server = http.createServer((request, response) => {
  const name = new URL(request.url, "http://site").pathname.replace(/^\/$/, "/index.html")
  fs.readFile(path.join(process.env.SITE, name), (error, body) => {
    response.writeHead(error ? 404 : 200, { "content-type": types[path.extname(name)] ?? "" })
    response.end(body)
  })
})
await once(server.listen(0, "127.0.0.1"), "listening")

// It's only shown this site, and its sandbox won't start in a container.
const profile = fs.mkdtempSync(path.join(os.tmpdir(), "forced-colors-"))
const chromium = spawn(
  process.env.CHROME_PATH ?? process.env.CHROME ?? "chromium",
  ["--headless", "--no-sandbox", "--remote-debugging-pipe", `--user-data-dir=${profile}`],
  { stdio: ["ignore", "ignore", "ignore", "pipe", "pipe"] },
)
process.on("exit", () => chromium.kill())
setTimeout(() => { throw new Error("Chromium took over five minutes") }, 300_000).unref()

const replies = new Map()
let unread = ""
chromium.stdio[4].setEncoding("utf8").on("data", text => {
  const messages = (unread + text).split("\0")
  unread = messages.pop()
  for (const message of messages.map(json => JSON.parse(json))) replies.get(message.id)?.(message)
})

async function send(method, params, sessionId) {
  const id = replies.size + 1
  chromium.stdio[3].write(JSON.stringify({ id, method, params, sessionId }) + "\0")
  const { result, error } = await new Promise(resolve => replies.set(id, resolve))
  if (error || result.exceptionDetails) throw new Error(JSON.stringify(error ?? result))
  return result
}

async function openTab(theme, slab) {
  const { browserContextId } = await send("Target.createBrowserContext")
  const { targetId } = await send("Target.createTarget", { url: "about:blank", browserContextId })
  const { sessionId } = await send("Target.attachToTarget", { targetId, flatten: true })
  const call = (method, params) => send(method, params, sessionId)
  const run = async (code, ...values) => {
    const expression = `(${code})(...${JSON.stringify(values)})`
    const reply = await call("Runtime.evaluate", { expression, returnByValue: true, awaitPromise: true })
    return reply.result.value
  }

  const size = { width: 1280, height: 720, deviceScaleFactor: 2, mobile: false }
  await call("Emulation.setDeviceMetricsOverride", size)
  await call("Emulation.setEmulatedMedia", {
    features: [
      { name: "forced-colors", value: "active" },
      { name: "prefers-color-scheme", value: theme },
      { name: "prefers-reduced-motion", value: "reduce" },
    ],
  })
  await call("Page.navigate", { url: `http://127.0.0.1:${server.address().port}/?slab=${slab}` })
  while (!(await run(() => document.querySelector("#tally") !== null))) await sleep(50)
  return {
    async press(keys) {
      for (const key of keys) {
        for (const type of ["keyDown", "keyUp"]) await call("Input.dispatchKeyEvent", { type, key })
      }
    },
    click: selector => run(target => document.querySelector(target).click(), selector),
    async look(selector) {
      await run(() => Promise.allSettled(document.getAnimations().map(motion => motion.finished)))
      return run(shadesOfWords, selector, (await call("Page.captureScreenshot")).data)
    },
  }
}

// This runs in the page. For each piece of text that's in sight and can be used, it gives the
// luminance of its darkest pixel, its lightest and its median, which is its background.
async function shadesOfWords(selector, png) {
  const picture = await createImageBitmap(new Blob([Uint8Array.from(atob(png), c => c.charCodeAt(0))]))
  const pen = new OffscreenCanvas(picture.width, picture.height).getContext("2d")
  pen.drawImage(picture, 0, 0)
  const linear = value => (value <= 10 ? value / 3294.6 : ((value / 255 + 0.055) / 1.055) ** 2.4)
  const found = []
  const texts = document.createTreeWalker(document.querySelector(selector), NodeFilter.SHOW_TEXT)
  while (texts.nextNode()) {
    const { data: words, parentElement } = texts.currentNode
    const range = new Range()
    range.selectNode(texts.currentNode)
    const box = range.getClientRects()[0]
    if (!box || !/\w/.test(words) || parentElement.closest("svg, :disabled")) continue
    const onTop = document.elementFromPoint(box.x + box.width / 2, box.y + box.height / 2)
    if (!onTop?.contains(parentElement)) continue

    // A pixel is left out all round, so that a border isn't taken for ink.
    const inside = [box.x + 1, box.y + 1, box.width - 2, box.height - 2]
    const { data } = pen.getImageData(...inside.map(length => length * devicePixelRatio))
    const shades = []
    for (let i = 0; i < data.length; i += 4) {
      shades.push(0.2126 * linear(data[i]) + 0.7152 * linear(data[i + 1]) + 0.0722 * linear(data[i + 2]))
    }

    shades.sort((a, b) => a - b)
    found.push({ words, darkest: shades[0], lightest: shades.at(-1), ground: shades[shades.length >> 1] })
  }

  return found
}

// This is WCAG's ratio, which should be 4.5 for words and 3 for anything else.
const contrast = (a, b) => (Math.max(a, b) + 0.05) / (Math.min(a, b) + 0.05)

function expect(isRight, complaint) {
  if (isRight) return
  console.log(complaint)
  process.exitCode = 1
}

function expectLegible(texts, where) {
  expect(texts.length > 0, `${where}: there are no words`)
  for (const { words, darkest, lightest } of texts) {
    const ratio = contrast(darkest, lightest)
    expect(ratio >= 4.5, `${where}: "${words}" has a contrast of ${ratio.toFixed(1)}`)
  }
}

for (const theme of ["light", "dark"]) {
  const tab = await openTab(theme, 5)
  await tab.press("hhhhn")
  const rows = await tab.look(".laid")
  const read = rows.map(text => text.words).join(", ")
  expect(read === "Sauropod, Fits 16 prints, Sauropod, Fits 16 prints", `${theme}: the rows say ${read}`)
  expectLegible(rows, `${theme}, the rows`)
  expect(contrast(rows[0].ground, rows[2].ground) >= 3, `${theme}: the row in hand doesn't stand out`)

  // Then every word of the page, with each thing that can be pressed, marked or grayed.
  for (const [state, keys, button, selector] of [
    ["a found template in hand", "", "#who-is-left button", ".page"],
    ["a loose template in hand", "", ".tray button", ".page"],
    ["the chalk in hand", "c", null, ".page:has(.chalking)"],
    ["the animals walking", "nnnxhhhhhh", null, ".page:has(#parade)"],
    ["the shelf", "", ".masthead button:nth-last-of-type(2)", "dialog"],
  ]) {
    await tab.press(keys)
    if (button) await tab.click(button)
    expectLegible(await tab.look(selector), `${theme}, with ${state}`)
  }
}

send("Browser.close")
await once(chromium, "exit")
fs.rmSync(profile, { recursive: true, force: true, maxRetries: 5 })
process.exit()
