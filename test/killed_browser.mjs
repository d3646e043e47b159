#!/usr/bin/env node
// Plays the built site in Chromium, kills the browser, and opens the page again. A page test can
// only act out what that does to the browser's storage.
import { deepEqual } from "node:assert/strict"
import { spawn } from "node:child_process"
import { once } from "node:events"
import { mkdtemp, readFile, rm } from "node:fs/promises"
import { createServer } from "node:http"
import { tmpdir } from "node:os"
import { extname, join } from "node:path"
import { setTimeout as sleep } from "node:timers/promises"

const chromium = process.env.CHROME_PATH ?? process.env.CHROME ?? "chromium"
const types = { ".html": "text/html", ".js": "text/javascript", ".css": "text/css", ".svg": "image/svg+xml" }

const server = createServer(async (request, response) => {
  const path = request.url === "/" ? "/index.html" : request.url
  const body = await readFile(join(process.env.SITE, path)).catch(() => null)
  response.writeHead(body ? 200 : 404, { "content-type": types[extname(path)] ?? "text/plain" }).end(body)
})
await once(server.listen(0, "127.0.0.1"), "listening")
const url = `http://127.0.0.1:${server.address().port}/`

// Opens the page in a browser with this profile, takes the steps, and kills all its processes.
// The fault runs in the page, before its scripts.
async function untilKilled(profile, steps, fault = () => {}) {
  const flags = ["--headless", "--no-sandbox", "--remote-debugging-pipe", `--user-data-dir=${profile}`]
  const browser = spawn(chromium, flags, { detached: true, stdio: ["ignore", "ignore", "ignore", "pipe", "pipe"] })
  const waiting = new Map()
  let lastId = 0, unread = "", sessionId

  browser.stdio[4].setEncoding("utf8").on("error", () => {}).on("data", text => {
    const messages = (unread + text).split("\0")
    unread = messages.pop()
    for (const message of messages.map(JSON.parse)) waiting.get(message.id)?.(message.result)
  })

  const send = (method, params) => new Promise(resolve => {
    waiting.set(++lastId, resolve)
    browser.stdio[3].write(JSON.stringify({ id: lastId, sessionId, method, params }) + "\0")
  })

  // Runs a function in the page until it has an answer.
  async function ask(question, ...values) {
    const expression = `(${question})(...${JSON.stringify(values)})`
    for (let tries = 0; tries < 600; tries++) {
      const answer = (await send("Runtime.evaluate", { expression, returnByValue: true }))?.result.value
      if (answer) return answer
      await sleep(50)
    }
    throw new Error(`the page never answered ${expression}`)
  }

  const page = {
    texts: selector => ask(s => document.querySelector(s) && [...document.querySelectorAll(s)].map(e => e.textContent), selector),
    count: async selector => (await ask(s => [document.querySelectorAll(s).length], selector))[0],
    click: label => ask(label => {
      const button = [...document.querySelectorAll("button:enabled")].find(b => b.id === label || b.textContent === label)
      button?.click()
      return !!button
    }, label),
    type: text => ask(text => {
      const field = document.querySelector("dialog input")
      field.value = text
      return field.dispatchEvent(new Event("input", { bubbles: true }))
    }, text),
    reload: async () => {
      await ask(() => (window.isOld = true, location.reload(), true))
      await ask(() => !window.isOld)
    },
  }

  try {
    const { targetId } = await send("Target.createTarget", { url: "about:blank" })
    sessionId = (await send("Target.attachToTarget", { targetId, flatten: true })).sessionId
    await send("Page.enable")
    await send("Page.addScriptToEvaluateOnNewDocument", { source: `(${fault})()` })
    await send("Page.navigate", { url })
    await steps(page)
  } finally {
    process.kill(-browser.pid, "SIGKILL")
    await once(browser, "exit")
  }
}

function slowDisk() {
  const open = indexedDB.open.bind(indexedDB)
  indexedDB.open = (...values) => {
    const request = open(...values)
    request.addEventListener("success", event => {
      event.stopImmediatePropagation()
      setTimeout(() => request.dispatchEvent(new Event("success")), 4000)
    }, { once: true })
    return request
  }
}

function refusedReads() {
  IDBObjectStore.prototype.get = () => { throw new DOMException("busy", "UnknownError") }
}

// What was done five seconds before the kill has to be the first thing shown afterward, however slow
// the disk is, and still be there after a reload. A visit that can't read the disk mustn't spoil it.
async function outlasts(before, after) {
  const profile = await mkdtemp(join(tmpdir(), "killed-browser-"))
  try {
    await untilKilled(profile, async page => {
      await before(page)
      await sleep(5000)
    })
    await untilKilled(profile, async page => {
      await page.texts(".scoreboard")
      await sleep(1000)
    }, refusedReads)
    await untilKilled(profile, async page => {
      await expectOnlyLooking(page)
      await after(page)
      await page.reload()
      await after(page)
    }, slowDisk)
  } finally {
    await rm(profile, { recursive: true, force: true, maxRetries: 10 })
  }
}

// Until the slow disk answers, there's no game to see and nothing to press.
async function expectOnlyLooking(page) {
  deepEqual(await page.texts(".app"), ["Looking for your game…"])
  await sleep(1000)
  deepEqual([await page.texts(".app"), await page.count("button")], [["Looking for your game…"], 0])
}

async function startHouse(page, number) {
  await page.click("New game")
  await page.texts("dialog input")
  await page.type(number)
  await page.click("Move in")
}

async function playUsualPlan(page) {
  for (const label of ["Roll the dice", "die-0", "card-0", "die-3", "card-1", "die-1", "card-2", "Everyone talk!"]) {
    await page.click(label)
  }
}

async function whereabouts(page) {
  await page.texts(".scoreboard")
  await page.click("New game")
  const [, house] = (await page.texts("dialog")).join().match(/You’re now in (\d+)/)
  await page.click("Cancel")
  return [house, ...await page.texts("[aria-current=step]")]
}

// Chromium writes localStorage out five seconds after the first save, and then about once a minute.
const afterFirstWrite = () => sleep(6000)

await Promise.all([
  outlasts(
    async page => {
      await startHouse(page, "7")
      await playUsualPlan(page)
      await afterFirstWrite()
      await page.click("Skip to the end")
      await page.click("Next round")
      await playUsualPlan(page)
    },
    async page => {
      deepEqual(await whereabouts(page), ["7", "Lunch"])
      await page.click("Skip to the end")
      deepEqual(await page.texts(".total"), ["2", "3", "6"])
    },
  ),
  outlasts(
    page => startHouse(page, "7"),
    async page => {
      deepEqual(await whereabouts(page), ["7", "Breakfast"])
      await page.click("Roll the dice")
      deepEqual(await page.texts(".rolled"), ["3", "7", "7", "9"])
    },
  ),
  outlasts(
    async page => {
      await startHouse(page, "7")
      await afterFirstWrite()
      await startHouse(page, "48")
    },
    async page => deepEqual(await whereabouts(page), ["48", "Breakfast"]),
  ),
].map(run => run.catch(error => {
  console.error(error)
  process.exitCode = 1
})))

server.close()
