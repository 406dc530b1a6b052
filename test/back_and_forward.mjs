#!/usr/bin/env node
// Goes Back and Forward in a real Chromium, which keeps the pages that a tab has left alive. A page
// test's browser loads them afresh.
import assert from "node:assert/strict"
import { spawn } from "node:child_process"
import { once } from "node:events"
import { existsSync, mkdtempSync, readFileSync, rmSync } from "node:fs"
import { createServer } from "node:http"
import { tmpdir } from "node:os"
import { extname, join } from "node:path"
import { setTimeout as sleep } from "node:timers/promises"

const { SITE, CHROME, CHROME_PATH, STET_NO_BROWSER_SANDBOX } = process.env

const types = { ".html": "text/html", ".js": "text/javascript", ".svg": "image/svg+xml" }
const server = createServer((request, response) => {
  const path = new URL(request.url, site).pathname
  const file = join(SITE, path == "/" ? "index.html" : path)
  response.setHeader("content-type", types[extname(file)] ?? "text/html")
  response.end(existsSync(file) ? readFileSync(file) : "<h2>Elsewhere</h2>")
})
await once(server.listen(0, "127.0.0.1"), "listening")

// One server stands for two sites, since it has two names.
const site = `http://127.0.0.1:${server.address().port}`
const otherSite = `http://localhost:${server.address().port}`

const profile = mkdtempSync(join(tmpdir(), "football-"))
const flags = ["--headless", "--remote-debugging-pipe", "--force-prefers-reduced-motion"]
if (STET_NO_BROWSER_SANDBOX) flags.push("--no-sandbox")
const chromium = spawn(CHROME_PATH ?? CHROME ?? "chromium", [...flags, `--user-data-dir=${profile}`], {
  stdio: ["ignore", "ignore", "ignore", "pipe", "pipe"],
  timeout: 300_000,
})

// Chromium's messages are JSON, and each ends in a zero byte.
const awaited = []
let unread = ""
chromium.stdio[4].setEncoding("utf8").on("data", text => {
  const messages = (unread + text).split("\0")
  unread = messages.pop()
  for (const { id, result } of messages.map(message => JSON.parse(message))) awaited[id]?.(result)
})

function send(method, params, sessionId) {
  return new Promise(resolve => {
    const id = awaited.push(resolve) - 1
    chromium.stdio[3].write(JSON.stringify({ id, method, params, sessionId }) + "\0")
  })
}

// `setup` is a script to run before each page's own.
async function openTab(setup = "") {
  const { targetId } = await send("Target.createTarget", { url: "about:blank" })
  const { sessionId } = await send("Target.attachToTarget", { targetId, flatten: true })
  const call = (method, params) => send(method, params, sessionId)
  await call("Page.enable")
  await call("Page.addScriptToEvaluateOnNewDocument", { source: setup })

  async function run(expression) {
    return (await call("Runtime.evaluate", { expression, userGesture: true }))?.result.value
  }

  async function waitFor(expression, expected) {
    const deadline = Date.now() + 20_000
    let found
    while ((found = await run(expression)) !== expected && Date.now() < deadline) await sleep(50)
    assert.equal(found, expected)
  }

  // A page that has been left mustn't answer for the one that's coming.
  async function arrive(url, method, params) {
    await run("window.isLeft = true; addEventListener('pageshow', () => window.isLeft = false)")
    await call(method, params)
    await waitFor("!window.isLeft && document.readyState == 'complete' && location.href", url)
  }

  return {
    run,
    visit: url => arrive(url, "Page.navigate", { url }),
    reload: async () => arrive(await run("location.href"), "Page.reload"),
    async go(steps) {
      const { entries, currentIndex } = await call("Page.getNavigationHistory")
      const { id, url } = entries[currentIndex + steps]
      await arrive(url, "Page.navigateToHistoryEntry", { entryId: id })
    },
    click: label => waitFor(
      `var button = [...document.querySelectorAll("button:enabled")]
        .find(button => (button.ariaLabel ?? button.textContent) == "${label}")
      button?.click()
      button != null`,
      true,
    ),
    shows: (...texts) => waitFor(
      `[...document.querySelectorAll(".score b, .status-text h2")].map(e => e.textContent).join()`,
      texts.join(),
    ),
  }
}

// On the Doughnut, Jo takes a pass on (10, 3), and the Blues stand firm.
async function openJosChance(setup) {
  const moves = [{ run: { child: "jo", dx: 1, dy: 2 } }, { kick: "left" }, "stand_firm"]
  const tab = await openTab(setup)
  await tab.visit(`${site}/`)
  await tab.run(`sessionStorage.match = '${JSON.stringify({ gluing: "plain", skill: null, moves })}'`)
  await tab.reload()
  await tab.shows(0, 0, "Reds: move a child")
  return tab
}

async function keepsTheGoal(byWayOf, setup) {
  console.log("Back and Forward keep a goal, by way of", byWayOf)
  const tab = await openJosChance(setup)
  for (const url of [...byWayOf, `${site}/?again`]) await tab.visit(url)
  await tab.click("Stay put")
  await tab.click("Kick up right: goal!")
  await tab.shows(1, 0, "Jo scores!")
  await tab.go(-1 - byWayOf.length)
  await tab.shows(1, 0, "Jo scores!")
  await tab.click("Play on")
  await tab.shows(1, 0, "Blues: move a child")
  await tab.go(1 + byWayOf.length)
  await tab.shows(1, 0, "Blues: move a child")
  await tab.reload()
  await tab.shows(1, 0, "Blues: move a child")
}

try {
  await keepsTheGoal([])
  await keepsTheGoal([`${site}/elsewhere`])
  await keepsTheGoal([`${otherSite}/elsewhere`])
} finally {
  send("Browser.close")
  await once(chromium, "exit")
  server.close()
  rmSync(profile, { recursive: true, maxRetries: 10 })
}
