#!/usr/bin/env node
// Goes Back and Forward in a real Chromium, which keeps the pages that a tab has left alive. A page
// test's browser loads them afresh.
import assert from "node:assert/strict"
import { spawn } from "node:child_process"
import { once } from "node:events"
import { existsSync, mkdtempSync, readFileSync, rmSync } from "node:fs"
import { createServer } from "node:http"
import { tmpdir } from "node:os"
import { extname, join } from "node:path"
import { setTimeout as sleep } from "node:timers/promises"

const { SITE, CHROME, CHROME_PATH, STET_NO_BROWSER_SANDBOX } = process.env

const types = { ".html": "text/html", ".js": "text/javascript", ".svg": "image/svg+xml" }
const server = createServer((request, response) => {
  const path = new URL(request.url, site).pathname
  const file = join(SITE, path == "/" ? "index.html" : path)
  response.setHeader("content-type", types[extname(file)] ?? "text/html")
  response.end(existsSync(file) ? readFileSync(file) : "<h2>Elsewhere</h2>")
})
await once(server.listen(0, "127.0.0.1"), "listening")

// One server stands for two sites, since it has two names.
const site = `http://127.0.0.1:${server.address().port}`
const otherSite = `http://localhost:${server.address().port}`

const profile = mkdtempSync(join(tmpdir(), "football-"))
const flags = ["--headless", "--remote-debugging-pipe"]
if (STET_NO_BROWSER_SANDBOX) flags.push("--no-sandbox")
const chromium = spawn(CHROME_PATH ?? CHROME ?? "chromium", [...flags, `--user-data-dir=${profile}`], {
  stdio: ["ignore", "ignore", "ignore", "pipe", "pipe"],
  timeout: 300_000,
})

// Chromium's messages are JSON, and each ends in a zero byte.
const awaited = []
let unread = ""
chromium.stdio[4].setEncoding("utf8").on("data", text => {
  const messages = (unread + text).split("\0")
  unread = messages.pop()
  for (const { id, result } of messages.map(message => JSON.parse(message))) awaited[id]?.(result)
})

function send(method, params, sessionId) {
  return new Promise(resolve => {
    const id = awaited.push(resolve) - 1
    chromium.stdio[3].write(JSON.stringify({ id, method, params, sessionId }) + "\0")
  })
}

async function openTab() {
  const { targetId } = await send("Target.createTarget", { url: "about:blank" })
  const { sessionId } = await send("Target.attachToTarget", { targetId, flatten: true })
  const call = (method, params) => send(method, params, sessionId)

  async function run(expression) {
    return (await call("Runtime.evaluate", { expression, userGesture: true }))?.result.value
  }

  async function waitFor(expression, expected) {
    const deadline = Date.now() + 20_000
    let found
    while ((found = await run(expression)) !== expected && Date.now() < deadline) await sleep(50)
    assert.equal(found, expected)
  }

  // A page that has been left mustn't answer for the one that's coming.
  async function arrive(url, method, params) {
    await run("window.isLeft = true; addEventListener('pageshow', () => window.isLeft = false)")
    await call(method, params)
    await waitFor("!window.isLeft && document.readyState == 'complete' && location.href", url)
  }

  return {
    run,
    waitFor,
    save: match => run(`sessionStorage.match = '${JSON.stringify(match)}'`),
    saved: async () => JSON.parse(await run("sessionStorage.match")),
    visit: url => arrive(url, "Page.navigate", { url }),
    reload: async () => arrive(await run("location.href"), "Page.reload"),
    async go(steps) {
      const { entries, currentIndex } = await call("Page.getNavigationHistory")
      const { id, url } = entries[currentIndex + steps]
      await arrive(url, "Page.navigateToHistoryEntry", { entryId: id })
    },
    click: label => waitFor(
      `var button = [...document.querySelectorAll("button:enabled")]
        .find(button => (button.ariaLabel ?? button.textContent) == "${label}")
      button?.click()
      button != null`,
      true,
    ),
    shows: (...texts) => waitFor(
      `[...document.querySelectorAll(".score b, .status-text h2")].map(e => e.textContent).join()`,
      texts.join(),
    ),
  }
}

// On the Doughnut, Jo takes a pass on (10, 3), and the Blues stand firm.
const passToJo = [{ run: { child: "jo", dx: 1, dy: 2 } }, { kick: "left" }]
const josChance = { gluing: "plain", moves: [...passToJo, "stand_firm"] }

async function openMatch(match) {
  const tab = await openTab()
  await tab.visit(`${site}/`)
  await tab.save(match)
  await tab.reload()
  await tab.waitFor(`document.querySelector(".scoreboard") != null`, true)
  return tab
}

async function shoot(tab) {
  await tab.click("Stay put")
  await tab.click("Kick up right: goal!")
}

async function keepsTheGoal(byWayOf) {
  console.log("Back and Forward keep a goal, by way of", byWayOf)
  const tab = await openMatch(josChance)
  for (const url of [...byWayOf, `${site}/?again`]) await tab.visit(url)
  await shoot(tab)
  await tab.shows(1, 0, "Jo scores!")
  await tab.go(-1 - byWayOf.length)
  await tab.shows(1, 0, "Jo scores!")
  await tab.click("Play on")
  await tab.shows(1, 0, "Blues: move a child")
  await tab.go(1 + byWayOf.length)
  await tab.shows(1, 0, "Blues: move a child")
  await tab.reload()
  await tab.shows(1, 0, "Blues: move a child")
}

// Each of these opens a page, and leaves it in the middle of something.
const errands = {
  waiting: () => openMatch(josChance),
  thinking: () => openMatch({ ...josChance, skill: "easy", moves: passToJo }),
  async rollingTheBall() {
    const tab = await openMatch(josChance)
    await shoot(tab)
    return tab
  },
  async replaying() {
    const tab = await errands.rollingTheBall()
    await tab.shows(1, 0, "Jo scores!")
    return tab
  },
  async settingUp() {
    const tab = await openMatch(josChance)
    await tab.click("New match")
    return tab
  },
}

// The tab's match may be further on, or a cup, or one that has had no move yet.
const goal = ["stay_put", { kick: "down_right" }, "play_on"]
const furtherOn = { ...josChance, moves: [...josChance.moves, ...goal] }
const newCup = { gluing: "twisted_ends", skill: "hard", cup: 4, moves: [] }
const unbegun = { gluing: "twisted_both", moves: [] }

async function catchesUp(errand, latest) {
  console.log(`A page that was left ${errand} catches up with`, JSON.stringify(latest))
  const fresh = await openTab()
  await fresh.visit(`${site}/elsewhere`)
  await fresh.save(latest)
  await fresh.visit(`${site}/`)
  await fresh.waitFor(`document.querySelector("main") != null`, true)
  const onLoading = await fresh.run("document.body.innerText")

  const tab = await errands[errand]()
  await tab.visit(`${site}/elsewhere`)
  await tab.save(latest)
  await tab.go(-1)

  // This is time enough for a move that was under way to end, or for the page to make its own.
  await sleep(1200)
  await tab.waitFor("document.body.innerText", onLoading)
  assert.deepEqual(await tab.saved(), latest)
  if (latest == unbegun) return
  await tab.click("Stay put")
  assert.deepEqual(await tab.saved(), { ...latest, moves: [...latest.moves, "stay_put"] })
}

// Only a page that was kept alive can pass this, so it also shows that this browser keeps them.
async function keepsUnsavedMoves() {
  console.log("Back keeps the moves that the browser wouldn't store")
  const tab = await openMatch(josChance)
  await tab.run(`Storage.prototype.setItem = () => { throw new DOMException("", "QuotaExceededError") }`)
  await shoot(tab)
  await tab.shows(1, 0, "Jo scores!")
  await tab.visit(`${otherSite}/elsewhere`)
  await tab.go(-1)
  await tab.shows(1, 0, "Jo scores!")
}

try {
  await keepsUnsavedMoves()
  await catchesUp("waiting", unbegun)
  await catchesUp("thinking", newCup)
  await catchesUp("rollingTheBall", furtherOn)
  await catchesUp("replaying", newCup)
  await catchesUp("settingUp", furtherOn)
  await keepsTheGoal([])
  await keepsTheGoal([`${site}/elsewhere`])
  await keepsTheGoal([`${otherSite}/elsewhere`])
} finally {
  send("Browser.close")
  await once(chromium, "exit")
  server.close()
  rmSync(profile, { recursive: true, maxRetries: 10 })
}
