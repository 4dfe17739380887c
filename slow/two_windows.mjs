#!/usr/bin/env node
// Says yes to another kitten in one real window just as a day ends in another, at every hundredth of
// a second around that moment. The tests' tabs hear each other at once, and real windows don't.
//
//     stet build && slow/two_windows.mjs site/tmp/site    # takes about eight minutes
import { spawn } from "node:child_process"
import { once } from "node:events"
import { mkdtemp, readFile, rm } from "node:fs/promises"
import { createServer } from "node:http"
import { tmpdir } from "node:os"
import { extname, join } from "node:path"
import { setTimeout as sleep } from "node:timers/promises"

const site = process.argv[2] ?? process.env.SITE
const types = { ".html": "text/html", ".js": "text/javascript", ".css": "text/css" }

const server = createServer(async (request, response) => {
  const path = new URL(request.url, "http://127.0.0.1").pathname.replace(/\/$/, "/index.html")
  const body = await readFile(join(site, path)).catch(() => "")
  response.writeHead(200, { "content-type": types[extname(path)] ?? "text/plain" }).end(body)
}).listen(0, "127.0.0.1")
await once(server, "listening")
const address = `http://127.0.0.1:${server.address().port}/`

const profile = await mkdtemp(join(tmpdir(), "two-windows-"))
const chromium = spawn(
  process.env.CHROME_PATH ?? "chromium",
  ["--headless", "--no-sandbox", "--remote-debugging-pipe", `--user-data-dir=${profile}`],
  { stdio: ["ignore", "ignore", "ignore", "pipe", "pipe"], timeout: 30 * 60_000 },
)

// Chromium's DevTools protocol, as JSON messages that each end in a zero byte.
const waiting = []
let unread = ""
chromium.stdio[4].setEncoding("utf8").on("data", text => {
  const messages = (unread + text).split("\0")
  unread = messages.pop()
  for (const message of messages.map(JSON.parse)) waiting[message.id]?.(message)
})

async function send(method, params, sessionId) {
  const answer = await new Promise((resolve, reject) => {
    setTimeout(reject, 30_000, new Error(`no answer to ${JSON.stringify(params)}`)).unref()
    const id = waiting.push(resolve) - 1
    chromium.stdio[3].write(JSON.stringify({ id, method, params, sessionId }) + "\0")
  })
  const error = answer.error ?? answer.result.exceptionDetails
  if (error) throw new Error(JSON.stringify(error))
  return answer.result
}

async function openWindow() {
  const { targetId } = await send("Target.createTarget", { url: "about:blank", newWindow: true })
  const { sessionId } = await send("Target.attachToTarget", { targetId, flatten: true })

  const run = async (code, ...values) => {
    const expression = `(${code})(...${JSON.stringify(values)})`
    const options = { expression, awaitPromise: true, returnByValue: true }
    return (await send("Runtime.evaluate", options, sessionId)).result.value
  }

  const waitFor = async selector => {
    for (let tries = 0; tries < 600; tries++) {
      if (await run(css => !!document.querySelector(css), selector).catch(() => false)) return
      await sleep(100)
    }
    throw new Error(`${selector} never came`)
  }

  return {
    run,
    waitFor,
    visit: async (path = "") => {
      await send("Page.navigate", { url: address + path }, sessionId)
      await waitFor(path ? "body" : ".papers")
    },
    // Presses a control once the clock reads `time`, and returns when that was.
    press: (label, time = 0) => run(async (label, time) => {
      await new Promise(resolve => setTimeout(resolve, Math.max(time - Date.now(), 0)))
      const now = Date.now()
      const controls = [...document.querySelectorAll("button, label")]
      controls.find(control => control.innerText.trim() == label).click()
      return now
    }, label, time),
    type: async (selector, text) => {
      await run(css => document.querySelector(css).select(), selector)
      await send("Input.insertText", { text }, sessionId)
    },
    household: () => run(() => {
      const texts = css => [...document.querySelectorAll(css)].map(found => found.innerText)
      const sweater = document.body.innerText.includes("Change her sweater") ? "dressed" : "bare"
      const who = [texts(".papers")[0].split(",")[0], document.querySelector(".album input").value]
      return [...who, ...texts(".date"), sweater, ...texts(".member")].join(", ").replace(/\s+/g, " ")
    }),
  }
}

try {
  const [first, second] = [await openWindow(), await openWindow()]
  await first.visit()
  for (let month = 0; month < 3; month++) {
    await first.press("Hurry this month")
    await first.waitFor("#portrait-title")
    await first.press("Close")
  }
  await first.press("Knit her a sweater")
  await first.press("Put it on her")
  const saved = await first.run(() => ({ ...localStorage }))

  for (const winter of ["A new winter", "The same winter as No. 1 Mochi"]) {
    for (let delay = 2850; delay <= 3100; delay += 10) {
      for (const window of [first, second]) await window.visit("blank")
      await first.run(saved => { localStorage.clear(); Object.assign(localStorage, saved) }, saved)
      for (const window of [first, second]) await window.visit()

      await first.press("Raise another kitten")
      await first.type("dialog input[maxlength]", "Tofu")
      await first.press(winter)
      await first.press("Raise her", await second.press("Go on") + delay)
      await sleep(1500)

      const seen = [await first.household(), await second.household()]
      for (const window of [first, second]) {
        await window.visit()
        seen.push(await window.household())
      }

      const outcomes = [...new Set(seen)].join(" / ")
      const isRight = /^No\. 2, Tofu, October 1, bare, No\. 1 Mochi 9[23] days$/.test(outcomes)
      if (!isRight) process.exitCode = 1
      console.log(isRight ? "ok   " : "WRONG", winter, `at ${delay} ms:`, outcomes)
    }
  }
} finally {
  chromium.kill()
  await once(chromium, "exit")
  server.close()
  await rm(profile, { recursive: true, force: true, maxRetries: 5 })
}
