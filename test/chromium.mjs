// Drives Chromium with a profile on disk, which a page test's tab doesn't have.
import { spawn, spawnSync } from "node:child_process"
import { once } from "node:events"
import { until } from "./town.mjs"

const program = [process.env.CHROME, process.env.CHROME_PATH, "chromium", "chromium-browser"]
  .find(name => name && spawnSync(name, ["--version"]).status === 0)

export const has_chromium = program !== undefined

// Opens the browser with the tab that it had last, or else a new one.
export async function open_browser(profile) {
  const flags = ["--headless=new", "--no-sandbox", "--no-first-run", "--restore-last-session"]
  const browser = spawn(program, [...flags, "--remote-debugging-pipe", `--user-data-dir=${profile}`], {
    stdio: ["ignore", "ignore", "ignore", "pipe", "pipe"],
  })

  process.prependListener("exit", () => browser.kill("SIGKILL"))
  const waiting = new Map()
  let last_id = 0, unread = "", sessionId
  browser.stdio[4].setEncoding("utf8").on("data", chunk => {
    const messages = (unread + chunk).split("\0")
    unread = messages.pop()
    for (const message of messages.map(JSON.parse)) waiting.get(message.id)?.(message)
  })

  const send = (method, params = {}) => new Promise((resolve, reject) => {
    waiting.set(++last_id, ({ result, error }) => error ? reject(new Error(error.message)) : resolve(result))
    browser.stdio[3].write(JSON.stringify({ id: last_id, method, params, sessionId }) + "\0")
  })

  let page
  await until("a tab", async () => {
    return page = (await send("Target.getTargets")).targetInfos.find(it => it.type == "page")
  })

  ;({ sessionId } = await send("Target.attachToTarget", { targetId: page.targetId, flatten: true }))

  // Gives undefined while the tab is between two documents.
  async function evaluate(expression) {
    const reply = await send("Runtime.evaluate", { expression, returnByValue: true }).catch(() => {})
    return reply?.result.value
  }

  // Waits for an element that matches, and has that text in it.
  async function find(selector, text = "") {
    const element = `[...document.querySelectorAll(${JSON.stringify(selector)})]
      .find(it => it.textContent.includes(${JSON.stringify(text)}))`
    await until(`${selector} ${text}`, () => evaluate(`${element} !== undefined`))
    return element
  }

  async function click(selector, text) {
    const element = await find(selector, text)
    const box = await evaluate(
      `${element}.scrollIntoView({ block: "center" }), ${element}.getBoundingClientRect().toJSON()`
    )
    const press = { x: box.x + box.width / 2, y: box.y + box.height / 2, button: "left", clickCount: 1 }
    for (const type of ["mousePressed", "mouseReleased"]) {
      await send("Input.dispatchMouseEvent", { type, ...press })
    }
  }

  // Replaces what's in a field.
  async function type(selector, text) {
    const element = await find(selector)
    await evaluate(`${element}.focus(), ${element}.select()`)
    await send("Input.insertText", { text })
  }

  async function close() {
    sessionId = undefined
    send("Browser.close")
    await once(browser, "exit")
  }

  return { send, evaluate, find, click, type, close }
}
