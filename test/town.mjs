// For the scripts: starts the built server on a new data folder, and calls it as the page would.
import { spawn } from "node:child_process"
import { randomUUID } from "node:crypto"
import { once } from "node:events"
import { mkdtempSync, rmSync } from "node:fs"
import { tmpdir } from "node:os"
import { join } from "node:path"
import { createInterface } from "node:readline"
import { setTimeout as sleep } from "node:timers/promises"

export const url = `http://127.0.0.1:${process.env.PORT}`
export const password = "a-long-password"
export const folder = mkdtempSync(join(tmpdir(), "same-street-"))

let server
const codes = new Map() // from the mail that the server prints, by address

process.on("exit", () => {
  server?.kill("SIGKILL")
  rmSync(folder, { recursive: true, force: true, maxRetries: 5 })
})

export async function until(what, is_so) {
  for (const end = Date.now() + 60_000; !(await is_so()); await sleep(20)) {
    if (Date.now() > end) throw new Error(`gave up waiting for ${what}`)
  }
}

// Kills the server first, if it's running.
export async function start() {
  if (server?.kill("SIGKILL")) await once(server, "exit")
  const settings = {
    DATA: join(folder, "data"),
    SMTP: "log",
    ADMIN_EMAIL: "editor@example.com",
    ADMIN_PASSWORD: password,
  }

  server = spawn(process.env.PROGRAM, { env: { ...process.env, ...settings } })
  let is_ready = false, recipient
  for (const output of [server.stdout, server.stderr]) {
    createInterface(output).on("line", line => {
      is_ready ||= line.startsWith("ready ")
      recipient = line.match(/not sent, to "(.*?)"/)?.[1] ?? recipient
      const code = line.match(/\/reset#(\w+)/)?.[1]
      if (code) codes.set(recipient, code)
    })
  }

  await until("the server", () => is_ready)
}

// Returns a function that makes calls in one session, and throws if one is refused.
function client() {
  let cookie = ""
  return async (name, args = {}) => {
    const reply = await fetch(`${url}/_calls/${name}`, {
      method: "POST",
      headers: { cookie, "content-type": "application/json", "idempotency-key": randomUUID() },
      body: JSON.stringify(args),
    })

    if (!reply.ok) throw new Error(`${name} got ${reply.status}: ${await reply.text()}`)
    cookie ||= reply.headers.getSetCookie().map(line => line.split(";")[0]).join("; ")
    return reply.json()
  }
}

export async function signed_in(name) {
  const person = client()
  await person("account/sign_in", { email: `${name}@example.com`, password })
  return person
}

// Starts the server, lists Mill Lane, and returns the editor.
export async function set_up_town() {
  await start()
  const editor = await signed_in("editor")
  await editor("streets/add", { name: "Mill Lane" })
  return editor
}

// Returns someone who is recorded at that house in Mill Lane.
export async function resident(editor, name, house) {
  const email = `${name}@example.com`
  await editor("people/invite", { name, email, role: "resident" })
  await until(`${name}'s invitation`, () => codes.has(email))
  await client()("reset/set_password", { code: codes.get(email), password })
  const { id } = (await editor("people/list")).find(person => person.email == email)
  await editor("households/record", {
    seen: { resident_id: id },
    address: { street: 1, house },
    seen_housemates: [],
    answers: [],
  })

  return signed_in(name)
}
