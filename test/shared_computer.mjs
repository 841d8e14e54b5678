#!/usr/bin/env node
// Ann sends and changes a tip in Chromium, and Al uses the same browser after her. Nothing that she
// entered may be in its files, or come back in a form.
import assert from "node:assert/strict"
import { readdirSync, readFileSync, writeFileSync } from "node:fs"
import { join } from "node:path"
import { setTimeout as sleep } from "node:timers/promises"
import { has_chromium, open_browser } from "./chromium.mjs"
import { folder, password, resident, set_up_town, until, url } from "./town.mjs"

if (!has_chromium) {
  writeFileSync(process.env.SKIP_FILE, "Chromium isn't installed")
  process.exit()
}

const profile = join(folder, "profile")
const kept = new Set()

// Chromium notes a form's fields a second after they change, and saves its notes every 2.5. It
// later writes over some of them, so this also looks while it's running.
async function search_files() {
  await sleep(4_000)
  for (const entry of readdirSync(profile, { recursive: true, withFileTypes: true })) {
    const bytes = entry.isFile() && read_unless_gone(join(entry.parentPath, entry.name))
    for (const phrase of ["zebra quartz", "heron basalt", "otter flint"]) {
      if (bytes && ["utf8", "utf16le"].some(form => bytes.includes(Buffer.from(phrase, form)))) {
        kept.add(phrase)
      }
    }
  }
}

function read_unless_gone(path) {
  try {
    return readFileSync(path)
  } catch (error) {
    if (error.code != "ENOENT") throw error
  }
}

async function sign_in(tab, name) {
  // The form is drawn by the server, and drops a press that comes before its scripts.
  await tab.find("[name=password]")
  await until("the scripts", () => tab.evaluate(`document.readyState == "complete"`))
  await sleep(1_000)
  await tab.type("[name=email]", `${name}@example.com`)
  await tab.type("[name=password]", password)
  await tab.click("button", "Sign in")
  await tab.find(".account-link", name)
  await sleep(1_000)
}

const editor = await set_up_town()
for (const name of ["ann", "al"]) await resident(editor, name, "4")

let tab = await open_browser(profile)
await tab.send("Page.navigate", { url })
await sign_in(tab, "ann")
await tab.click("nav a", "Send a tip")
await tab.click("[value=sewage]")
await tab.click(".boxes input")
await tab.type("textarea", "zebra quartz")
await tab.type("[type=number]", "7")
await search_files()
await tab.click("button", "Seal and send")
await tab.click("button", "Change")
await tab.type("dialog textarea", "heron basalt")
await search_files()
await tab.click("dialog button", "Save")
await tab.find(".words", "heron basalt")
await tab.click("button", "Sign out")

// This isn't part of a tip, and shows that the search finds what Chromium keeps.
await sign_in(tab, "al")
await tab.click("button", "I've moved")
await tab.type("[name=house]", "otter flint")
await until("Chromium to save that", () => search_files().then(() => kept.has("otter flint")))
await tab.close()
await search_files()

tab = await open_browser(profile)
await tab.find(".account-link", "al")
await tab.send("Emulation.setScriptExecutionDisabled", { value: true })
const { entries } = await tab.send("Page.getNavigationHistory")
const entryId = entries.find(entry => entry.url.endsWith("/new-tip")).id
await tab.send("Page.navigateToHistoryEntry", { entryId })
await tab.find("textarea")
await until("the form", () => tab.evaluate(`document.readyState == "complete"`))
await sleep(1_000)
const form = await tab.evaluate(`({
  words: document.querySelector("textarea").value,
  needs: document.querySelector("[type=number]").value,
  problem: document.querySelector("[name=problem]:checked")?.value ?? "",
  weeks: document.querySelectorAll(".boxes :checked").length,
})`)

await tab.close()
assert.deepEqual({ kept: [...kept], form }, {
  kept: ["otter flint"],
  form: { words: "", needs: "2", problem: "", weeks: 1 },
})

process.exit()
