#!/usr/bin/env node
// Residents of 50 households each have a sealed tip of the most weeks and the longest words, and a
// tip from a 51st opens them all in one change. To try another number, set RESIDENTS.
import assert from "node:assert/strict"
import { resident, set_up_town, signed_in, start } from "./town.mjs"

const count = Number(process.env.RESIDENTS ?? 350)
const day = 24 * 60 * 60 * 1_000
const monday = Date.now() - ((new Date().getUTCDay() + 6) % 7) * day
const weeks = Array.from({ length: 26 }, (_, i) => new Date(monday - 7 * i * day).toISOString().slice(0, 10))
const subject = { street: 1, problem: "no_water" }
const details = { words: "😀".repeat(2_000), contact: "😀".repeat(200), needs: 50, weeks }

const editor = await set_up_town()
let next = 0
await Promise.all([1, 2, 3, 4].map(async () => {
  while (next < count) {
    const i = next++
    const writer = await resident(editor, `p${i}`, `${100 + (i % 50)}`)
    await writer("tips/send", { details, subject })
  }
}))

assert.deepEqual(await editor("incidents/list"), [])
const bo = await resident(editor, "bo", "9")
console.time(`opening ${count + 1} tips`)
await bo("tips/send", { details, subject })
console.timeEnd(`opening ${count + 1} tips`)

async function check_incident(reader) {
  const listed = await reader("incidents/list")
  assert.deepEqual(
    listed.map(it => [it.tip_count, it.weeks.map(week => week.household_count)]),
    [[count + 1, weeks.map(_ => 51)]],
  )

  const { quotes } = await reader("incidents/one", { topic: listed[0].topic })
  assert.equal(quotes.filter(it => it.words == details.words && it.weeks.length == 26).length, count + 1)
}

await check_incident(editor)
await start()
await check_incident(await signed_in("editor"))
process.exit()
