#!/usr/bin/env node
// Tunes two very noisy alerts through the built server, each with 5,000 alarms that have the longest
// notes. Then it restarts the server and reads the record back.
import assert from "node:assert/strict"
import { spawn } from "node:child_process"
import { once } from "node:events"
import { setTimeout as sleep } from "node:timers/promises"

const alarmCount = 5000
const withdrawnCount = 40
const admin = { email: "admin@example.com", password: "a-long-password" }
let cookie = ""
let server

async function start() {
  const env = { ...process.env, ADMIN_EMAIL: admin.email, ADMIN_PASSWORD: admin.password }
  server = spawn(process.env.PROGRAM, { env, stdio: "ignore" })
  for (let tries = 0; tries < 600; tries++) {
    if (await fetch(`${process.env.URL}/healthz`).then(reply => reply.ok, () => false)) return
    await sleep(100)
  }
  throw new Error("the server didn't start")
}

async function stop() {
  if (server.exitCode !== null) return
  server.kill()
  await once(server, "exit")
}

async function call(name, args) {
  const reply = await fetch(`${process.env.URL}/_calls/${name}`, {
    method: "POST",
    headers: { "content-type": "application/json", "idempotency-key": crypto.randomUUID(), cookie },
    body: JSON.stringify(args),
  })
  const body = await reply.text()
  assert.ok(reply.ok, `${name} got ${reply.status}: ${body}`)
  if (name === "account/sign_in") {
    cookie = reply.headers.getSetCookie().map(line => line.split(";")[0]).join("; ")
  }
  return JSON.parse(body)
}

// Adds an alert whose alarms all peak below 90, and take each of `labels` in turn. Returns its id.
async function addNoisyAlert(name, labels, letter) {
  const alert_id = await call("alerts/add", { details: { name, unit: "%", description: "" }, threshold: "80" })
  const report = i => ({
    fired_at: new Date(Date.UTC(2020, 0, 1, i)).toISOString(),
    peak: `${80 + (i % 10)}`,
    label: labels[i % labels.length],
    woke_someone: true,
    note: letter.repeat(500),
  })
  for (let first = 0; first < alarmCount; first += 20) {
    const batch = Array.from({ length: 20 }, (_, i) => report(first + i))
    await Promise.all(batch.map(report => call("alarms/log", { alert_id, report })))
  }
  return alert_id
}

const propose = alert_id => call("proposals/propose", { alert_id, threshold: "90", reason: "" })

// Adopts a proposal with the list that the server shows, which has to have `missedCount` problems.
async function adopt(id, missedCount) {
  const { missed } = (await call("proposals/one", { id })).replay
  assert.equal(missed.length, missedCount)
  await call("decisions/adopt", { seen: { proposal_id: id, missed }, note: "" })
}

// However much has built up, every query about the notebook has to answer.
async function readEverything(alert_id, proposal_id) {
  const { cases } = await call("alerts/one", { id: alert_id })
  assert.equal(cases.length, alarmCount)
  for (const [name, args] of [
    ["alerts/list", {}],
    ["alerts/to_manage", { id: alert_id }],
    ["logbook/one", { id: cases[0].id }],
    ["logbook/page", { query: { search: "警", sort: "alert" } }],
    ["overview/all", {}],
    ["proposals/closed", { alert_id }],
    ["proposals/closed", { alert_id: null }],
    ["proposals/one", { id: proposal_id }],
    ["proposals/waiting", {}],
    ["proposals/waiting_count", {}],
  ]) await call(name, args)
}

try {
  await start()
  await call("account/sign_in", admin)
  const alert_id = await addNoisyAlert("CPU", ["real", "needless"], "警")
  for (let i = 0; i < withdrawnCount; i++) await call("proposals/withdraw", { id: await propose(alert_id) })
  const id = await propose(alert_id)
  await readEverything(alert_id, id)
  await adopt(id, 2500)

  // This is the longest list that an alert of this size can have, since JSON gives no letter more bytes.
  await adopt(await propose(await addNoisyAlert("Disk", ["real"], "\u0001")), alarmCount)

  await stop()
  await start()
  await readEverything(alert_id, id)
  const { standings } = await call("overview/all", {})
  assert.deepEqual(standings.map(it => it.alert.threshold), ["90", "90"])
  const record = await call("proposals/closed", { alert_id })
  assert.equal(record.length, withdrawnCount + 1)
  const decided = record.find(it => it.proposal.id === id)
  assert.deepEqual(decided.score, { saved: 2500, missed: 2500, caught: 0, noisy: 0, wakings_saved: 2500 })
} finally {
  await stop()
}
