// Runs the built server for the scripts in this folder, and calls it as a page would.
import assert from "node:assert/strict"
import { spawn } from "node:child_process"
import { once } from "node:events"
import { setTimeout as sleep } from "node:timers/promises"

export const admin = { email: "admin@example.com", password: "a-long-password" }
let cookie = ""
let server
let printed = ""

export async function start(settings = {}) {
  const mail = { SMTP: "log", MAIL_FROM: "app@example.com" }
  const env = { ...process.env, ...mail, ADMIN_EMAIL: admin.email, ADMIN_PASSWORD: admin.password, ...settings }
  server = spawn(process.env.PROGRAM, { env })
  for (const stream of [server.stdout, server.stderr]) stream.on("data", text => { printed += text })
  for (let tries = 0; tries < 600; tries++) {
    if (await fetch(`${process.env.URL}/healthz`).then(reply => reply.ok, () => false)) return
    await sleep(100)
  }
  throw new Error("the server didn't start")
}

export async function stop() {
  if (server.exitCode !== null) return
  server.kill()
  await once(server, "exit")
}

export async function call(name, args) {
  const reply = await fetch(`${process.env.URL}/_calls/${name}`, {
    method: "POST",
    headers: { "content-type": "application/json", "idempotency-key": crypto.randomUUID(), cookie },
    body: JSON.stringify(args),
  })
  const body = await reply.text()
  assert.ok(reply.ok, `${name} got ${reply.status}: ${body}`)
  if (name === "account/sign_in") {
    cookie = reply.headers.getSetCookie().map(line => line.split(";")[0]).join("; ")
  }
  return JSON.parse(body)
}

// Has the admin invite a lead, and signs in as them. The server prints its mail, with the link.
export async function becomeLead(name) {
  const lead = { email: "lead@example.com", password: "another-password" }
  await call("account/sign_in", admin)
  await call("people/invite", { name, email: lead.email, role: "lead" })
  const link = /\/reset#([\w.-]+)/
  for (let tries = 0; tries < 300 && !link.test(printed); tries++) await sleep(100)
  await call("reset/set_password", { code: printed.match(link)[1], password: lead.password })
  await call("account/sign_in", lead)
}

export const addAlert = name =>
  call("alerts/add", { details: { name, unit: "%", description: "" }, threshold: "80" })

export const propose = alert_id => call("proposals/propose", { alert_id, threshold: "90", reason: "" })

// The time of an alert's nth alarm. They're an hour apart.
export const hour = n => new Date(Date.UTC(2020, 0, 1, n)).toISOString()

// Calls `send` for each index below `count`, twenty at once.
export async function inBatches(count, send) {
  for (let first = 0; first < count; first += 20) {
    await Promise.all(Array.from({ length: Math.min(20, count - first) }, (_, i) => send(first + i)))
  }
}

// Adopts a proposal with the list that the server shows, which has to have `missedCount` problems.
export async function adopt(id, missedCount) {
  const { missed } = (await call("proposals/one", { id })).replay
  assert.equal(missed.length, missedCount)
  await call("decisions/adopt", { seen: { proposal_id: id, missed }, note: "" })
}
