#!/usr/bin/env node
// Fills an alert to its limit through the built server, and closes its proposals in every way.
import assert from "node:assert/strict"
import { addAlert, adopt, becomeLead, call, hour, inBatches, propose, start, stop } from "./server.mjs"

const limit = 10_000

function logProblem(alert_id, n, letter) {
  const report = { fired_at: hour(n), peak: "85", label: "real", woke_someone: true, note: letter.repeat(500) }
  return call("alarms/log", { alert_id, report })
}

async function closesInEveryWay() {
  const alert_id = await addAlert("CPU")
  await inBatches(limit, n => logProblem(alert_id, n, "🔥"))

  const refusal = /at most 10,000 alarms.*Retire it and add it afresh/
  await assert.rejects(logProblem(alert_id, limit, "🔥"), refusal)
  await call("alarms/delete", { seen: (await call("alerts/one", { id: alert_id })).cases[0] })
  await assert.rejects(logProblem(alert_id, limit, "🔥"), refusal)

  await call("proposals/withdraw", { id: await propose(alert_id) })
  await call("decisions/reject", { id: await propose(alert_id), note: "" })
  await adopt(await propose(alert_id), limit - 1)
  const record = await call("proposals/closed", { alert_id })
  assert.deepEqual(record.map(it => it.proposal.ending.verdict), ["withdrawn", "rejected", "adopted"])
}

async function changeAll(alert_id, change) {
  const { cases } = await call("alerts/one", { id: alert_id })
  await inBatches(cases.length, n => change(cases[n]))
}

// Reads a proposal, and returns the sizes of its lists that aren't empty.
async function listsOf(id) {
  await call("proposals/waiting", {})
  const { replay, drift, played_down } = await call("proposals/one", { id })
  const lists = Object.entries({ ...replay, ...drift, played_down })
  return Object.fromEntries(lists.filter(([, list]) => list.length).map(([name, list]) => [name, list.length]))
}

// A proposal can hold each alarm twice, in these ways. Each is read, rejected and read again.
async function closesAtItsLargest(name, letter) {
  const alert_id = await addAlert(name)
  const relabelAll = label => changeAll(alert_id, seen => call("alarms/relabel", { seen, label }))
  const lower = ({ id, report }) => call("alarms/correct", { id, change: { was: report, now: { ...report, peak: "84" } } })
  for (const [meanwhile, lists] of [
    [() => inBatches(limit, n => logProblem(alert_id, n, letter)), { missed: limit, joined: limit }],
    [() => changeAll(alert_id, lower), { missed: limit, edited: limit }],
    [() => relabelAll("needless"), { saved: limit, left: limit }],
    [() => {}, { saved: limit, played_down: limit }],
  ]) {
    const id = await propose(alert_id)
    await meanwhile()
    assert.deepEqual(await listsOf(id), lists)
    await call("decisions/reject", { id, note: letter.repeat(500) })
    assert.deepEqual(await listsOf(id), lists)
  }

  await relabelAll("real")
  await adopt(await propose(alert_id), limit)
}

try {
  await start()
  await becomeLead("\u0001".repeat(99) + "L")
  await closesInEveryWay()

  // No letter takes more bytes than the first of these to save, or than the second to send.
  await closesAtItsLargest("Disk", "🔥")
  await closesAtItsLargest("Memory", "\u0001")
} finally {
  await stop()
}
