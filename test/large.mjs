#!/usr/bin/env node
// Tunes two very noisy alerts through the built server, each with 5,000 alarms that have the longest
// notes. Then it restarts the server and reads the record back.
import assert from "node:assert/strict"
import { addAlert, admin, adopt, call, hour, inBatches, propose, start, stop } from "./server.mjs"

const alarmCount = 5000
const withdrawnCount = 40

// Adds an alert whose alarms all peak below 90, and take each of `labels` in turn. Returns its id.
async function addNoisyAlert(name, labels, letter) {
  const alert_id = await addAlert(name)
  const report = i => ({
    fired_at: hour(i),
    peak: `${80 + (i % 10)}`,
    label: labels[i % labels.length],
    woke_someone: true,
    note: letter.repeat(500),
  })
  await inBatches(alarmCount, i => call("alarms/log", { alert_id, report: report(i) }))
  return alert_id
}

// However much has built up, every query about the notebook has to answer.
async function readEverything(alert_id, proposal_id) {
  const { cases } = await call("alerts/one", { id: alert_id })
  assert.equal(cases.length, alarmCount)
  for (const [name, args] of [
    ["alerts/list", {}],
    ["alerts/to_manage", { id: alert_id }],
    ["logbook/one", { id: cases[0].id }],
    ["logbook/page", { query: { search: "警", sort: "alert" } }],
    ["overview/all", {}],
    ["proposals/closed", { alert_id }],
    ["proposals/closed", { alert_id: null }],
    ["proposals/one", { id: proposal_id }],
    ["proposals/waiting", {}],
    ["proposals/waiting_count", {}],
  ]) await call(name, args)
}

try {
  await start()
  await call("account/sign_in", admin)
  const alert_id = await addNoisyAlert("CPU", ["real", "needless"], "警")
  for (let i = 0; i < withdrawnCount; i++) await call("proposals/withdraw", { id: await propose(alert_id) })
  const id = await propose(alert_id)
  await readEverything(alert_id, id)
  await adopt(id, 2500)

  // This is the longest list that an alert of this size can have, since JSON gives no letter more bytes.
  await adopt(await propose(await addNoisyAlert("Disk", ["real"], "\u0001")), alarmCount)

  await stop()
  await start()
  await readEverything(alert_id, id)
  const { standings } = await call("overview/all", {})
  assert.deepEqual(standings.map(it => it.alert.threshold), ["90", "90"])
  const record = await call("proposals/closed", { alert_id })
  assert.equal(record.length, withdrawnCount + 1)
  const decided = record.find(it => it.proposal.id === id)
  const unlabelled = { unlabelled_silenced: 0, unlabelled_firing: 0 }
  assert.deepEqual(decided.score, { saved: 2500, missed: 2500, caught: 0, noisy: 0, wakings_saved: 2500, ...unlabelled })
} finally {
  await stop()
}
