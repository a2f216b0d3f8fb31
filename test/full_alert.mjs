#!/usr/bin/env node
// Fills an alert to its limit through the built server, and closes its proposals in every way.
import assert from "node:assert/strict"
import { addAlert, admin, adopt, call, hour, inBatches, propose, start, stop } from "./server.mjs"

const limit = 10_000

function logProblem(alert_id, n, letter) {
  const report = { fired_at: hour(n), peak: "85", label: "real", woke_someone: true, note: letter.repeat(500) }
  return call("alarms/log", { alert_id, report })
}

async function closesInEveryWay() {
  const alert_id = await addAlert("CPU")
  await inBatches(limit, n => logProblem(alert_id, n, "🔥"))

  const refusal = /at most 10,000 alarms.*Retire it and add it afresh/
  await assert.rejects(logProblem(alert_id, limit, "🔥"), refusal)
  await call("alarms/delete", { seen: (await call("alerts/one", { id: alert_id })).cases[0] })
  await assert.rejects(logProblem(alert_id, limit, "🔥"), refusal)

  await call("proposals/withdraw", { id: await propose(alert_id) })
  await call("decisions/reject", { id: await propose(alert_id), note: "" })
  await adopt(await propose(alert_id), limit - 1)
  const record = await call("proposals/closed", { alert_id })
  assert.deepEqual(record.map(it => it.proposal.ending.verdict), ["withdrawn", "rejected", "adopted"])
}

try {
  await start()
  await call("account/sign_in", admin)
  await closesInEveryWay()
} finally {
  await stop()
}
