#!/usr/bin/env node
// Proposals are unlimited, so they can fill the server's memory. A lead can still reject one then,
// if its copy fits in the store's reserve (README.md). This writes 2 GB to the disk.
import assert from "node:assert/strict"
import { addAlert, becomeLead, call, hour, inBatches, propose, start, stop } from "../test/server.mjs"

async function addProblems(name, count) {
  const alert_id = await addAlert(name)
  const report = n => ({ fired_at: hour(n), peak: "85", label: "real", woke_someone: true, note: "🔥".repeat(500) })
  await inBatches(count, n => call("alarms/log", { alert_id, report: report(n) }))
  return alert_id
}

async function fillWithProposals(alert_id) {
  for (let i = 0; i < 500; i++) await call("proposals/withdraw", { id: await propose(alert_id) })
}

try {
  await start({ STET_MEMORY: "1G" })
  await becomeLead("Lee")
  const id = await propose(await addProblems("CPU", 1000))
  await assert.rejects(fillWithProposals(await addProblems("Disk", 2000)), /got 507/)

  await call("decisions/reject", { id, note: "" })
  assert.equal((await call("proposals/one", { id })).proposal.ending.verdict, "rejected")
} finally {
  await stop()
}
