#!/usr/bin/env node
// Imports the largest files through the built server, then labels their alarms, adopts past them and takes them back.
import assert from "node:assert/strict"
import { addAlert, becomeLead, call, hour, inBatches, propose, start, stop } from "./server.mjs"

const limit = 10_000

const fileOf = (count, row) => ["alert,fired_at,peak,label,note", ...Array.from({ length: count }, (_, n) => row(n))].join("\n")
const preview = file => call("imports/preview", { file })
const importFile = async file => call("imports/confirm", { seen: await preview(file), file_name: "pager.csv", file })
const countOf = async id => (await call("alerts/one", { id })).cases.length

// Exactly 5 MB, of the letter that JSON gives most bytes. The alarms are so close together that each is
// within ten minutes of all the others.
function largestFile(name, label) {
  const time = n => new Date(Date.UTC(2020, 0, 1) + 50 * n).toISOString()
  const file = fileOf(limit, n => `${name},${time(n)},85,${label},${"\u0001".repeat(469 - name.length - label.length - 1)}`)
  return file.padEnd(5_000_000, "\n")
}

async function adoptsPastEveryRow() {
  const alert_id = await addAlert("CPU")
  const file = largestFile("CPU", "")
  await assert.rejects(preview(file + "\n"), /over 5 MB/)
  const id = await importFile(file)
  assert.equal(await countOf(alert_id), limit)
  assert.equal((await preview(file)).skipped.length, limit)
  assert.equal((await call("logbook/unlabelled", { query: {} })).total, limit)

  const proposal_id = await propose(alert_id)
  const unlabelled = (await call("proposals/one", { id: proposal_id })).replay.unlabelled_silenced
  await call("decisions/adopt", { seen: { proposal_id, missed: [], unlabelled }, note: "" })
  assert.equal(await call("imports/take_back", { id }), limit)

  await stop()
  await start()
  assert.equal(await countOf(alert_id), 0)
  assert.equal((await call("proposals/one", { id: proposal_id })).replay.unlabelled_silenced.length, limit)
}

// Real problems that are taken back leave traces, and go on counting toward the limit.
async function remembersEveryProblem() {
  const alert_id = await addAlert("Disk")
  const file = largestFile("Disk", "real")
  assert.equal(await call("imports/take_back", { id: await importFile(file) }), limit)
  assert.equal((await call("proposals/one", { id: await propose(alert_id) })).played_down.length, limit)
  await assert.rejects(importFile(file), /Disk would go past its limit/)
}

// Each file sets 10,000 labels on an alert that's full.
async function labelsEveryAlarm() {
  const id = await addAlert("Queue")
  await importFile(largestFile("Queue", ""))
  for (const [label, saved] of [["real", "real"], ["false", "needless"]]) {
    const file = largestFile("Queue", label)
    await importFile(file)
    assert.equal((await preview(file)).skipped.length, limit)
    const { cases } = await call("alerts/one", { id })
    assert.equal(cases.filter(it => it.report.label === saved && it.was_relabelled === (label === "false")).length, limit)
  }

  assert.deepEqual((await call("imports/mine", {})).slice(-2).map(it => [it.added, it.labels_set]), [[0, limit], [0, limit]])
}

// A small file can rewrite far more than it holds, since each real problem is also kept as a trace.
async function relabelsTheLongestNotes() {
  const alert_id = await addAlert("Heat")
  for (let first = 0; first < limit; first += 2_000) {
    await importFile(fileOf(2_000, n => `Heat,${hour(first + n)},85,real,${"🔥".repeat(500)}`))
  }

  await importFile(fileOf(limit, n => `Heat,${hour(n)},85,false,`))
  assert.equal((await call("proposals/one", { id: await propose(alert_id) })).played_down.length, limit)
}

async function refusesTheWholeFile() {
  const [memory, swap] = [await addAlert("Memory"), await addAlert("Swap")]
  const row = (name, n) => `${name},${hour(n)},85,,`
  await assert.rejects(preview(fileOf(limit + 1, n => row(n % 2 ? "Memory" : "Swap", n))), /over 10,000 rows/)

  await importFile(fileOf(limit - 1, n => row("Memory", n)))
  const tooMany = fileOf(3, n => row(n ? "Memory" : "Swap", limit + n))
  await assert.rejects(importFile(tooMany), /Memory would go past its limit/)
  assert.deepEqual([await countOf(memory), await countOf(swap)], [limit - 1, 0])

  // This has the largest preview, since each skipped row's name is quoted.
  const unknown = fileOf(limit, n => row(n ? "\u0001".repeat(460) : "Swap", n))
  await importFile(unknown)
  assert.equal(await countOf(swap), 1)
}

async function readsTheWidestFiles() {
  await addAlert("Load")
  const others = ",".repeat(460)
  const file = `alert,fired_at,peak,label,note${others}` + fileOf(limit, n => `Load,${hour(n)},85,,${others}`).replace(/.*/, "")
  assert.equal((await preview(file)).gains[0].alarms, limit)

  const endless = fileOf(1, () => "Load").padEnd(5_000_000, ",")
  assert.deepEqual((await preview(endless)).mistakes.map(it => it.line), [2])
}

// Every alarm is moved, then relabelled by a file that has its new time, and then moved again.
async function matchesEveryMovedAlarm() {
  const id = await addAlert("Lag")
  const fileFrom = (first, label) => fileOf(limit, n => `Lag,${hour(first + n)},85,${label},`)
  async function moveAll(first) {
    const cases = (await call("alerts/one", { id })).cases.reverse()
    await inBatches(limit, n => {
      const { id, report } = cases[n]
      return call("alarms/correct", { id, change: { was: report, now: { ...report, fired_at: hour(first + n) } } })
    })
  }

  await importFile(fileFrom(0, "false"))
  await moveAll(limit)
  await importFile(fileFrom(limit, "real"))
  await moveAll(2 * limit)
  await stop()
  await start()
  for (const first of [0, limit]) assert.equal((await preview(fileFrom(first, "real"))).skipped.length, limit)
}

// Each row that's kept out repeats the longest names, and the preview is sent back with the largest file.
async function warnsOfEveryRow() {
  const name = "W" + "\u200b".repeat(79)
  const report = { fired_at: hour(0), peak: "85", label: "needless", woke_someone: false, note: "" }
  await call("alarms/log", { alert_id: await addAlert(name), report })
  const file = largestFile("W", "real").replace("2020-01-01", "2021-01-01")
  assert.equal((await preview(file)).kept_out.length, limit - 1)
  await importFile(file)
}

try {
  await start()
  await becomeLead("\u0001".repeat(100))
  await adoptsPastEveryRow()
  await remembersEveryProblem()
  await labelsEveryAlarm()
  await relabelsTheLongestNotes()
  await refusesTheWholeFile()
  await readsTheWidestFiles()
  await matchesEveryMovedAlarm()
  await warnsOfEveryRow()
} finally {
  await stop()
}
